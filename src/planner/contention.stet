// Settles who goes without when a loop can't hold all that's wanted. A poll saves nothing, so each
// rule goes by how short the campaigns are now.
part of planner

// A loop that taking turns couldn't fit everything into. Each rule for it is a method, which
// returns a better loop, or none if the rule doesn't apply.
type Contest { stage: read Stage, candidates: [Candidate], scale: Scale, notices: ShortNotices }
  claim @scale.a_little == 2 * longest_play(@candidates, @stage.length)

// The numbers are those of the steps at the head of planner.stet.
fn choose_plays(stage: Stage, candidates: [Candidate], notices_give_way: Bool) -> List<Cue> {
  claim is_sound(stage, result)

  // 1. Take turns.
  var notices = ShortNotices(stage, candidates, notices_give_way)
  var usual = take_turns(stage, candidates, notices)
  if usual.has_all or is_overbooked(candidates, stage.length) { return usual.cues }

  // 2. The short notices sit out.
  scale = Scale(candidates, stage.length)
  if notices.should_sit_out(candidates, stage.length, scale, usual) {
    notices.reserved = Set()
    usual = take_turns(stage, candidates, notices)
  }

  // 3. Shares are kept.
  contest = Contest { stage, candidates, scale, notices }
  usual = contest.with_shares_kept(usual) else usual

  // 4. Shortfalls are served.
  chosen = contest.with_shortfalls_served(usual) else usual.cues

  // 5. Make-up waits.
  contest.with_make_up_waiting(chosen) else chosen
}

// Finds more time for those that are behind, or else for a long notice, if the loop has any to
// spare. The first of these rules that applies decides.
fn Contest.with_shortfalls_served(self, usual: Filled) -> List<Cue>? {
  claim if result is some(cues) { is_sound(@stage, cues) }

  if @is_all_campaigns(usual.cues) { return none }
  @catch_up(usual) else @with_make_up(usual)?.cues else @with_long_notice(usual)?.cues
}

fn Contest.campaign_seconds(self, cues: [Cue]) -> Int {
  cues.sum(cue => if @candidates[cue.item].demand is none { 0 } else { cue.end - cue.start })
}

fn Contest.is_all_campaigns(self, cues: [Cue]) -> Bool { @campaign_seconds(cues) == @stage.length }

// Whether these `plays` take one of its `usual` plays from a campaign that's up to date, and leave
// it more than a little behind. With rivals or gaps, a new order can fit fewer than was meant.
fn Contest.harms_the_up_to_date(self, usual: Filled, plays: [Int]) -> Bool {
  for at, each in @candidates {
    if each.is_up_to_date()
        and plays[at] < usual.plays[at]
        and @scale.is_past_limit(each.shortfall_after(plays[at])) {
      return true
    }
  }

  false
}
