// A screen polls for its next loop. Each is composed afresh from what's saved now, so a stopped
// campaign, a deleted file or a new rivalry takes effect at the next poll. A poll saves nothing.
part loop_rules, proofs/loops

import error
import json { Json }
import zone { Zone }
import server/http { Request, SignedIn }
import server/verbs { Verbs }
import ./access
import ./lineup { Preceding }
import ./opening { Opening }
import ./screens
import ./state { database, Screen, State }
import ./timeline { Slot }

pub fn add_routes(edit router: http.Router<Text>) {
  router.with(access.screens_only, group => { group.read("GET /screen/loop", poll) })
  router.read("GET /screens/:id/loop", preview)
}

type Kind = campaign | notice | filler

// A screen shows filler in place of a slot that would end after its `until`.
data SlotView {
  kind: Kind,
  seconds: Int,
  id: Text? = none,
  advertiser: Text? = none,
  text: Text? = none,
  sha256: Text? = none,
  until: Moment? = none,
}

data LoopView is Json { composed_at: Moment, loop_seconds: Int, slots: List<SlotView> }

fn slot_view(slot: Slot, now: Int) -> SlotView {
  claim shows(result, slot, now)

  item = slot.item else return SlotView { kind: :filler, seconds: slot.seconds }
  (seconds, sha256, until) = (slot.seconds, item.file, Moment.from_seconds(now + item.lasts))
  match item.source {
    :campaign(id) => SlotView {
      kind: :campaign,
      seconds,
      id,
      advertiser: item.brand?.id,
      sha256,
      until,
    }
    :notice(id, text) => SlotView { kind: :notice, seconds, id, text, sha256, until }
  }
}

// `after` is the id of the campaign that will be on the screen just before the new loop, or "none".
data Handover is http.Query { after: Text? = none }

fn Handover.preceding(self, state: State) -> Preceding {
  claim match @after {
    none => succeeds and result is :unknown
    some(id) if id == "none" => succeeds and result is :no_campaign
    some(id) => if state.campaigns.row(id) is none {
      fails
    } else {
      succeeds and result == :campaign(id)
    }
  }

  id = @after else return :unknown
  if id == "none" { return :no_campaign }
  error.check(state.campaigns.has(id), "`after` isn't a campaign", code: "unknown_campaign")
  :campaign(id)
}

fn loop_view(state: State, id: Str, screen: Screen, now: Moment, preceding: Preceding) -> LoopView {
  proved require state.screens.row(id) == some(screen)
  claim result.composed_at.seconds() == now.seconds() and result.loop_seconds == screen.loop_seconds
  claim result.slots.sum(slot => slot.seconds) == screen.loop_seconds
  claim has_only_confirmed_files(result, state, id)
  claim parts_rivals(result, state, preceding)
  claim every k in 0..result.slots.size {
    local_zone = state.zone_of(screen.store)
    is_as_saved(result.slots[k], state, screen.store, local_zone, now.seconds(), result.start_of(k))
  }

  claim plays_only_while_open(result, state.opening_for(screen), state.zone_of(screen.store))
  claim ends_in_time(result)
  claim keeps_gaps(result, state, id, preceding)

  slots = lineup.next_loop(state, id, screen, now, preceding)
  view = LoopView {
    composed_at: Moment.from_seconds(now.seconds()),
    loop_seconds: screen.loop_seconds,
    slots: slots.map(slot => slot_view(slot, now.seconds())),
  }

  prove shows_all(view, slots)
  proof starts_agree(view, slots, slots.size)
  view
}

fn poll(caller: SignedIn<Text>, request: Request, handover: Handover) -> LoopView {
  now = Clock.now()
  database.read(request, state => {
    (id, screen) = access.own_screen(state, caller.id)
    loop_view(state, id, screen, now, handover.preceding(state))
  })
}

// Shows a person what the screen would be sent.
fn preview(caller: SignedIn<Text>, request: Request, id: Str, handover: Handover) -> LoopView {
  now = Clock.now()
  database.read(request, state => {
    screen = error.found(state.screens.get(id))
    access.require_store_visible(state, caller, screen.store)
    screens.require_in_service(screen)
    loop_view(state, id, screen, now, handover.preceding(state))
  })
}
