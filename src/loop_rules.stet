// What's claimed of the loop that a screen is sent. These rules compare the reply with the saved
// rows, and use none of the planner's types.
part of loops

spec fn has_only_confirmed_files(view: LoopView, state: State, screen_id: Str) -> Bool {
  every slot in view.slots {
    if slot.sha256 is some(hash) {
      state.downloads.row(screen_id) is some(confirmed) and confirmed.has(hash)
    }
  }
}

spec fn are_rivals(state: State, a: SlotView, b: SlotView) -> Bool {
  a.advertiser is some(one) and b.advertiser is some(other) and state.are_rivals(one, other)
}

spec fn parts_rivals(view: LoopView, state: State, preceding: Preceding) -> Bool {
  slots = view.slots
  slots.size > 0
    and every k in 1..slots.size { not are_rivals(state, slots[k - 1], slots[k]) }
    and not are_rivals(state, slots[slots.size - 1], slots[0])
    and if slots[0].advertiser is some(opener) { preceding.allows(state, opener) }
}

// A slot is filler, or the whole of a campaign or a notice that belongs in this store. That is on
// air from the slot's `start` to its `until`, so a screen may repeat it until then.
spec fn is_as_saved(
  slot: SlotView,
  state: State,
  store_id: Str,
  local_zone: Zone,
  now: Int,
  start: Int,
) -> Bool {
  if slot.kind is :filler {
    return slot.seconds > 0 and slot.sha256 is none and slot.advertiser is none
  }

  id = slot.id else return false
  until = slot.until?.seconds() else return false
  until <= now + 86_400
    and if slot.kind is :campaign {
      state.campaigns.row(id) is some(campaign)
        and campaign.stopped_at is none
        and campaign.terms.covers(store_id)
        and slot.advertiser == some(campaign.terms.advertiser)
        and slot.sha256 is some(hash)
        and hash == campaign.terms.file.sha256
        and slot.seconds == campaign.terms.seconds
        and campaign.terms.schedule.stays_on_air(local_zone, start, until)
    } else {
      state.notices.row((store_id, id)) is some(notice)
        and slot.text is some(text)
        and text == notice.text
        and slot.advertiser is none
        and slot.sha256 == notice.file?.sha256
        and slot.seconds == notice.seconds
        and notice.schedule.stays_on_air(local_zone, start, until)
    }
}

// The store is open from the start of each campaign's slot to its `until`.
spec fn plays_only_while_open(view: LoopView, opening: Opening, local_zone: Zone) -> Bool {
  every k in 0..view.slots.size {
    if view.slots[k].kind is :campaign {
      view.slots[k].until is some(until) and every instant in view.start_of(k)..until.seconds() {
        opening.is_open(local_zone, instant)
      }
    }
  }
}

// The instant at which a slot starts, if the loop is played as soon as it's composed.
spec fn LoopView.start_of(self, k: Int) -> Int {
  @composed_at.seconds()
    + if 0 <= k <= @slots.size { @slots[..k].sum(slot => slot.seconds) } else { 0 }
}

spec fn ends_in_time(view: LoopView) -> Bool {
  every k in 0..view.slots.size {
    if view.slots[k].until is some(until) {
      view.start_of(k) + view.slots[k].seconds <= until.seconds()
    }
  }
}

// A campaign waits for its saved gap after its last play before this loop, after each of its plays
// in this pass, and after each of those in the pass before if the loop is repeated.
spec fn keeps_gaps(view: LoopView, state: State, screen_id: Str, preceding: Preceding) -> Bool {
  every k in 0..view.slots.size {
    slot = view.slots[k]
    if slot.kind is :campaign
        and slot.id is some(id)
        and state.campaigns.row(id) is some(campaign) {
      gap = campaign.terms.min_gap_seconds
      view.start_of(k)
          >= preceding.last_ended(state, id, screen_id, view.composed_at.seconds()) + gap
        and every j in 0..view.slots.size {
          if view.slots[j].kind is :campaign and view.slots[j].id == slot.id {
            earlier_start = view.start_of(j) - if j < k { 0 } else { view.loop_seconds }
            view.start_of(k) >= earlier_start + view.slots[j].seconds + gap
          }
        }
    }
  }
}
