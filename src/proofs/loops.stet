// Lemmas that carry what's known of a loop's slots over to the reply.
part of loops

spec fn shows(view: SlotView, slot: Slot, now: Int) -> Bool {
  view.seconds == slot.seconds
    and if slot.item is some(item) {
      view.sha256 == item.file
        and view.until is some(until)
        and until.seconds() == now + item.lasts
        and match item.source {
          :campaign(id) =>
            view.kind is :campaign and view.id == some(id) and view.advertiser == item.brand?.id
          :notice(id, text) => view.kind is :notice
            and view.id == some(id)
            and view.text == some(text)
            and view.advertiser is none
        }
    } else {
      view.kind is :filler
        and view.sha256 is none
        and view.advertiser is none
        and view.until is none
    }
}

spec fn shows_all(view: LoopView, slots: [Slot]) -> Bool {
  view.slots.size == slots.size
    and every k in 0..slots.size { shows(view.slots[k], slots[k], view.composed_at.seconds()) }
}

proof fn starts_agree(view: LoopView, slots: [Slot], count: Int) {
  require shows_all(view, slots), 0 <= count <= slots.size
  claim every k in 0..=count {
    view.start_of(k) == view.composed_at.seconds() + timeline.start_of(slots, k)
  }

  if count > 0 { starts_agree(view, slots, count - 1) }
}
