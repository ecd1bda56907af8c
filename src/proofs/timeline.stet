// Lemmas that carry what's known of the cues over to the slots.
part of timeline

// `cue_of` has the index of the cue that each slot plays, or for filler, of the next one.
spec fn plays_cues(slots: [Slot], cue_of: [Int], stage: Stage, cues: [Cue]) -> Bool {
  cue_of.size == slots.size and every i in 0..slots.size {
    if slots[i].item is some(item) {
      0 <= cue_of[i] < cues.size
        and cues[cue_of[i]].item < stage.items.size
        and item == stage.items[cues[cue_of[i]].item]
        and start_of(slots, i) == cues[cue_of[i]].start
        and every later in i + 1..slots.size { cue_of[i] < cue_of[later] }
    }
  }
}

proof fn slots_keep_cues_times(slots: [Slot], cue_of: [Int], stage: Stage, cues: [Cue]) {
  require is_sound(stage, cues), plays_cues(slots, cue_of, stage, cues)
  claim keeps_times(slots)
  claim if has_each_campaign_once(stage.items) { keeps_spacing(slots, stage.length) }
}

proof fn starts_are_kept(slots: [Slot], slot: Slot) {
  claim every i in 0..=slots.size { start_of(slots + [slot], i) == start_of(slots, i) }
}
