// Which slot each box goes to on one slide, and how much of its text that lets in.
import ./assign
import ./fill { Fill }
import ./layouts { TextSlot }
import ./measure
import ./pour { Stream }

pub type Plan {
  pub readonly streams: [Stream],
  pub readonly slots: [TextSlot],
  // Each stream's slot, which is never before the previous stream's. One that's past the last slot
  // waits for the next slide.
  pub readonly chosen: List<Size>,
  // How many paragraphs are taken from each stream.
  pub readonly taken: List<Size>,
  // Nothing is taken from this stream or the ones after it.
  pub readonly end: Size,
  // The columns that have text left for a later slide.
  pub readonly unfinished: Set<Size>,
}
  claim @chosen.size == @streams.size and @taken.size == @streams.size
  claim assign.is_orderly(@chosen, @slots.size + 1)
  claim every at, count in @taken { count <= @streams[at].waiting().size }
  claim every at, count in @taken {
    if count > 0 { @chosen[at] < @slots.size }
  }
  claim @end <= @taken.size and (@end == 0 or @taken[@end - 1] > 0)
  // A box gets no room until the ones above it in its column have been placed to their ends.
  claim goes_down_columns(@streams, @taken)
  // Nor does it until those before it in its slot have, so no column cuts into another in a slot.
  claim goes_down_slots(@streams, @chosen, @taken)

pub spec fn goes_down_columns(streams: [Stream], taken: [Size]) -> Bool {
  taken.size <= streams.size and every lower, count in taken {
    every upper in 0..lower {
      if count > 0 and streams[upper].column == streams[lower].column {
        taken[upper] == streams[upper].waiting().size
      }
    }
  }
}

spec fn goes_down_slots(streams: [Stream], chosen: [Size], taken: [Size]) -> Bool {
  taken.size <= streams.size and taken.size <= chosen.size and every later, count in taken {
    every earlier in 0..later {
      if count > 0 and chosen[earlier] == chosen[later] {
        taken[earlier] == streams[earlier].waiting().size
      }
    }
  }
}

pub fn Plan.new(streams: [Stream], slots: [TextSlot], take chosen: List<Size>) -> Plan {
  proved require chosen.size == streams.size and assign.is_orderly(chosen, slots.size + 1)
  claim result.streams == streams and result.slots == slots and result.chosen == old chosen

  var taken = List<Size>(), end = Size(0), unfinished = Set<Size>(), room = Size(0)
  for at, stream in streams {
    invariant taken.size == at and goes_down_columns(streams, taken)
    invariant every i, count in taken {
      count == streams[i].waiting().size or unfinished.has(streams[i].column)
    }

    invariant every i, count in taken {
      room == 0 or chosen[i] < chosen[at - 1] or count == streams[i].waiting().size
    }

    slot = chosen[at]

    // A box waits for the ones above it in its column, so that it doesn't overtake them.
    if unfinished.has(stream.column) or slot == slots.size {
      room = 0
    } else if at == 0 or chosen[at - 1] != slot {
      sharers = chosen[at..].find_where(other => other != slot) else chosen.size - at
      room = paragraphs_to_take(streams[at..at + sharers], slots[slot])
    }

    count = min(room, stream.waiting().size)
    room -= count
    taken.push(count)
    if count > 0 { end = taken.size }
    if count < stream.waiting().size { unfinished.add(stream.column) }
  }

  Plan { streams, slots, chosen, taken, end, unfinished }
}

// A stream that's past the last slot counts as queuing for that one.
pub fn Plan.slot_of(self, at: Size) -> read TextSlot { @slots[min(@chosen[at], @slots.size - 1)] }

// Moves a stream to the slot, along with any later ones that would be left before it.
pub fn Plan.move(edit self, at: Size, slot: Size) {
  proved require at < @chosen.size and slot <= @slots.size and (at == 0 or @chosen[at - 1] <= slot)
  claim @streams == old @streams and @slots == old @slots and @chosen[at] == slot
  claim every earlier in 0..at { @chosen[earlier] == (old @chosen)[earlier] }

  chosen: List<Size> = List.filled_by(@chosen.size, other => {
    if other < at { @chosen[other] } else if other == at { slot } else { max(@chosen[other], slot) }
  })

  self = Plan(@streams, @slots, chosen)
}

// Counts the paragraphs that fit. If more are to come, it gives back up to half of them to avoid
// breaking before a sub-item or after a heading.
fn paragraphs_to_take(group: [Stream], slot: TextSlot) -> Size {
  var trial = Fill.empty(slot), good_break = Size(0), is_after_heading = false
  for at, stream in group {
    // A heading that spans several columns isn't in any of them, but is above them.
    is_heading = group.get(at + 1) is some(next)
      and stream.could_head(next)
      and (next.column == stream.column or next.box.rect.is_beneath(stream.box.rect))
    for paragraph in stream.waiting() {
      count = trial.paragraphs.size
      if not is_after_heading and not measure.is_indented(paragraph.text) { good_break = count }
      if not trial.add(paragraph) {
        return if good_break * 2 >= count { good_break } else { count }
      }

      is_after_heading = is_heading or paragraph.text.ends_with(":")
    }
  }

  trial.paragraphs.size
}
