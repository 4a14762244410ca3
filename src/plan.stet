// Which slot each box goes to on one slide, and how much of its text that lets in.
import ./fill { Fill }
import ./layouts { TextSlot }
import ./measure
import ./pour { Stream }

pub type Plan {
  pub readonly streams: [Stream],
  pub readonly slots: [TextSlot],
  // Each stream's slot, which is never before the previous stream's. One that's past the last slot
  // waits for the next slide.
  pub readonly chosen: List<Size>,
  // How many paragraphs are taken from each stream.
  pub readonly taken: List<Size>,
  // Nothing is taken from this stream or the ones after it.
  pub readonly end: Size,
  // The columns that have text left for a later slide.
  pub readonly unfinished: Set<Size>,
}

pub fn Plan.new(streams: [Stream], slots: [TextSlot], take chosen: List<Size>) -> Plan {
  var taken = List<Size>(), end = Size(0), unfinished = Set<Size>()
  for sharers in chosen.chunks_by(slot => slot) {
    group = streams[taken.size..taken.size + sharers.size]

    // A box waits for the ones above it in its column, so that it doesn't overtake them.
    must_wait = unfinished.has(group[0].column) or sharers[0] == slots.size
    var room = if must_wait { 0 } else { paragraphs_to_take(group, slots[sharers[0]]) }
    for stream in group {
      count = min(room, stream.waiting().size)
      room -= count
      taken.push(count)
      if count > 0 { end = taken.size }
      if count < stream.waiting().size { unfinished.add(stream.column) }
    }
  }

  Plan { streams, slots, chosen, taken, end, unfinished }
}

// A stream that's past the last slot counts as queuing for that one.
pub fn Plan.slot_of(self, at: Size) -> read TextSlot { @slots[min(@chosen[at], @slots.size - 1)] }

// Moves a stream to the slot, along with any later ones that would be left before it.
pub fn Plan.move(edit self, at: Size, slot: Size) {
  @chosen[at] = slot
  for edit later in @chosen[at + 1..] { later = max(later, slot) }
  self = Plan(@streams, @slots, @chosen)
}

// Counts the paragraphs that fit. If more are to come, it gives back up to half of them to avoid
// breaking before a sub-item or after a heading.
fn paragraphs_to_take(group: [Stream], slot: TextSlot) -> Size {
  var trial = Fill.empty(slot), good_break = Size(0), is_after_heading = false
  for at, stream in group {
    is_heading = group.get(at + 1) is some(next) and stream.could_head(next)
    for paragraph in stream.waiting() {
      count = trial.paragraphs.size
      if not is_after_heading and not measure.is_indented(paragraph.text) { good_break = count }
      if not trial.add(paragraph) {
        return if good_break * 2 >= count { good_break } else { count }
      }

      is_after_heading = is_heading or paragraph.text.ends_with(":")
    }
  }

  trial.paragraphs.size
}
