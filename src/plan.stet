// Which slot each box goes to on one slide, and how much of its text that lets in.
import ./fill { Fill }
import ./layouts { TextSlot }
import ./measure
import ./pour { Stream }

pub type Plan {
  pub readonly streams: [Stream],
  pub readonly slots: [TextSlot],
  // Each stream's slot, which is never before the previous stream's.
  pub readonly chosen: List<Size>,
  // How many paragraphs are taken from each stream.
  pub readonly taken: List<Size>,
}

pub fn Plan.new(streams: [Stream], slots: [TextSlot], take chosen: List<Size>) -> Plan {
  var taken = List<Size>(), unfinished = Set<Size>()
  for sharers in chosen.chunks_by(slot => slot) {
    group = streams[taken.size..taken.size + sharers.size]

    // A box waits for the ones above it in its column, so that it doesn't overtake them.
    must_wait = unfinished.has(group[0].column)
    var room = if must_wait { 0 } else { paragraphs_to_take(group, slots[sharers[0]]) }
    for stream in group {
      count = min(room, stream.waiting().size)
      room -= count
      taken.push(count)
      if count < stream.waiting().size { unfinished.add(stream.column) }
    }
  }

  Plan { streams, slots, chosen, taken }
}

pub fn Plan.slot_of(self, at: Size) -> read TextSlot { @slots[@chosen[at]] }

// Counts the paragraphs that fit. If more are to come, it gives back up to half of them to avoid
// breaking before a sub-item or after a heading.
fn paragraphs_to_take(group: [Stream], slot: TextSlot) -> Size {
  var trial = Fill.empty(slot), good_break = Size(0), is_after_heading = false
  for at, stream in group {
    is_heading = group.get(at + 1) is some(next) and stream.could_head(next)
    for paragraph in stream.waiting() {
      count = trial.paragraphs.size
      if not is_after_heading and not measure.is_indented(paragraph.text) { good_break = count }
      if not trial.add(paragraph) {
        return if good_break * 2 >= count { good_break } else { count }
      }

      is_after_heading = is_heading or paragraph.text.ends_with(":")
    }
  }

  trial.paragraphs.size
}
