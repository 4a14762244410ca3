// Pours text boxes into a layout's slots, as far as they'll go on one slide.
import ./assign
import ./deck { TextBox }
import ./fill { Fill }
import ./geometry { Canvases }
import ./layouts { TextSlot }
import ./measure
import ./order
import ./syntax { Paragraph }

// These are in the units of Canvases.distance, where 1,000 is a whole slide.
const broken_column_cost = 400
const shared_slot_cost = 200
const bad_fit_cost = 2000

// A box, of which the first `done` paragraphs are on earlier slides.
pub data Stream { box: TextBox, column: Size, done: Size = 0 } where done < box.paragraphs.size

pub fn Stream.waiting(self) -> [Paragraph] { @box.paragraphs[@done..] }

// Puts the boxes in reading order. None of them may be empty.
pub fn streams_of(boxes: [TextBox]) -> List<Stream> {
  var streams = List<Stream>()
  for column, members in order.by_columns(boxes.map(box => box.rect)) {
    for at in members { streams.push(Stream { box: boxes[at], column }) }
  }

  streams
}

pub data Poured {
  fills: List<Fill> = [],
  // How many paragraphs were taken from each stream.
  taken: List<Size>,
  // How far each box that was placed has moved.
  distances: List<Int> = [],
  broken_columns: Size = 0,
}

// Whether two streams in a row were two columns that now share a slot, or one that's now two.
fn breaks_column(first: Stream, second: Stream, from: TextSlot, to: TextSlot) -> Bool {
  if first.column == second.column {
    not from.rect.across().meets(to.rect.across())
  } else {
    from.name == to.name and not first.box.rect.across().meets(second.box.rect.across())
  }
}

// The first stream is only offered slots that hold its next paragraph. So if the layout has such a
// slot, something is placed, and a slide can't continue forever.
fn choose_slots(streams: [Stream], slots: [TextSlot], canvases: Canvases) -> List<Size>? {
  assign.cheapest(
    streams.size,
    slots.size,
    (at, slot) => {
      distance = canvases.distance(streams[at].box.rect, slots[slot].rect)
      if fill.holds(slots[slot], streams[at].waiting()[0]) { return some(distance) }
      if at == 0 { none } else { some(distance + bad_fit_cost) }
    },
    (at, from, to) => {
      is_broken = breaks_column(streams[at - 1], streams[at], slots[from], slots[to])
      some(
        (if is_broken { broken_column_cost } else { 0 })
          + (if from == to { shared_slot_cost } else { 0 })
      )
    },
  )
}

// `slots` have to be in reading order.
pub fn into_slots(streams: [Stream], slots: [TextSlot], canvases: Canvases) -> Poured {
  var poured = Poured { taken: List.filled(streams.size, Size(0)) }
  chosen = choose_slots(streams, slots, canvases) else return poured
  for at in 1..streams.size {
    if breaks_column(streams[at - 1], streams[at], slots[chosen[at - 1]], slots[chosen[at]]) {
      poured.broken_columns += 1
    }
  }

  var start = 0, unfinished_column: Size? = none
  for sharers in chosen.chunks_by(slot => slot) {
    slot = slots[sharers[0]]
    group = streams[start..start + sharers.size]

    // A box waits for the ones above it in its column, so that it doesn't overtake them.
    var room = if unfinished_column == group[0].column {
      0
    } else {
      paragraphs_to_take(group, slot)
    }

    var paragraphs = List<Paragraph>()
    for at, stream in group {
      count = min(room, stream.waiting().size)
      room -= count
      paragraphs.extend(stream.waiting()[..count])
      poured.taken[start + at] = count
      if count > 0 {
        poured.distances.push(canvases.distance(stream.box.rect, slot.rect))
      }

      if count < stream.waiting().size { unfinished_column = stream.column }
    }

    if not paragraphs.is_empty() {
      poured.fills.push(fill.whole(slot, paragraphs) else panic("these were measured to fit"))
    }

    start += sharers.size
  }

  poured
}

// Counts the paragraphs that fit. If more are to come, it gives back up to half of them to avoid
// breaking before a sub-item or after a heading.
fn paragraphs_to_take(group: [Stream], slot: TextSlot) -> Size {
  var trial = Fill.empty(slot), good_break = Size(0), is_after_heading = false
  for at, stream in group {
    is_heading = stream.box.paragraphs.size == 1
      and group.get(at + 1) is some(next)
      and next.box.font < stream.box.font
    for paragraph in stream.waiting() {
      count = trial.paragraphs.size
      if not is_after_heading and not measure.is_indented(paragraph.text) { good_break = count }
      if not trial.add(paragraph) {
        return if good_break * 2 >= count { good_break } else { count }
      }

      is_after_heading = is_heading or paragraph.text.ends_with(":")
    }
  }

  trial.paragraphs.size
}

// Moves the streams past what was taken from them, and drops those that are finished.
pub fn advance(take streams: List<Stream>, taken: [Size]) -> List<Stream> {
  var unfinished = List<Stream>()
  for at, stream in take streams {
    done = stream.done + taken[at]
    if done < stream.box.paragraphs.size {
      unfinished.push(Stream { box: take stream.box, column: stream.column, done })
    }
  }

  unfinished
}
