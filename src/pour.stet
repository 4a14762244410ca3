// Pours text boxes into a layout's slots, as far as they'll go on one slide.
import ./assign
import ./columns
import ./deck { TextBox }
import ./fill { Fill }
import ./geometry { Canvases }
import ./layouts { TextSlot }
import ./order
import ./plan { Plan }
import ./syntax { Paragraph }

// These are in the units of Canvases.distance, where 1,000 is a whole slide.
const broken_column_cost = 400
const shared_slot_cost = 200
const bad_fit_cost = 2000

// A box, of which the first `done` paragraphs are on earlier slides. `is_top` marks the first box
// of each column.
pub data Stream { box: TextBox, column: Size, is_top: Bool, done: Size = 0 }
  where done < box.paragraphs.size

pub fn Stream.waiting(self) -> [Paragraph] { @box.paragraphs[@done..] }

pub fn Stream.starts_column(self) -> Bool { @is_top and @done == 0 }

// A heading is one paragraph, in larger type than its text.
pub fn Stream.could_head(self, text: Stream) -> Bool {
  @box.paragraphs.size == 1 and text.box.font < @box.font
}

// Puts the boxes in reading order. None of them may be empty.
pub fn streams_of(boxes: [TextBox]) -> List<Stream> {
  var streams = List<Stream>()
  for column, members in order.by_columns(boxes.map(box => box.rect)) {
    for at in members {
      streams.push(Stream { box: boxes[at], column, is_top: at == members[0] })
    }
  }

  streams
}

pub data Poured {
  fills: List<Fill> = [],
  // How many paragraphs were taken from each stream.
  taken: List<Size>,
  // How far each box that was placed has moved.
  distances: List<Int> = [],
  broken_columns: Size = 0,
  // Whether some box had to leave the slot that its position suggests.
  is_rearranged: Bool = false,
}

// Whether two streams in a row were two columns that now share a slot, or one that's now two.
fn breaks_column(first: Stream, second: Stream, from: TextSlot, to: TextSlot) -> Bool {
  if first.column == second.column {
    not from.rect.across().meets(to.rect.across())
  } else {
    from.name == to.name and not first.box.rect.across().meets(second.box.rect.across())
  }
}

// The first stream is only offered slots that hold its next paragraph. So if the layout has such a
// slot, something is placed, and a slide can't continue forever.
fn choose_slots(streams: [Stream], slots: [TextSlot], canvases: Canvases) -> List<Size>? {
  assign.cheapest(
    streams.size,
    slots.size,
    (at, slot) => {
      distance = canvases.distance(streams[at].box.rect, slots[slot].rect)
      if fill.holds(slots[slot], streams[at].waiting()[0]) { return some(distance) }
      if at == 0 { none } else { some(distance + bad_fit_cost) }
    },
    (at, from, to) => {
      is_broken = breaks_column(streams[at - 1], streams[at], slots[from], slots[to])
      some(
        (if is_broken { broken_column_cost } else { 0 })
          + (if from == to { shared_slot_cost } else { 0 })
      )
    },
  )
}

// `slots` have to be in reading order.
pub fn into_slots(streams: [Stream], slots: [TextSlot], canvases: Canvases) -> Poured {
  chosen = choose_slots(streams, slots, canvases) else return nothing_from(streams)
  orderly = columns.keep_in_order(Plan(streams, slots, chosen))
  Poured { ..carry_out(orderly, canvases), is_rearranged: orderly.chosen != chosen }
}

// Footers aren't read as columns, so one that has no room doesn't hold up the others.
pub fn into_footers(streams: [Stream], slots: [TextSlot], canvases: Canvases) -> Poured {
  chosen = choose_slots(streams, slots, canvases) else return nothing_from(streams)
  carry_out(Plan(streams, slots, chosen), canvases)
}

fn nothing_from(streams: [Stream]) -> Poured {
  Poured { taken: List.filled(streams.size, Size(0)) }
}

fn carry_out(plan: Plan, canvases: Canvases) -> Poured {
  streams = plan.streams
  var poured = Poured { taken: plan.taken }, contents = Map<Size, List<Paragraph>>()
  for at, stream in streams {
    slot = plan.slot_of(at)
    if at > 0 and breaks_column(streams[at - 1], stream, plan.slot_of(at - 1), slot) {
      poured.broken_columns += 1
    }

    if plan.taken[at] > 0 {
      contents.get_or_insert(plan.chosen[at], []).extend(stream.waiting()[..plan.taken[at]])
      poured.distances.push(canvases.distance(stream.box.rect, slot.rect))
    }
  }

  poured.fills = contents.map((slot, paragraphs) => {
    fill.whole(plan.slots[slot], paragraphs) else panic("these were measured to fit")
  })

  poured
}

// Moves the streams past what was taken from them, and drops those that are finished.
pub fn advance(take streams: List<Stream>, taken: [Size]) -> List<Stream> {
  var unfinished = List<Stream>()
  for at, stream in take streams {
    done = stream.done + taken[at]
    if done < stream.box.paragraphs.size {
      unfinished.push(Stream {
        box: take stream.box,
        column: stream.column,
        is_top: stream.is_top,
        done,
      })
    }
  }

  unfinished
}
