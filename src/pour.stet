// Pours text boxes into a layout's slots, as far as they'll go on one slide.
import ./assign
import ./columns
import ./deck { TextBox }
import ./fill { Fill }
import ./geometry { Canvases }
import ./layouts { TextSlot, named }
import ./order
import ./plan { Plan }
import ./syntax { Paragraph }
import ./tally { Piece }
import ./visits { visits_each_once }

// These are in the units of Canvases.distance, where 1,000 is a whole slide.
const broken_column_cost = 400
const shared_slot_cost = 200
const bad_fit_cost = 2000

// A box, of which the first `done` paragraphs are on earlier slides. `is_top` marks the first box
// of each column.
pub data Stream { box: TextBox, column: Size, is_top: Bool, done: Size = 0 }
  where done < box.paragraphs.size

pub fn Stream.waiting(self) -> [Paragraph] { @box.paragraphs[@done..] }

pub fn Stream.starts_column(self) -> Bool { @is_top and @done == 0 }

pub fn Stream.could_head(self, text: Stream) -> Bool { @box.could_head(text.box) }

// Puts the boxes in reading order. None of them may be empty.
pub fn streams_of(boxes: [TextBox]) -> List<Stream> {
  claim every piece: Piece { piece.in_streams(result) == piece.in_boxes(boxes) }

  var streams = List<Stream>()
  columns = order.by_columns(boxes.map(box => box.rect))
  spec var visits = List<Size>()
  for column, members in columns {
    invariant every box: Size {
      visits.count_of(box) == order.mentions(columns[..column], box)
    }

    for row, at in members {
      invariant every piece: Piece { piece.in_streams(streams) == piece.in_visited(boxes, visits) }

      streams.push(Stream { box: boxes[at], column, is_top: row == 0 })
      spec visits = visits + [at]
    }
  }

  prove every piece: Piece { piece.in_visited(boxes, visits) == piece.in_boxes(boxes) } by {
    visits_each_once(visits, boxes, box => piece.in_text(box.paragraphs))
  }

  streams
}

pub data Poured {
  fills: List<Fill> = [],
  // How many paragraphs were taken from each stream.
  taken: List<Size>,
  // How far each box that was placed has moved.
  distances: List<Int> = [],
  broken_columns: Size = 0,
  // Whether some box had to leave the slot that its position suggests.
  is_rearranged: Bool = false,
}

// The slots hold just what was taken from the streams.
pub spec fn Poured.comes_from(self, streams: [Stream]) -> Bool {
  @taken.size == streams.size
    and (every at, count in @taken { streams[at].done + count <= streams[at].box.paragraphs.size })
    and (@fills.is_empty() or @taken.sum() > 0)
    and every piece: Piece { piece.in_fills(@fills) == piece.in_taken(streams, @taken) }
}

pub spec fn fills_named(fills: [Fill], name: Str) -> Int {
  fills.sum(filled => Int(filled.slot.name == name))
}

// Each fill has one of the slots to itself.
pub spec fn fill_slots_once(fills: [Fill], slots: [TextSlot]) -> Bool {
  (every filled in fills { slots.has(filled.slot) })
    and every name: Text { fills_named(fills, name) <= named(slots, name) }
}

// Whether two streams in a row were two columns that now share a slot, or one that's now two.
fn breaks_column(first: Stream, second: Stream, from: TextSlot, to: TextSlot) -> Bool {
  if first.column == second.column {
    not from.rect.across().meets(to.rect.across())
  } else {
    from.name == to.name and not first.box.rect.across().meets(second.box.rect.across())
  }
}

// The first stream is only offered slots that hold its next paragraph. So if the layout has such a
// slot, something is placed, and a slide can't continue forever.
fn choose_slots(streams: [Stream], slots: [TextSlot], canvases: Canvases) -> List<Size>? {
  assign.cheapest(
    streams.size,
    slots.size,
    (at, slot) => {
      distance = canvases.distance(streams[at].box.rect, slots[slot].rect)
      if fill.holds(slots[slot], streams[at].waiting()[0]) { return some(distance) }
      if at == 0 { none } else { some(distance + bad_fit_cost) }
    },
    (at, from, to) => {
      is_broken = breaks_column(streams[at - 1], streams[at], slots[from], slots[to])
      some(
        (if is_broken { broken_column_cost } else { 0 })
          + (if from == to { shared_slot_cost } else { 0 })
      )
    },
  )
}

// `slots` have to be in reading order.
pub fn into_slots(streams: [Stream], slots: [TextSlot], canvases: Canvases) -> Poured {
  claim result.comes_from(streams) and fill_slots_once(result.fills, slots)

  chosen = choose_slots(streams, slots, canvases) else return nothing_from(streams)
  orderly = columns.keep_in_order(Plan(streams, slots, chosen))
  Poured { ..carry_out(orderly, canvases), is_rearranged: orderly.chosen != chosen }
}

// Footers aren't read as columns, so one that has no room doesn't hold up the others.
pub fn into_footers(streams: [Stream], slots: [TextSlot], canvases: Canvases) -> Poured {
  claim result.comes_from(streams) and fill_slots_once(result.fills, slots)

  in_order = if choose_slots(streams, slots, canvases) is some(chosen) {
    carry_out(Plan(streams, slots, chosen), canvases)
  } else {
    nothing_from(streams)
  }

  // Each one that was left out gets the nearest slot that still has room for it.
  var fills = copy in_order.fills, taken = List<Size>()
  for at, stream in streams {
    invariant fills.is_empty() or taken.sum() + in_order.taken[at..].sum() > 0
    invariant every piece: Piece {
      piece.in_fills(fills) + piece.in_taken(streams, in_order.taken[..at])
        == piece.in_fills(in_order.fills) + piece.in_taken(streams, taken)
    }

    is_added = in_order.taken[at] == 0 and add_to_nearest(edit fills, stream, slots, canvases)
    taken.push(if is_added { stream.waiting().size } else { in_order.taken[at] })
  }

  Poured { fills, taken }
}

// Adds all of the stream to the nearest slot with room for it, and says whether there was one.
fn add_to_nearest(
  edit fills: List<Fill>,
  stream: Stream,
  slots: [TextSlot],
  canvases: Canvases,
) -> Bool {
  proved require fill_slots_once(fills, slots)
  claim fill_slots_once(fills, slots)
  claim result or fills == old fills
  claim every piece: Piece {
    piece.in_fills(fills)
      == piece.in_fills(old fills) + (if result { piece.in_text(stream.waiting()) } else { 0 })
  }

  for slot in slots.sorted_by(each => canvases.distance(stream.box.rect, each.rect)) {
    position = fills.find_where(each => each.slot.name == slot.name)
    var filled = if position is some(at) { copy fills[at] } else { Fill.empty(slot) }
    if not filled.add_all(stream.waiting()) { continue }
    if position is some(at) { fills[at] = filled } else { fills.push(filled) }
    return true
  }

  false
}

fn nothing_from(streams: [Stream]) -> Poured {
  claim result.comes_from(streams) and result.fills.is_empty()

  Poured { taken: List.filled(streams.size, Size(0)) }
}

fn carry_out(plan: Plan, canvases: Canvases) -> Poured {
  claim result.comes_from(plan.streams) and result.taken == plan.taken
  claim fill_slots_once(result.fills, plan.slots)

  streams = plan.streams
  var poured = Poured { taken: plan.taken, fills: fills_of(plan) }
  for at, stream in streams {
    slot = plan.slot_of(at)
    if at > 0 and breaks_column(streams[at - 1], stream, plan.slot_of(at - 1), slot) {
      poured.broken_columns += 1
    }

    if plan.taken[at] > 0 {
      poured.distances.push(canvases.distance(stream.box.rect, slot.rect))
    }
  }

  poured
}

fn fills_of(plan: Plan) -> List<Fill> {
  claim fill_slots_once(result, plan.slots)
  claim result.is_empty() or plan.taken.sum() > 0
  claim every piece: Piece {
    piece.in_fills(result) == piece.in_taken(plan.streams, plan.taken)
  }

  var fills = List<Fill>(), first_unused = Size(0)
  for at, stream in plan.streams {
    invariant first_unused <= plan.slots.size and fill_slots_once(fills, plan.slots[..first_unused])
    invariant every later in at..plan.chosen.size { first_unused <= plan.chosen[later] + 1 }

    // The slots hold just what has been taken so far.
    invariant every piece: Piece {
      piece.in_fills(fills) == piece.in_taken(plan.streams, plan.taken[..at])
    }

    if plan.taken[at] == 0 { continue }
    slot = plan.chosen[at]
    if slot >= first_unused { fills.push(Fill.empty(plan.slots[slot])) }
    first_unused = slot + 1
    if not fills[fills.size - 1].add_all(stream.waiting()[..plan.taken[at]]) {
      panic("these were measured to fit")
    }
  }

  fills
}

pub spec fn waiting_in(streams: [Stream]) -> Int {
  streams.sum(stream => stream.box.paragraphs.size - stream.done)
}

// Moves the streams past what was taken from them, and drops those that are finished.
pub fn advance(take streams: List<Stream>, taken: [Size]) -> List<Stream> {
  proved require taken.size == streams.size
  proved require every at, count in taken {
    streams[at].done + count <= streams[at].box.paragraphs.size
  }

  claim waiting_in(result) == waiting_in(old streams) - taken.sum()
  claim every piece: Piece {
    piece.in_streams(result) + piece.in_taken(old streams, taken) == piece.in_streams(old streams)
  }

  var unfinished = List<Stream>()
  for at, stream in take streams {
    invariant every piece: Piece {
      piece.in_streams(unfinished) + piece.in_taken(old streams, taken[..at])
        == piece.in_streams((old streams)[..at])
    }

    done = stream.done + taken[at]
    if done < stream.box.paragraphs.size {
      unfinished.push(Stream {
        box: take stream.box,
        column: stream.column,
        is_top: stream.is_top,
        done,
      })
    }
  }

  unfinished
}
