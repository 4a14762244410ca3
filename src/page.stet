// Drafts one new slide on a given layout, from what's left of an old one.
import ./assign
import ./captions { Figure }
import ./deck { TextBox }
import ./fill { Fill, text_of }
import ./geometry { Canvases }
import ./layouts { Layout, PictureSlot }
import ./pour { Poured, Stream }
import ./tally { Piece }

pub type Framed {
  pub readonly slot: Text,
  pub readonly figure: Figure,
  pub readonly caption: Fill?,
}
  // A picture is never placed without the whole of its caption.
  claim if @caption is some(filled) {
    filled.paragraphs == text_of(@figure.caption)
  } else {
    @figure.caption.is_empty()
  }
  claim every piece: Piece { piece.in_fill(@caption) == piece.in_boxes(@figure.caption) }

spec fn Framed.is_in(self, slot: PictureSlot) -> Bool {
  @slot == slot.name and (@caption is not some(filled) or slot.caption == filled.slot)
}

pub spec fn frames_named(pictures: [Framed], name: Str) -> Int {
  pictures.sum(framed => {
    Int(framed.slot == name) + Int(framed.caption is some(filled) and filled.slot.name == name)
  })
}

// Returns none if the figure has a caption that the slot has no room for.
pub fn frame(figure: Figure, slot: PictureSlot) -> Framed? {
  claim if result is some(framed) { framed.figure == figure and framed.is_in(slot) }
  claim (result is not none)
    == (figure.caption.is_empty()
      or (slot.caption is some(room)
        and fill.total_lines(text_of(figure.caption), room) <= room.lines))

  if figure.caption.is_empty() { return Framed { slot: slot.name, figure, caption: none } }
  caption = try fill.from_boxes(try slot.caption, figure.caption)
  Framed { slot: slot.name, figure, caption }
}

// What has yet to be placed, in reading order. The title stays, to be repeated.
pub data Pending {
  title: TextBox?,
  bodies: List<Stream>,
  figures: Deque<Figure>,
  footers: List<Stream>,
  // The layout that the first slide is marked to be on.
  first_layout: Text? = none,
  is_continuation: Bool = false,
}

// A footer is placed if there's room, but doesn't earn a slide of its own.
pub fn Pending.has_content(self) -> Bool { not @bodies.is_empty() or not @figures.is_empty() }

pub spec fn Pending.amount(self) -> Int { pour.waiting_in(@bodies) + @figures.size }

pub data Draft {
  layout: Layout,
  title: Fill?,
  bodies: Poured,
  pictures: List<Framed>,
  footers: Poured,
  // How far the title, each box of text and each picture has moved.
  distances: List<Int>,
}

// A draft holds the whole title or none of it, and the start of each of the other lists.
pub spec fn Draft.comes_from(self, pending: Pending) -> Bool {
  (if @title is some(filled) {
    pending.title is some(box) and filled.paragraphs == box.paragraphs
  } else {
    true
  })
    and @bodies.comes_from(pending.bodies)
    and @footers.comes_from(pending.footers)
    and figures_in(@pictures).is_prefix_of(pending.figures.items())
}

pub spec fn figures_in(pictures: [Framed]) -> [Figure] { pictures.map(framed => framed.figure) }

// Each part is in a slot of its own, and of its own kind.
pub spec fn Draft.keeps_to_layout(self) -> Bool {
  (@title is not some(filled) or @layout.title == filled.slot)
    and pour.fill_slots_once(@bodies.fills, @layout.bodies)
    and pour.fill_slots_once(@footers.fills, @layout.footers)
    and frame_slots_once(@pictures, @layout.pictures)
}

spec fn frame_slots_once(pictures: [Framed], slots: [PictureSlot]) -> Bool {
  (every framed in pictures {
    any slot in slots { framed.is_in(slot) }
  })
    and every name: Text {
      frames_named(pictures, name) <= slots.sum(slot => slot.slots_named(name))
    }
}

pub fn draft(pending: Pending, layout: Layout, canvases: Canvases) -> Draft {
  claim result.comes_from(pending)
  claim result.layout == layout and result.keeps_to_layout()

  bodies = pour.into_slots(pending.bodies, layout.bodies, canvases)
  footers = pour.into_footers(pending.footers, layout.footers, canvases)
  var title: Fill? = none, pictures = List<Framed>(), distances = copy bodies.distances
  if pending.title is some(box) and layout.title is some(slot) {
    title = fill.whole(slot, box.paragraphs)
    if title is not none { distances.push(canvases.distance(box.rect, slot.rect)) }
  }

  frames = choose_frames(pending.figures, layout.pictures, canvases, (at, slot) => {
    frame(pending.figures[at], layout.pictures[slot]) is not none
  })

  for at, chosen in frames {
    invariant frame_slots_once(
      pictures,
      layout.pictures[..if at == 0 { 0 } else { frames[at - 1] + 1 }],
    )
    invariant pictures.size == at and at <= pending.figures.size

    figure = pending.figures[at]
    slot = layout.pictures[chosen]
    pictures.push(frame(figure, slot) else panic("only slots that fit are chosen"))
    distances.push(canvases.distance(figure.picture.rect, slot.rect))
  }

  Draft { layout, title, bodies, pictures, footers, distances }
}

// Returns a slot for each of the first figures, and for as many of them as it can.
// `fits(figure, slot)` takes their positions.
pub fn choose_frames(
  figures: Deque<Figure>,
  slots: [PictureSlot],
  canvases: Canvases,
  fits: fn(Size, Size) -> Bool,
) -> List<Size> {
  claim every slot in result { slot < slots.size }
  claim every at in 1..result.size { result[at - 1] < result[at] }

  for last in reverse 0..min(figures.size, slots.size) {
    chosen = assign.cheapest(
      last + 1,
      slots.size,
      (at, slot) => {
        if not fits(at, slot) { return none }
        some(canvases.distance(figures[at].picture.rect, slots[slot].rect))
      },
      (_, from, to) => if from == to { none } else { some(0) },
    )

    if chosen is some(found) { return found }
  }

  []
}

pub fn Pending.remove_placed(edit self, placed: Draft) {
  proved require placed.comes_from(self)
  claim every piece: Piece {
    piece.in_streams(@bodies) + piece.in_fills(placed.bodies.fills) == piece.in_streams(old @bodies)
  }

  claim every piece: Piece {
    piece.in_streams(@footers) + piece.in_fills(placed.footers.fills)
      == piece.in_streams(old @footers)
  }

  claim figures_in(placed.pictures) + @figures.items() == (old @figures).items()
  claim pour.waiting_in(@bodies) == pour.waiting_in(old @bodies) - placed.bodies.taken.sum()
  claim @is_continuation
  claim @title == if placed.title is none and not old @is_continuation { none } else { old @title }

  @bodies = pour.advance(replace(edit @bodies, []), placed.bodies.taken)
  @footers = pour.advance(replace(edit @footers, []), placed.footers.taken)
  for at in 0..placed.pictures.size {
    invariant @figures.items() == (old @figures).items()[at..]

    _ = @figures.pop_front()
  }

  if placed.title is none and not @is_continuation { @title = none }
  @is_continuation = true
}

// Whether one of the layout's picture slots has room for the figure's caption, if it has one.
pub fn can_frame(layout: Layout, figure: Figure) -> Bool {
  layout.pictures.any(slot => frame(figure, slot) is not none)
}
