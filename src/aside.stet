// Sets aside what no layout is to hold, so that it's listed and the rest of the slide can go on.
import ./captions { Figure }
import ./deck { TextBox }
import ./fill
import ./layouts { Layout }
import ./order
import ./page { can_frame }
import ./pour { Stream }
import ./roles { Roles }
import ./syntax { Paragraph }
import ./tally { Piece, times_unplaced }
import ./visits { visits_each_once, weight_at }

pub table Reason | message: Str {
  title          | "the chosen layout has no room for this title"
  body           | "no body slot can hold this paragraph"
  picture        | "no layout has a slot for a picture"
  caption        | "no layout can hold this picture with its caption"
  footer         | "the chosen layout has no room for this footer"
  off_slide      | "this lay off the slide"
  slide_number   | "an old slide number"
}

pub type Content = text(List<Paragraph>) | figure(Figure)
pub data Unplaced { reason: Reason, content: Content }

pub fn Unplaced.needs_placing(self) -> Bool { @reason is not :slide_number }

pub fn Unplaced.line(self) -> Int {
  match @content {
    :text(paragraphs) => paragraphs[0].line
    :figure(figure) => figure.picture.line
  }
}

pub spec fn has_room_for(layouts: [Layout], piece: Piece) -> Bool {
  piece is :paragraph(paragraph) and any layout in layouts {
    any slot in layout.bodies { fill.lines_in(paragraph, slot) <= slot.lines }
  }
}

pub spec fn has_frame_for(layouts: [Layout], figure: Figure) -> Bool {
  any layout in layouts { can_frame(layout, figure) }
}

// Lists what no layout is asked to hold.
pub fn never_placed(found: Roles) -> List<Unplaced> {
  claim every figure: Figure { times_unplaced(figure, result) == 0 }
  claim every piece: Piece {
    piece.in_unplaced(result)
      == piece.in_boxes(found.off_slide)
        + piece.in_pictures(found.off_slide_pictures)
        + piece.in_boxes(found.slide_numbers)
  }

  found.off_slide.map(box => whole_box(:off_slide, box))
    + found.off_slide_pictures.map(picture => Unplaced {
      reason: :off_slide,
      content: :figure(Figure { picture }),
    })
    + found.slide_numbers.map(box => whole_box(:slide_number, box))
}

pub fn whole_box(reason: Reason, box: TextBox) -> Unplaced {
  Unplaced { reason, content: :text(box.paragraphs) }
}

// Sets aside the paragraphs that no layout could hold, so that the rest of their boxes can go on.
// The columns are found first, since a missing box could regroup them.
pub fn placeable_text(
  boxes: [TextBox],
  layouts: [Layout],
  edit unplaced: List<Unplaced>,
) -> List<Stream> {
  claim every figure: Figure {
    times_unplaced(figure, unplaced) == times_unplaced(figure, old unplaced)
  }

  claim every piece: Piece {
    piece.in_streams(result) + piece.in_unplaced(unplaced)
      == piece.in_boxes(boxes) + piece.in_unplaced(old unplaced)
  }

  claim every piece: Piece {
    if has_room_for(layouts, piece) { piece.in_streams(result) == piece.in_boxes(boxes) }
  }

  var kept = List<Stream>()
  streams = pour.streams_of(boxes)
  for at, stream in streams {
    invariant every piece: Piece {
      piece.in_streams(kept) + piece.in_unplaced(unplaced)
        == piece.in_streams(streams[..at]) + piece.in_unplaced(old unplaced)
    }

    invariant every piece: Piece {
      if has_room_for(layouts, piece) { piece.in_streams(kept) == piece.in_streams(streams[..at]) }
    }

    paragraphs = placeable_paragraphs(stream.waiting(), layouts, edit unplaced)
    if paragraphs.is_empty() { continue }
    is_top = kept.last()?.column != stream.column
    kept.push(Stream { box: TextBox { ..stream.box, paragraphs }, column: stream.column, is_top })
  }

  kept
}

fn placeable_paragraphs(
  all: [Paragraph],
  layouts: [Layout],
  edit unplaced: List<Unplaced>,
) -> List<Paragraph> {
  claim every figure: Figure {
    times_unplaced(figure, unplaced) == times_unplaced(figure, old unplaced)
  }

  claim every piece: Piece {
    piece.in_text(result) + piece.in_unplaced(unplaced)
      == piece.in_text(all) + piece.in_unplaced(old unplaced)
  }

  claim every piece: Piece {
    if has_room_for(layouts, piece) { piece.in_text(result) == piece.in_text(all) }
  }

  var kept = List<Paragraph>()
  for paragraph in all {
    if layouts.any(layout => layout.bodies.any(slot => fill.holds(slot, paragraph))) {
      kept.push(paragraph)
    } else {
      unplaced.push(Unplaced { reason: :body, content: :text([paragraph]) })
    }
  }

  kept
}

// Returns the figures that some layout can hold, in reading order, and sets the others aside.
pub fn placeable_figures(
  figures: [Figure],
  layouts: [Layout],
  edit unplaced: List<Unplaced>,
) -> Deque<Figure> {
  claim every figure: Figure {
    result.items().count_of(figure) + times_unplaced(figure, unplaced)
      == figures.count_of(figure) + times_unplaced(figure, old unplaced)
  }

  claim every piece: Piece {
    piece.in_figures(result.items()) + piece.in_unplaced(unplaced)
      == piece.in_figures(figures) + piece.in_unplaced(old unplaced)
  }

  claim every figure: Figure {
    if has_frame_for(layouts, figure) {
      times_unplaced(figure, unplaced) == times_unplaced(figure, old unplaced)
    }
  }

  var kept = Deque<Figure>()
  turns = order.of_pictures(figures.map(figure => figure.picture.rect))
  for turn, at in turns {
    invariant every wanted: Figure {
      kept.items().count_of(wanted) + times_unplaced(wanted, unplaced)
        == turns[..turn].sum(done => weight_at(figures, done, each => Int(each == wanted)))
          + times_unplaced(wanted, old unplaced)
    }

    invariant every piece: Piece {
      piece.in_figures(kept.items()) + piece.in_unplaced(unplaced)
        == turns[..turn].sum(done => weight_at(figures, done, each => piece.in_figure(each)))
          + piece.in_unplaced(old unplaced)
    }

    invariant every wanted: Figure {
      if has_frame_for(layouts, wanted) {
        times_unplaced(wanted, unplaced) == times_unplaced(wanted, old unplaced)
      }
    }

    figure = figures[at]
    if layouts.any(
      layout => can_frame(layout, figure)
        or can_frame(layout.with_bodies_as_captions(_ => true), figure)
    ) {
      kept.push_back(figure)
    } else {
      reason: Reason = if layouts.all(layout => layout.pictures.is_empty()) {
        :picture
      } else {
        :caption
      }

      unplaced.push(Unplaced { reason, content: :figure(figure) })
    }
  }

  prove every piece: Piece {
    turns.sum(done => weight_at(figures, done, each => piece.in_figure(each)))
      == piece.in_figures(figures)
  } by {
    visits_each_once(turns, figures, each => piece.in_figure(each))
  }

  prove every wanted: Figure {
    turns.sum(done => weight_at(figures, done, each => Int(each == wanted)))
      == figures.count_of(wanted)
  } by {
    visits_each_once(turns, figures, each => Int(each == wanted))
  }

  kept
}
