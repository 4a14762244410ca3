// Turns each old slide into one or more new ones, and a list of what couldn't be placed.
import ./audit
import ./deck { Deck, Picture, Slide, TextBox }
import ./fill { Fill }
import ./geometry { Canvases }
import ./layouts { Layout, Theme }
import ./order { Doubt }
import ./page { Draft, Framed, Pending }
import ./pour { Stream }
import ./roles { Figure, Repeats, Roles }
import ./score { Score }
import ./syntax { Paragraph }

pub table Reason | message: Str {
  title          | "the chosen layout has no room for this title"
  body           | "no body slot can hold this paragraph"
  picture        | "no layout has a slot for a picture"
  caption        | "no layout can hold this picture with its caption"
  footer         | "the chosen layout has no room for this footer"
  off_slide      | "this lay off the slide"
  slide_number   | "an old slide number"
}

// If there's a picture, the paragraphs are its caption.
pub data Unplaced { reason: Reason, picture: Picture? = none, paragraphs: List<Paragraph> }

pub fn Unplaced.needs_placing(self) -> Bool { @reason is not :slide_number }

pub fn Unplaced.line(self) -> Int { @picture?.line else @paragraphs[0].line }

// A new slide, with the scores that its layout won against.
pub data Page {
  layout: Text,
  title: Fill?,
  bodies: List<Fill>,
  pictures: List<Framed>,
  footers: List<Fill>,
  scores: List<Score>,
}

pub data Remodeled {
  number: Int,
  roles: Roles,
  // The lines of the body's boxes, a column at a time and in the order that they were read.
  columns: List<List<Int>>,
  pages: List<Page>,
  notes: List<Paragraph>,
  unplaced: List<Unplaced>,
  doubts: List<Doubt>,
}

pub fn whole_deck(deck: Deck, theme: Theme) -> List<Remodeled> {
  // Each old slide becomes at least one new one, in the same order and with its own notes.
  claim result.size == deck.slides.size
  claim every at in 0..result.size {
    result[at].number == deck.slides[at].number
      and result[at].notes == deck.slides[at].notes
      and result[at].pages.size >= 1
  }

  // This holds because each slide is checked once it's made.
  claim every at in 0..result.size {
    audit.keeps_text(deck.slides[at], result[at])
      and audit.accounts_for_the_rest(deck.slides[at], result[at])
  }

  repeats = Repeats(deck)
  canvases = Canvases { source: deck.canvas, target: theme.canvas }
  deck.slides.map(slide => audited(slide, one_slide(slide, repeats, theme, canvases)))
}

// Stops before a deck with something missing can be written.
fn audited(slide: Slide, take remodeled: Remodeled) -> Remodeled {
  if not audit.keeps_text(slide, remodeled) { panic("text was lost or repeated") }
  if not audit.accounts_for_the_rest(slide, remodeled) { panic("a box was lost or repeated") }
  remodeled
}

fn one_slide(slide: Slide, repeats: Repeats, theme: Theme, canvases: Canvases) -> Remodeled {
  claim result.number == slide.number and result.notes == slide.notes and result.pages.size >= 1

  found = roles.infer(slide, canvases.source, repeats)
  var unplaced = List<Unplaced>()
  var pending = Pending {
    title: found.title,
    bodies: placeable_text(found.bodies, theme.layouts, edit unplaced),
    figures: placeable_figures(found.figures, theme.layouts, edit unplaced),
    footers: pour.streams_of(found.footers),
  }

  columns = pending.bodies
    .chunks_by(stream => stream.column)
    .map(column => column.map(stream => stream.box.line))
  var pages: List<Page> = [next_page(edit pending, theme, canvases)]
  while pending.has_content() { pages.push(next_page(edit pending, theme, canvases)) }

  if pages[0].title is none and found.title is some(box) { unplaced.push(whole_box(:title, box)) }
  for stream in pending.footers {
    unplaced.push(Unplaced { reason: :footer, paragraphs: stream.waiting() })
  }

  for box in found.off_slide { unplaced.push(whole_box(:off_slide, box)) }
  for picture in found.off_slide_pictures {
    unplaced.push(Unplaced { reason: :off_slide, picture, paragraphs: [] })
  }

  for box in found.slide_numbers { unplaced.push(whole_box(:slide_number, box)) }
  unplaced.sort_by(item => item.line())
  doubts = order.doubts(found.bodies, found.figures)
  Remodeled {
    number: slide.number,
    roles: found,
    columns,
    pages,
    notes: slide.notes,
    unplaced,
    doubts,
  }
}

fn whole_box(reason: Reason, box: TextBox) -> Unplaced {
  Unplaced { reason, paragraphs: box.paragraphs }
}

// Sets aside the paragraphs that no layout could hold, so that the rest of their boxes can go on.
// The columns are found first, since a missing box could regroup them.
fn placeable_text(
  boxes: [TextBox],
  layouts: [Layout],
  edit unplaced: List<Unplaced>,
) -> List<Stream> {
  var kept = List<Stream>()
  for stream in pour.streams_of(boxes) {
    var paragraphs = List<Paragraph>()
    for paragraph in stream.box.paragraphs {
      if layouts.any(layout => layout.bodies.any(slot => fill.holds(slot, paragraph))) {
        paragraphs.push(paragraph)
      } else {
        unplaced.push(Unplaced { reason: :body, paragraphs: [paragraph] })
      }
    }

    if paragraphs.is_empty() { continue }
    is_top = kept.last()?.column != stream.column
    kept.push(Stream { box: TextBox { ..stream.box, paragraphs }, column: stream.column, is_top })
  }

  kept
}

// Returns the figures that some layout can hold, in reading order, and sets the others aside.
fn placeable_figures(
  figures: [Figure],
  layouts: [Layout],
  edit unplaced: List<Unplaced>,
) -> Deque<Figure> {
  var kept = Deque<Figure>()
  for at in order.by_rows(figures.map(figure => figure.picture.rect)) {
    figure = figures[at]
    if layouts.any(
      layout => can_frame(layout, figure) or can_frame(layout.with_bodies_as_captions(), figure)
    ) {
      kept.push_back(figure)
    } else {
      reason: Reason = if layouts.all(layout => layout.pictures.is_empty()) {
        :picture
      } else {
        :caption
      }

      unplaced.push(Unplaced { reason, picture: figure.picture, paragraphs: figure.caption })
    }
  }

  kept
}

fn can_frame(layout: Layout, figure: Figure) -> Bool {
  layout.pictures.any(slot => page.frame(figure, slot) is not none)
}

// Each slide gets the best layout for what's left, so a continuation may have a different one.
fn next_page(edit pending: Pending, theme: Theme, canvases: Canvases) -> Page {
  // A caption that fits no caption slot borrows a body slot, so that it can stay with its picture.
  must_borrow = pending.figures.first() is some(figure)
    and not theme.layouts.any(layout => can_frame(layout, figure))
  var drafts = theme.layouts.map(layout => {
    page.draft(
      pending,
      if must_borrow { layout.with_bodies_as_captions() } else { layout },
      canvases,
    )
  })

  if pending.has_content() {
    drafts.retain(draft => not draft.bodies.fills.is_empty() or not draft.pictures.is_empty())
  }

  scores = score.all(drafts, pending)
  best = score.best(scores) else panic("what no layout can hold was set aside")
  Draft { layout, title, bodies, pictures, footers, .. } = drafts[best]
  pending.remove_placed(drafts[best])
  Page {
    layout: layout.name,
    title,
    bodies: bodies.fills,
    pictures,
    footers: footers.fills,
    scores,
  }
}
