// Counts how often a piece of a slide turns up, for the claims that nothing is lost or repeated.
// Each stage claims that what it hands on has the same count as what it was given.
import ./aside { Unplaced }
import ./captions { Figure }
import ./deck { Picture, Slide, TextBox }
import ./fill { Fill }
import ./page { Framed, Pending, figures_in }
import ./paging { Page }
import ./pour { Stream }
import ./remodel { Remodeled }
import ./roles { Roles }
import ./rows { Row }
import ./syntax { Paragraph }
import ./visits { weight_at }

// A picture, a shape or an empty text box is known by its line in the deck's file.
pub spec type Piece = paragraph(Paragraph) | object(Int)

pub spec fn Piece.in_text(self, paragraphs: [Paragraph]) -> Int {
  paragraphs.count(each => self is :paragraph(wanted) and each == wanted)
}

pub spec fn Piece.at_line(self, line: Int) -> Int {
  Int(self is :object(wanted) and line == wanted)
}

pub spec fn Piece.in_box(self, box: TextBox?) -> Int {
  if box is some(found) { @in_text(found.paragraphs) } else { 0 }
}

pub spec fn Piece.in_boxes(self, boxes: [TextBox]) -> Int {
  boxes.sum(box => @in_text(box.paragraphs))
}

pub spec fn Piece.in_groups(self, groups: [List<TextBox>]) -> Int {
  groups.sum(group => @in_boxes(group))
}

// Counts it in the boxes that the rows were made from.
pub spec fn Piece.in_cells(self, rows: [Row]) -> Int { rows.sum(row => @in_boxes(row.boxes)) }

// Counts it in the paragraphs that stand for those boxes.
pub spec fn Piece.in_rows(self, rows: [Row]) -> Int { rows.sum(row => @in_text(row.paragraphs)) }

// What a count gains or loses when the rows' paragraphs take the place of their boxes.
pub spec fn Piece.by_joining(self, rows: [Row]) -> Int { @in_rows(rows) - @in_cells(rows) }

pub spec fn Piece.in_visited(self, boxes: [TextBox], visits: [Size]) -> Int {
  visits.sum(at => weight_at(boxes, at, box => @in_text(box.paragraphs)))
}

pub spec fn Piece.in_pictures(self, pictures: [Picture]) -> Int {
  pictures.sum(picture => @at_line(picture.line))
}

pub spec fn Piece.in_figure(self, figure: Figure) -> Int {
  @at_line(figure.picture.line) + @in_boxes(figure.caption)
}

pub spec fn Piece.in_figures(self, figures: [Figure]) -> Int {
  figures.sum(figure => @in_figure(figure))
}

pub spec fn Piece.in_old_box(self, box: TextBox) -> Int {
  if box.paragraphs.is_empty() { @at_line(box.line) } else { @in_text(box.paragraphs) }
}

pub spec fn Piece.in_slide(self, slide: Slide) -> Int {
  slide.texts.sum(box => @in_old_box(box))
    + @in_pictures(slide.pictures)
    + slide.shapes.sum(shape => @at_line(shape.line))
}

pub spec fn Piece.in_discarded(self, found: Roles) -> Int {
  found.discarded.sum(item => @at_line(item.line))
}

pub spec fn Piece.in_roles(self, found: Roles) -> Int {
  @in_box(found.title)
    + @in_boxes(found.bodies)
    + @in_figures(found.figures)
    + @in_boxes(found.footers)
    + @in_boxes(found.slide_numbers)
    + @in_boxes(found.off_slide)
    + @in_pictures(found.off_slide_pictures)
    + @in_discarded(found)
}

pub spec fn Piece.in_streams(self, streams: [Stream]) -> Int {
  streams.sum(stream => @in_text(stream.box.paragraphs[stream.done..]))
}

// Counts it in the first `taken` paragraphs that each stream has waiting.
pub spec fn Piece.in_taken(self, streams: [Stream], taken: [Size]) -> Int {
  if taken.is_empty() or taken.size > streams.size { return 0 }
  last = taken.size - 1
  waiting = streams[last].box.paragraphs[streams[last].done..]
  @in_taken(streams, taken[..last]) + @in_text(waiting[..min(taken[last], waiting.size)])
}

pub spec fn Piece.in_fills(self, fills: [Fill]) -> Int {
  fills.sum(filled => @in_text(filled.paragraphs))
}

pub spec fn Piece.in_fill(self, filled: Fill?) -> Int {
  if filled is some(found) { @in_text(found.paragraphs) } else { 0 }
}

pub spec fn Piece.in_frames(self, pictures: [Framed]) -> Int {
  pictures.sum(framed => @at_line(framed.figure.picture.line) + @in_fill(framed.caption))
}

pub spec fn Piece.in_bodies(self, pages: [Page]) -> Int {
  pages.sum(page => @in_fills(page.bodies))
}

// This and the next leave out the title, which may be repeated.
pub spec fn Piece.in_page(self, page: Page) -> Int {
  @in_fills(page.bodies) + @in_frames(page.pictures) + @in_fills(page.footers)
}

pub spec fn Piece.in_pending(self, pending: Pending) -> Int {
  @in_streams(pending.bodies) + @in_figures(pending.figures.items()) + @in_streams(pending.footers)
}

pub spec fn Piece.in_item(self, item: Unplaced) -> Int {
  match item.content {
    :text(paragraphs) => @in_text(paragraphs)
    :figure(figure) => @in_figure(figure)
  }
}

pub spec fn Piece.in_unplaced(self, unplaced: [Unplaced]) -> Int {
  unplaced.sum(item => @in_item(item))
}

// Only the first slide's title is counted.
pub spec fn Piece.in_remodeled(self, remodeled: Remodeled) -> Int {
  (if remodeled.pages.size > 0 { @in_fill(remodeled.pages[0].title) } else { 0 })
    + remodeled.pages.sum(page => @in_page(page))
    + @in_unplaced(remodeled.unplaced)
    + @in_discarded(remodeled.roles)
}

// A Framed holds its figure's whole caption, so these two count a picture and its caption together.
pub spec fn times_framed(figure: Figure, pages: [Page]) -> Int {
  pages.sum(each => figures_in(each.pictures).count_of(figure))
}

// A picture that lay off the slide was never given a caption.
pub spec fn times_unplaced(figure: Figure, unplaced: [Unplaced]) -> Int {
  unplaced.count(item => {
    item.reason is not :off_slide and item.content is :figure(listed) and listed == figure
  })
}
