// Turns each old slide into one or more new ones, and a list of what couldn't be placed.
import ./aside { Unplaced, has_frame_for, has_room_for }
import ./captions { Figure }
import ./close_captions
import ./deck { Deck, Named, Slide, TextBox }
import ./doubts { Doubt }
import ./fill { Fill }
import ./geometry { Canvases }
import ./layouts { Layout, Theme }
import ./lending
import ./marks
import ./page { Draft, Framed, Pending }
import ./parted
import ./pour
import ./repeats { Repeats }
import ./roles { Roles }
import ./rows { Row }
import ./score { Score }
import ./suffix { Suffix }
import ./syntax { Paragraph }
import ./tally { Piece, times_framed, times_unplaced }

// A new slide, with the scores that its layout won against.
pub data Page {
  layout: Text,
  title: Fill?,
  bodies: List<Fill>,
  pictures: List<Framed>,
  footers: List<Fill>,
  scores: List<Score>,
}

spec fn Page.uses_of(self, name: Str) -> Int {
  Int(@title is some(filled) and filled.slot.name == name)
    + pour.fills_named(@bodies, name)
    + page.frames_named(@pictures, name)
    + pour.fills_named(@footers, name)
}

// Everything is in a slot that the layout has for it, with that slot's own lines and width.
spec fn Page.is_on(self, layout: Layout) -> Bool {
  @layout == layout.name
    and (@title is not some(filled) or layout.title == filled.slot)
    and (every body in @bodies { layout.bodies.has(body.slot) })
    and (every framed in @pictures { layout.offers(framed.slot, framed.caption?.slot) })
    and every footer in @footers { layout.footers.has(footer.slot) }
}

spec fn Page.keeps_to(self, theme: Theme) -> Bool {
  (any layout in theme.layouts { @is_on(layout) }) and every name: Text { @uses_of(name) <= 1 }
}

// If any layout with a title slot was scored, the slide is on a layout that has one.
spec fn Page.prefers_title_slot(self, theme: Theme) -> Bool {
  if any layout in theme.layouts {
    layout.title is not none and any scored in @scores { scored.layout == layout.name }
  } {
    any layout in theme.layouts { layout.title is not none and @is_on(layout) }
  } else {
    true
  }
}

spec fn Page.has_scored(self, layout: Text?) -> Bool {
  any scored in @scores { layout == scored.layout }
}

pub data Remodeled {
  number: Int,
  roles: Roles,
  // If the slide is read by rows, these are placed for the boxes of its body.
  rows: List<Row>,
  // The lines of the body's boxes, a column at a time and in the order that they were read.
  columns: List<List<Int>>,
  pages: List<Page>,
  notes: List<Paragraph>,
  unplaced: List<Unplaced>,
  doubts: List<Doubt>,
  // The slide's `layout` mark, if it couldn't be obeyed.
  unused_layout: Named?,
}

pub fn Remodeled.needs_placing(self) -> Bool {
  @unused_layout is not none or @unplaced.any(item => item.needs_placing())
}

spec fn starts_as_marked(remodeled: Remodeled, slide: Slide) -> Bool {
  first = remodeled.pages[0]
  if first.has_scored(slide.layout?.name) {
    slide.layout?.name == first.layout and remodeled.unused_layout is none
  } else {
    remodeled.unused_layout == slide.layout
  }
}

// `continued` is added to each repeated title.
pub fn whole_deck(deck: Deck, theme: Theme, continued: Suffix? = none) -> List<Remodeled> {
  // Each old slide becomes at least one new one, in the same order and with its own notes.
  claim result.size == deck.slides.size
  claim every at in 0..result.size {
    result[at].number == deck.slides[at].number
      and result[at].notes == deck.slides[at].notes
      and result[at].pages.size >= 1
  }

  // Every paragraph is placed once or listed as unplaced, and every picture and shape is placed,
  // listed or discarded, just once. A row's paragraphs stand for those of its boxes.
  claim every at in 0..result.size {
    every piece: Piece {
      piece.in_remodeled(result[at])
        == piece.in_slide(deck.slides[at]) + piece.by_joining(result[at].rows)
    }
  }

  // Every marked box has its mark's role.
  claim every at, each in result { marks.are_obeyed(deck.slides[at], each.roles) }

  // The rows hold all of the body if the slide is marked so, and otherwise there are none.
  claim every at, each in result { has_rows_as_marked(each, deck.slides[at]) }

  // A paragraph of the body is placed in a body slot, if any layout has one that can hold it.
  claim every each in result { places_text(each, theme.layouts) }

  // So is a picture, if any layout has a slot for it and its caption.
  claim every each in result { places_figures(each, theme.layouts) }

  // A slide starts on the layout that it's marked with if that was scored, and otherwise the user
  // is told.
  claim every at, each in result { starts_as_marked(each, deck.slides[at]) }

  // Any other slide with a title starts on a layout with a title slot, if any was scored.
  claim every at, each in result {
    if each.roles.title is not none and not each.pages[0].has_scored(deck.slides[at].layout?.name) {
      each.pages[0].prefers_title_slot(theme)
    }
  }

  // The only text that's repeated is the first slide's title, and only `continued` is added to it.
  claim every each in result { repeats_first_title(each.pages, continued) }

  // No slide's title has lost or changed any of the user's words.
  claim every each in result { keeps_title_words(each.pages, each.roles.title) }

  // A picture and the whole of its caption are on one slide, or are unplaced together.
  claim every each in result { keeps_captions(each) }

  // The user is told of every caption that's at least as near to another picture.
  claim every at, each in result {
    close_captions.are_told(each.roles, deck.slides[at], deck.canvas, Repeats(deck))
      and every doubt in each.roles.close_captions { each.doubts.has(doubt) }
  }

  // A slide only uses the slots of the layout that it names, and none of them twice.
  claim every each in result {
    every shown in each.pages { shown.keeps_to(theme) }
  }

  // No slide continues forever.
  claim terminates

  repeats = Repeats(deck)
  canvases = Canvases { source: deck.canvas, target: theme.canvas }
  deck.slides.map(slide => one_slide(slide, repeats, theme, canvases, continued))
}

spec fn has_rows_as_marked(remodeled: Remodeled, slide: Slide) -> Bool {
  if slide.is_read_by_rows {
    every piece: Piece {
      piece.in_cells(remodeled.rows) == piece.in_boxes(remodeled.roles.bodies)
    }
  } else {
    remodeled.rows.is_empty()
  }
}

spec fn places_text(remodeled: Remodeled, layouts: [Layout]) -> Bool {
  every piece: Piece {
    if has_room_for(layouts, piece) {
      piece.in_bodies(remodeled.pages)
        == piece.in_boxes(remodeled.roles.bodies) + piece.by_joining(remodeled.rows)
    }
  }
}

spec fn places_figures(remodeled: Remodeled, layouts: [Layout]) -> Bool {
  every figure: Figure {
    if has_frame_for(layouts, figure) { times_unplaced(figure, remodeled.unplaced) == 0 }
  }
}

spec fn repeats_first_title(pages: [Page], continued: Suffix?) -> Bool {
  every at, each in pages {
    if each.title is some(shown) {
      pages[0].title is some(first)
        and if at > 0 and continued is some(added) {
          suffix.is_continued(shown, first.paragraphs, added.ending(at + 1))
        } else {
          shown.paragraphs == first.paragraphs
        }
    }
  }
}

spec fn keeps_title_words(pages: [Page], title: TextBox?) -> Bool {
  every each in pages {
    if each.title is some(shown) {
      title is some(box) and suffix.keeps_words(shown.paragraphs, box.paragraphs)
    }
  }
}

spec fn keeps_captions(remodeled: Remodeled) -> Bool {
  every figure: Figure {
    times_framed(figure, remodeled.pages) + times_unplaced(figure, remodeled.unplaced)
      == remodeled.roles.figures.count_of(figure)
  }
}

fn one_slide(
  slide: Slide,
  repeats: Repeats,
  theme: Theme,
  canvases: Canvases,
  continued: Suffix?,
) -> Remodeled {
  claim result.number == slide.number and result.notes == slide.notes and result.pages.size >= 1
  claim every piece: Piece {
    piece.in_remodeled(result) == piece.in_slide(slide) + piece.by_joining(result.rows)
  }

  claim marks.are_obeyed(slide, result.roles) and has_rows_as_marked(result, slide)
  claim repeats_first_title(result.pages, continued) and keeps_captions(result)
  claim keeps_title_words(result.pages, result.roles.title)
  claim places_text(result, theme.layouts) and places_figures(result, theme.layouts)
  claim close_captions.are_told(result.roles, slide, canvases.source, repeats)
  claim every doubt in result.roles.close_captions { result.doubts.has(doubt) }
  claim every each in result.pages { each.keeps_to(theme) }
  claim starts_as_marked(result, slide)
  claim if result.roles.title is not none and not result.pages[0].has_scored(slide.layout?.name) {
    result.pages[0].prefers_title_slot(theme)
  }

  found = roles.infer(slide, canvases.source, repeats)
  var unplaced = aside.never_placed(found)
  body_rows = if slide.is_read_by_rows { rows.read(found.bodies) } else { [] }
  boxes = boxes_to_place(found.bodies, body_rows)
  bodies = aside.placeable_text(boxes, theme.layouts, edit unplaced)
  figures = aside.placeable_figures(found.figures, theme.layouts, edit unplaced)
  columns = bodies.chunks_by(stream => stream.column).map(column => {
    if slide.is_read_by_rows {
      rows.box_lines(body_rows)
    } else {
      column.map(stream => stream.box.line)
    }
  })

  var pending = Pending {
    title: found.title,
    bodies,
    figures,
    footers: pour.streams_of(found.footers),
    first_layout: slide.layout?.name,
  }

  pages = all_pages(edit pending, theme, canvases, continued)
  if pages[0].title is none and found.title is some(box) {
    unplaced.push(aside.whole_box(:title, box))
  }

  spec before = unplaced
  for at, stream in pending.footers {
    invariant every piece: Piece {
      piece.in_unplaced(unplaced)
        == piece.in_unplaced(before) + piece.in_streams(pending.footers[..at])
    }

    unplaced.push(Unplaced { reason: :footer, content: :text(stream.waiting()) })
  }

  unplaced.sort_by(item => item.line())
  unused_layout = if slide.layout?.name == pages[0].layout { none } else { slide.layout }
  loose_boxes: [TextBox] = if slide.is_read_by_rows { [] } else { found.bodies }
  all_doubts = doubts.about_order(loose_boxes, found.figures)
    + found.close_captions
    + parted.doubts(loose_boxes, pages)
  Remodeled {
    number: slide.number,
    roles: found,
    rows: body_rows,
    columns,
    pages,
    notes: slide.notes,
    unplaced,
    doubts: all_doubts,
    unused_layout,
  }
}

// The body's own boxes are placed, unless they were read as rows.
fn boxes_to_place(bodies: [TextBox], body_rows: [Row]) -> List<TextBox> {
  claim every piece: Piece {
    piece.in_boxes(result)
      == if body_rows.is_empty() { piece.in_boxes(bodies) } else { piece.in_rows(body_rows) }
  }

  if rows.as_one_box(body_rows) is some(box) { [box] } else { bodies }
}

// The marked layout comes first, and then a title slot.
spec fn is_good_start(first: Page, pending: Pending, theme: Theme) -> Bool {
  first.has_scored(first.layout)
    and if first.has_scored(pending.first_layout) {
      pending.first_layout == first.layout
    } else {
      pending.title is none or first.prefers_title_slot(theme)
    }
}

// Adds slides until only the title and some footers are left.
fn all_pages(
  edit pending: Pending,
  theme: Theme,
  canvases: Canvases,
  continued: Suffix?,
) -> List<Page> {
  proved require not pending.is_continuation
  claim result.size >= 1 and repeats_first_title(result, continued)
  claim keeps_title_words(result, (old pending).title)
  claim every each in result { each.keeps_to(theme) }
  claim is_good_start(result[0], old pending, theme)
  claim every figure: Figure {
    times_framed(figure, result) == (old pending).figures.items().count_of(figure)
  }

  claim if result[0].title is some(shown) {
    (old pending).title is some(box) and shown.paragraphs == box.paragraphs
  }

  claim every piece: Piece {
    result.sum(each => piece.in_page(each)) + piece.in_streams(pending.footers)
      == piece.in_pending(old pending)
  }

  claim every piece: Piece {
    piece.in_bodies(result) == piece.in_streams((old pending).bodies)
  }

  var pages: List<Page> = [next_page(edit pending, theme, canvases)]
  spec first = pages[0]
  while pending.has_content() {
    invariant pending.is_continuation
    invariant pending.title == if first.title is none { none } else { (old pending).title }
    invariant every piece: Piece {
      pages.sum(each => piece.in_page(each)) + piece.in_pending(pending)
        == piece.in_pending(old pending)
    }

    invariant every figure: Figure {
      times_framed(figure, pages) + pending.figures.items().count_of(figure)
        == (old pending).figures.items().count_of(figure)
    }

    invariant every piece: Piece {
      piece.in_bodies(pages) + piece.in_streams(pending.bodies)
        == piece.in_streams((old pending).bodies)
    }

    decreases pending.amount()

    var next = next_page(edit pending, theme, canvases)
    if continued is some(added) and next.title is some(title) {
      next.title = suffix.with_ending(title, added.ending(pages.size + 1))
    }

    pages.push(next)
  }

  pages
}

// Each slide gets the best layout for what's left, so a continuation may have a different one.
fn next_page(edit pending: Pending, theme: Theme, canvases: Canvases) -> Page {
  claim every piece: Piece {
    piece.in_page(result) + piece.in_pending(pending) == piece.in_pending(old pending)
  }

  claim if result.title is some(shown) {
    (old pending).title is some(box) and shown.paragraphs == box.paragraphs
  }

  claim every piece: Piece {
    piece.in_fills(result.bodies) + piece.in_streams(pending.bodies)
      == piece.in_streams((old pending).bodies)
  }

  claim page.figures_in(result.pictures) + pending.figures.items() == (old pending).figures.items()
  claim result.keeps_to(theme)
  claim if not (old pending).is_continuation { is_good_start(result, old pending, theme) }

  claim pending.is_continuation
  claim pending.title
    == if result.title is none and not (old pending).is_continuation {
      none
    } else {
      (old pending).title
    }

  claim if (old pending).has_content() { 0 <= pending.amount() < (old pending).amount() }

  var drafts = useful_drafts(pending, theme, canvases)
  scores = score.all(drafts, pending)
  chosen = choose_layout(scores, pending) else panic("what no layout can hold was set aside")
  pending.remove_placed(drafts[chosen])
  page_of(drafts.swap_remove(chosen), scores, proof_only(theme))
}

// Returns the position of the score whose layout is to be used.
fn choose_layout(scores: [Score], pending: Pending) -> Size? {
  if pending.is_continuation { return score.best(scores, wants_title_slot: false) }
  scores.find_where(each => pending.first_layout == each.layout)
    else score.best(scores, wants_title_slot: pending.title is not none)
}

spec fn is_drafted_on(draft: Draft, theme: Theme) -> Bool {
  draft.keeps_to_layout() and any layout in theme.layouts { draft.layout.is_form_of(layout) }
}

// Drafts the slide on each layout that holds some of what's left.
fn useful_drafts(pending: Pending, theme: Theme, canvases: Canvases) -> List<Draft> {
  claim every draft in result { draft.comes_from(pending) and is_drafted_on(draft, theme) }
  claim every draft in result {
    not pending.has_content() or not draft.bodies.fills.is_empty() or not draft.pictures.is_empty()
  }

  borrowers = lending.find_borrowers(pending.figures, theme.layouts)
  var drafts = theme.layouts.map(layout => {
    page.draft(pending, lending.lend_bodies(layout, pending.figures, borrowers, canvases), canvases)
  })

  if pending.has_content() {
    drafts.retain(draft => not draft.bodies.fills.is_empty() or not draft.pictures.is_empty())
  }

  drafts
}

fn page_of(take draft: Draft, take scores: List<Score>, theme: ProofOnly<Theme>) -> Page {
  proved require is_drafted_on(draft, theme)
  claim result.keeps_to(theme)
  claim result.title == (old draft).title and result.pictures == (old draft).pictures
  claim result.bodies == (old draft).bodies.fills and result.footers == (old draft).footers.fills

  Page {
    layout: draft.layout.name,
    title: draft.title,
    bodies: draft.bodies.fills,
    pictures: draft.pictures,
    footers: draft.footers.fills,
    scores,
  }
}
