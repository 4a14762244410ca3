// Turns each old slide into one or more new ones, and a list of what couldn't be placed.
import ./aside { Unplaced, has_frame_for, has_room_for }
import ./captions { Figure }
import ./close_captions
import ./deck { Deck, Named, Slide }
import ./doubts { Doubt }
import ./geometry { Canvases }
import ./layouts { Layout, Theme }
import ./marks
import ./page { Pending }
import ./paging { Page, keeps_title_words, repeats_first_title }
import ./parted
import ./pour
import ./reading
import ./repeats { Repeats }
import ./roles { Roles }
import ./rows { Row }
import ./suffix { Suffix }
import ./syntax { Paragraph }
import ./tally { Piece, times_framed, times_unplaced }

pub data Remodeled {
  number: Int,
  roles: Roles,
  // If the slide is read by rows, these are placed for the boxes of its body.
  rows: List<Row>,
  // The lines of the body's boxes, a column at a time and in the order that they were read.
  columns: List<List<Int>>,
  pages: List<Page>,
  notes: List<Paragraph>,
  unplaced: List<Unplaced>,
  doubts: List<Doubt>,
  // The slide's `layout` mark, if it couldn't be obeyed.
  unused_layout: Named?,
}

pub fn Remodeled.needs_placing(self) -> Bool {
  @unused_layout is not none or @unplaced.any(item => item.needs_placing())
}

spec fn starts_as_marked(remodeled: Remodeled, slide: Slide) -> Bool {
  first = remodeled.pages[0]
  if first.has_scored(slide.layout?.name) {
    slide.layout?.name == first.layout and remodeled.unused_layout is none
  } else {
    remodeled.unused_layout == slide.layout
  }
}

// `continued` is added to each repeated title.
pub fn whole_deck(deck: Deck, theme: Theme, continued: Suffix? = none) -> List<Remodeled> {
  // Each old slide becomes at least one new one, in the same order and with its own notes.
  claim result.size == deck.slides.size
  claim every at in 0..result.size {
    result[at].number == deck.slides[at].number
      and result[at].notes == deck.slides[at].notes
      and result[at].pages.size >= 1
  }

  // Every paragraph is placed once or listed as unplaced, and every picture and shape is placed,
  // listed or discarded, just once. A row's paragraphs stand for those of its boxes.
  claim every at in 0..result.size {
    every piece: Piece {
      piece.in_remodeled(result[at])
        == piece.in_slide(deck.slides[at]) + piece.by_joining(result[at].rows)
    }
  }

  // Every marked box has its mark's role.
  claim every at, each in result { marks.are_obeyed(deck.slides[at], each.roles) }

  // The rows hold all of the body if the slide is marked so, and otherwise there are none.
  claim every at, each in result {
    reading.is_as_marked(each.rows, each.roles.bodies, deck.slides[at])
  }

  // A paragraph of the body is placed in a body slot, if any layout has one that can hold it.
  claim every each in result { places_text(each, theme.layouts) }

  // So is a picture, if any layout has a slot for it and its caption.
  claim every each in result { places_figures(each, theme.layouts) }

  // A slide starts on the layout that it's marked with if that was scored, and otherwise the user
  // is told.
  claim every at, each in result { starts_as_marked(each, deck.slides[at]) }

  // Any other slide with a title starts on a layout with a title slot, if any was scored.
  claim every at, each in result {
    if each.roles.title is not none and not each.pages[0].has_scored(deck.slides[at].layout?.name) {
      each.pages[0].prefers_title_slot(theme)
    }
  }

  // The only text that's repeated is the first slide's title, and only `continued` is added to it.
  claim every each in result { repeats_first_title(each.pages, continued) }

  // No slide's title has lost or changed any of the user's words.
  claim every each in result { keeps_title_words(each.pages, each.roles.title) }

  // A picture and the whole of its caption are on one slide, or are unplaced together.
  claim every each in result { keeps_captions(each) }

  // The user is told of every caption that's at least as near to another picture.
  claim every at, each in result {
    close_captions.are_told(each.roles, deck.slides[at], deck.canvas, Repeats(deck))
      and every doubt in each.roles.close_captions { each.doubts.has(doubt) }
  }

  // A slide only uses the slots of the layout that it names, and none of them twice.
  claim every each in result {
    every shown in each.pages { shown.keeps_to(theme) }
  }

  // No slide continues forever.
  claim terminates

  repeats = Repeats(deck)
  canvases = Canvases { source: deck.canvas, target: theme.canvas }
  deck.slides.map(slide => one_slide(slide, repeats, theme, canvases, continued))
}

spec fn places_text(remodeled: Remodeled, layouts: [Layout]) -> Bool {
  every piece: Piece {
    if has_room_for(layouts, piece) {
      piece.in_bodies(remodeled.pages)
        == piece.in_boxes(remodeled.roles.bodies) + piece.by_joining(remodeled.rows)
    }
  }
}

spec fn places_figures(remodeled: Remodeled, layouts: [Layout]) -> Bool {
  every figure: Figure {
    if has_frame_for(layouts, figure) { times_unplaced(figure, remodeled.unplaced) == 0 }
  }
}

spec fn keeps_captions(remodeled: Remodeled) -> Bool {
  every figure: Figure {
    times_framed(figure, remodeled.pages) + times_unplaced(figure, remodeled.unplaced)
      == remodeled.roles.figures.count_of(figure)
  }
}

fn one_slide(
  slide: Slide,
  repeats: Repeats,
  theme: Theme,
  canvases: Canvases,
  continued: Suffix?,
) -> Remodeled {
  claim result.number == slide.number and result.notes == slide.notes and result.pages.size >= 1
  claim every piece: Piece {
    piece.in_remodeled(result) == piece.in_slide(slide) + piece.by_joining(result.rows)
  }

  claim marks.are_obeyed(slide, result.roles)
    and reading.is_as_marked(result.rows, result.roles.bodies, slide)
  claim repeats_first_title(result.pages, continued) and keeps_captions(result)
  claim keeps_title_words(result.pages, result.roles.title)
  claim places_text(result, theme.layouts) and places_figures(result, theme.layouts)
  claim close_captions.are_told(result.roles, slide, canvases.source, repeats)
  claim every doubt in result.roles.close_captions { result.doubts.has(doubt) }
  claim every each in result.pages { each.keeps_to(theme) }
  claim starts_as_marked(result, slide)
  claim if result.roles.title is not none and not result.pages[0].has_scored(slide.layout?.name) {
    result.pages[0].prefers_title_slot(theme)
  }

  found = roles.infer(slide, canvases.source, repeats)
  var unplaced = aside.never_placed(found)
  body = reading.of_body(slide, found.bodies, theme.layouts, edit unplaced)
  figures = aside.placeable_figures(found.figures, theme.layouts, edit unplaced)
  var pending = Pending {
    title: found.title,
    bodies: body.streams,
    figures,
    footers: pour.streams_of(found.footers),
    first_layout: slide.layout?.name,
  }

  pages = paging.all_pages(edit pending, theme, canvases, continued)
  if pages[0].title is none and found.title is some(box) {
    unplaced.push(aside.whole_box(:title, box))
  }

  spec before = unplaced
  for at, stream in pending.footers {
    invariant every piece: Piece {
      piece.in_unplaced(unplaced)
        == piece.in_unplaced(before) + piece.in_streams(pending.footers[..at])
    }

    unplaced.push(Unplaced { reason: :footer, content: :text(stream.waiting()) })
  }

  unplaced.sort_by(item => item.line())
  unused_layout = if slide.layout?.name == pages[0].layout { none } else { slide.layout }
  all_doubts = doubts.about_order(body.loose_boxes, found.figures)
    + found.close_captions
    + parted.doubts(body.loose_boxes, pages)
  Remodeled {
    number: slide.number,
    roles: found,
    rows: body.rows,
    columns: body.columns,
    pages,
    notes: slide.notes,
    unplaced,
    doubts: all_doubts,
    unused_layout,
  }
}
