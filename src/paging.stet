// Puts what's left of an old slide on one new slide after another, and chooses each one's layout.
import ./captions { Figure }
import ./deck { TextBox }
import ./fill { Fill }
import ./geometry { Canvases }
import ./layouts { Layout, Theme }
import ./lending
import ./page { Draft, Framed, Pending }
import ./pour
import ./score { Score }
import ./suffix { Suffix }
import ./tally { Piece, times_framed }

// A new slide, with the scores that its layout won against.
pub data Page {
  layout: Text,
  title: Fill?,
  bodies: List<Fill>,
  pictures: List<Framed>,
  footers: List<Fill>,
  scores: List<Score>,
}

spec fn Page.uses_of(self, name: Str) -> Int {
  Int(@title is some(filled) and filled.slot.name == name)
    + pour.fills_named(@bodies, name)
    + page.frames_named(@pictures, name)
    + pour.fills_named(@footers, name)
}

// Everything is in a slot that the layout has for it, with that slot's own lines and width.
spec fn Page.is_on(self, layout: Layout) -> Bool {
  @layout == layout.name
    and (@title is not some(filled) or layout.title == filled.slot)
    and (every body in @bodies { layout.bodies.has(body.slot) })
    and (every framed in @pictures { layout.offers(framed.slot, framed.caption?.slot) })
    and every footer in @footers { layout.footers.has(footer.slot) }
}

pub spec fn Page.keeps_to(self, theme: Theme) -> Bool {
  (any layout in theme.layouts { @is_on(layout) }) and every name: Text { @uses_of(name) <= 1 }
}

// If any layout with a title slot was scored, the slide is on a layout that has one.
pub spec fn Page.prefers_title_slot(self, theme: Theme) -> Bool {
  if any layout in theme.layouts {
    layout.title is not none and any scored in @scores { scored.layout == layout.name }
  } {
    any layout in theme.layouts { layout.title is not none and @is_on(layout) }
  } else {
    true
  }
}

pub spec fn Page.has_scored(self, layout: Text?) -> Bool {
  any scored in @scores { layout == scored.layout }
}

pub spec fn repeats_first_title(pages: [Page], continued: Suffix?) -> Bool {
  every at, each in pages {
    if each.title is some(shown) {
      pages[0].title is some(first)
        and if at > 0 and continued is some(added) {
          suffix.is_continued(shown, first.paragraphs, added.ending(at + 1))
        } else {
          shown.paragraphs == first.paragraphs
        }
    }
  }
}

pub spec fn keeps_title_words(pages: [Page], title: TextBox?) -> Bool {
  every each in pages {
    if each.title is some(shown) {
      title is some(box) and suffix.keeps_words(shown.paragraphs, box.paragraphs)
    }
  }
}

// The marked layout comes first, and then a title slot.
spec fn is_good_start(first: Page, pending: Pending, theme: Theme) -> Bool {
  first.has_scored(first.layout)
    and if first.has_scored(pending.first_layout) {
      pending.first_layout == first.layout
    } else {
      pending.title is none or first.prefers_title_slot(theme)
    }
}

// Adds slides until only the title and some footers are left.
pub fn all_pages(
  edit pending: Pending,
  theme: Theme,
  canvases: Canvases,
  continued: Suffix?,
) -> List<Page> {
  proved require not pending.is_continuation
  claim result.size >= 1 and repeats_first_title(result, continued)
  claim keeps_title_words(result, (old pending).title)
  claim every each in result { each.keeps_to(theme) }
  claim is_good_start(result[0], old pending, theme)
  claim every figure: Figure {
    times_framed(figure, result) == (old pending).figures.items().count_of(figure)
  }

  claim if result[0].title is some(shown) {
    (old pending).title is some(box) and shown.paragraphs == box.paragraphs
  }

  claim every piece: Piece {
    result.sum(each => piece.in_page(each)) + piece.in_streams(pending.footers)
      == piece.in_pending(old pending)
  }

  claim every piece: Piece {
    piece.in_bodies(result) == piece.in_streams((old pending).bodies)
  }

  var pages: List<Page> = [next_page(edit pending, theme, canvases)]
  spec first = pages[0]
  while pending.has_content() {
    invariant pending.is_continuation
    invariant pending.title == if first.title is none { none } else { (old pending).title }
    invariant every piece: Piece {
      pages.sum(each => piece.in_page(each)) + piece.in_pending(pending)
        == piece.in_pending(old pending)
    }

    invariant every figure: Figure {
      times_framed(figure, pages) + pending.figures.items().count_of(figure)
        == (old pending).figures.items().count_of(figure)
    }

    invariant every piece: Piece {
      piece.in_bodies(pages) + piece.in_streams(pending.bodies)
        == piece.in_streams((old pending).bodies)
    }

    decreases pending.amount()

    var next = next_page(edit pending, theme, canvases)
    if continued is some(added) and next.title is some(title) {
      next.title = suffix.with_ending(title, added.ending(pages.size + 1))
    }

    pages.push(next)
  }

  pages
}

// Each slide gets the best layout for what's left, so a continuation may have a different one.
fn next_page(edit pending: Pending, theme: Theme, canvases: Canvases) -> Page {
  claim every piece: Piece {
    piece.in_page(result) + piece.in_pending(pending) == piece.in_pending(old pending)
  }

  claim if result.title is some(shown) {
    (old pending).title is some(box) and shown.paragraphs == box.paragraphs
  }

  claim every piece: Piece {
    piece.in_fills(result.bodies) + piece.in_streams(pending.bodies)
      == piece.in_streams((old pending).bodies)
  }

  claim page.figures_in(result.pictures) + pending.figures.items() == (old pending).figures.items()
  claim result.keeps_to(theme)
  claim if not (old pending).is_continuation { is_good_start(result, old pending, theme) }

  claim pending.is_continuation
  claim pending.title
    == if result.title is none and not (old pending).is_continuation {
      none
    } else {
      (old pending).title
    }

  claim if (old pending).has_content() { 0 <= pending.amount() < (old pending).amount() }

  var drafts = useful_drafts(pending, theme, canvases)
  scores = score.all(drafts, pending)
  chosen = choose_layout(scores, pending) else panic("what no layout can hold was set aside")
  pending.remove_placed(drafts[chosen])
  page_of(drafts.swap_remove(chosen), scores, proof_only(theme))
}

// Returns the position of the score whose layout is to be used.
fn choose_layout(scores: [Score], pending: Pending) -> Size? {
  if pending.is_continuation { return score.best(scores, wants_title_slot: false) }
  scores.find_where(each => pending.first_layout == each.layout)
    else score.best(scores, wants_title_slot: pending.title is not none)
}

spec fn is_drafted_on(draft: Draft, theme: Theme) -> Bool {
  draft.keeps_to_layout() and any layout in theme.layouts { draft.layout.is_form_of(layout) }
}

// Drafts the slide on each layout that holds some of what's left.
fn useful_drafts(pending: Pending, theme: Theme, canvases: Canvases) -> List<Draft> {
  claim every draft in result { draft.comes_from(pending) and is_drafted_on(draft, theme) }
  claim every draft in result {
    not pending.has_content() or not draft.bodies.fills.is_empty() or not draft.pictures.is_empty()
  }

  borrowers = lending.find_borrowers(pending.figures, theme.layouts)
  var drafts = theme.layouts.map(layout => {
    page.draft(pending, lending.lend_bodies(layout, pending.figures, borrowers, canvases), canvases)
  })

  if pending.has_content() {
    drafts.retain(draft => not draft.bodies.fills.is_empty() or not draft.pictures.is_empty())
  }

  drafts
}

fn page_of(take draft: Draft, take scores: List<Score>, theme: ProofOnly<Theme>) -> Page {
  proved require is_drafted_on(draft, theme)
  claim result.keeps_to(theme)
  claim result.title == (old draft).title and result.pictures == (old draft).pictures
  claim result.bodies == (old draft).bodies.fills and result.footers == (old draft).footers.fills

  Page {
    layout: draft.layout.name,
    title: draft.title,
    bodies: draft.bodies.fills,
    pictures: draft.pictures,
    footers: draft.footers.fills,
    scores,
  }
}
