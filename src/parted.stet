// Finds the text that may have been meant as a caption, but that left its picture's slide.
import ./captions { caption_gap, is_above, is_close_beneath, lines_up }
import ./deck { TextBox }
import ./doubts { Doubt }
import ./geometry { Rect }
import ./paging { Page }

// `pages` are the slide's new ones. The entries go by the box's line, and then the picture's.
pub fn doubts(bodies: [TextBox], pages: [Page]) -> List<Doubt> {
  if pages.size == 1 or pages.all(page => page.pictures.is_empty()) { return [] }
  page_of = pages_by_line(pages)
  var pairs = List<(Int, Int)>()
  for at, page in pages {
    for framed in page.pictures {
      picture = framed.figure.picture
      last = framed.figure.caption.last()
      for box in bodies {
        if box.mark is none
            and lies_as_caption(box, picture.rect, last)
            and box.paragraphs.any(each => page_of.get(each.line) is some(other) and other != at) {
          pairs.push((box.line, picture.line))
        }
      }
    }
  }

  pairs.sorted().map(((box, picture)) => Doubt {
    puzzle: :parted,
    lines: [min(box, picture), max(box, picture)],
  })
}

// Returns the page of each paragraph that was placed in a body slot, by the paragraph's line.
fn pages_by_line(pages: [Page]) -> Map<Int, Size> {
  var found = Map<Int, Size>()
  for at, page in pages {
    for body in page.bodies {
      for each in body.paragraphs { found[each.line] = at }
    }
  }

  found
}

// Whether the box lies where it could begin the picture's caption, or continue one that ends with
// `last`, whatever its type size and length.
fn lies_as_caption(box: TextBox, picture: Rect, last: TextBox?) -> Bool {
  if caption_gap(box, picture) is not none { return true }
  last is some(end)
    and not is_above(end, picture)
    and is_close_beneath(box, end)
    and lines_up(box.rect, picture)
}
