// Checks a remodeled slide against the original, without relying on how it was made.
import ./deck { Slide }
import ./remodel { Remodeled }
import ./syntax { Paragraph }

// Every paragraph is placed once or is unplaced, and a continuation's title is the first slide's.
pub fn keeps_text(slide: Slide, remodeled: Remodeled) -> Bool {
  title = remodeled.pages[0].title?.paragraphs else []
  var found: List<Paragraph> = copy title
  for page in remodeled.pages {
    if page.title is some(shown) and shown.paragraphs != title { return false }
    for filled in page.bodies { found.extend(filled.paragraphs) }
    for filled in page.footers { found.extend(filled.paragraphs) }
    for framed in page.pictures {
      if framed.caption is some(filled) { found.extend(filled.paragraphs) }
    }
  }

  for item in remodeled.unplaced { found.extend(item.paragraphs) }
  original = slide.texts.flat_map(box => box.paragraphs)
  found.sorted_by(each => each.line) == original.sorted_by(each => each.line)
}

// Every picture, shape and empty box is placed, unplaced or reported as discarded, and just once.
pub fn accounts_for_the_rest(slide: Slide, remodeled: Remodeled) -> Bool {
  placed = remodeled.pages.flat_map(page => page.pictures.map(framed => framed.figure.picture.line))
  unplaced = remodeled.unplaced.filter_map(item => item.picture?.line)
  discarded = remodeled.roles.discarded.map(item => item.line)
  original = slide.pictures.map(picture => picture.line)
    + slide.shapes.map(shape => shape.line)
    + slide.texts.filter(box => box.paragraphs.is_empty()).map(box => box.line)
  (placed + unplaced + discarded).sorted() == original.sorted()
}
