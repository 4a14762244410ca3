// Checks a remodeled slide against the original, without relying on how it was made. It shares
// nothing with tally.stet, so it's a check on how the claims count too.
import ./aside { Unplaced }
import ./captions { Figure }
import ./deck { Picture, Slide }
import ./remodel { Remodeled }
import ./samples { heading, items, picture, text }
import ./syntax { Paragraph }
import ./themes { company_layouts }

pub fn caption_of(figure: Figure) -> List<Paragraph> {
  figure.caption.flat_map(box => box.paragraphs)
}

// Returns the text that's unplaced, or the caption of the picture that is.
pub fn paragraphs_in(item: Unplaced) -> List<Paragraph> {
  match item.content {
    :text(paragraphs) => paragraphs
    :figure(figure) => caption_of(figure)
  }
}

pub fn picture_in(item: Unplaced) -> Picture? {
  if item.content is :figure(figure) { figure.picture } else { none }
}

// Every paragraph is placed once or is unplaced, and a continuation's title is the first slide's.
pub fn keeps_text(slide: Slide, remodeled: Remodeled) -> Bool {
  title = remodeled.pages[0].title?.paragraphs else []
  var found: List<Paragraph> = copy title
  for page in remodeled.pages {
    if page.title is some(shown) and shown.paragraphs != title { return false }
    for filled in page.bodies { found.extend(filled.paragraphs) }
    for filled in page.footers { found.extend(filled.paragraphs) }
    for framed in page.pictures {
      if framed.caption is some(filled) { found.extend(filled.paragraphs) }
    }
  }

  for item in remodeled.unplaced { found.append(paragraphs_in(item)) }
  original = slide.texts.flat_map(box => box.paragraphs)
  found.sorted_by(each => each.line) == original.sorted_by(each => each.line)
}

// Every picture, shape and empty box is placed, unplaced or reported as discarded, and just once.
pub fn accounts_for_the_rest(slide: Slide, remodeled: Remodeled) -> Bool {
  placed = remodeled.pages.flat_map(page => page.pictures.map(framed => framed.figure.picture.line))
  unplaced = remodeled.unplaced.filter_map(item => picture_in(item)?.line)
  discarded = remodeled.roles.discarded.map(item => item.line)
  original = slide.pictures.map(picture => picture.line)
    + slide.shapes.map(shape => shape.line)
    + slide.texts.filter(box => box.paragraphs.is_empty()).map(box => box.line)
  (placed + unplaced + discarded).sorted() == original.sorted()
}

type Slip = lose_page | repeat_page | lose_title | swap_title | lose_unplaced | reword

fn sample(title: Str) -> (Slide, Remodeled) {
  boxes = heading(title)
    + text("40 120 400 360", 18, items(12))
    + text("0 900 99 20", 18, "Draft")
    + picture("500 120 400 300", "a.png")
    + "shape 0 0 9 9"
  (samples.slide_of(boxes), samples.remodeled(boxes, company_layouts()))
}

test "notices text that's lost, repeated or changed" {
  (slide, good) = sample("T")
  expect keeps_text(slide, good)
  var bad = copy good
  match each(Slip.all) {
    :lose_page => bad.pages.truncate(1)
    :repeat_page => bad.pages.push(good.pages[1])
    :lose_title => bad.pages[0].title = none
    :swap_title => bad.pages[1].title = sample("U").1.pages[0].title
    :lose_unplaced => bad.unplaced.clear()
    :reword => {
      draft = paragraphs_in(good.unplaced[0])[0]
      bad.unplaced[0].content = :text([Paragraph { ..draft, text: "Final" }])
    }
  }

  expect not keeps_text(slide, bad)
}

test "notices a picture or a shape that's lost or repeated" {
  (slide, good) = sample("T")
  expect accounts_for_the_rest(slide, good)
  var bad = copy good
  match each(0..3) {
    0 => bad.pages[0].pictures.clear()
    1 => bad.pages[1].pictures = good.pages[0].pictures
    else => bad.roles.discarded.clear()
  }

  expect not accounts_for_the_rest(slide, bad)
}
