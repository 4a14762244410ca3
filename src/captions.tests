// Checks on drawn slides which picture each caption goes to.
import ./deck
import ./layouts
import ./remodel { Remodeled }
import ./samples { picture, text }

// The boxes all lie between 400 and 1,750 points down, where there are no titles and no footers.
fn remodeled(boxes: Str) -> Remodeled {
  source = deck.parse("size 960 2000\nslide\n{boxes}")
  remodel.whole_deck(source, layouts.parse(samples.company_layouts()))[0]
}

// Up to two lines of 12-point type, which is as far as a caption can be from its picture.
type Gap = Int where 0 <= it <= 24

// `to_own` lies between a photo and its caption, and `to_next` between them and the next photo's.
data Card { to_own: Gap, to_next: Gap, has_second_line: Bool }
type Stack = List<Card> where it.size <= 5
type Grid = List<Stack> where it.size <= 4

test "each photo in a grid keeps its caption, if they're all on one side" (
  grid: Grid,
  is_above: Bool,
) {
  var boxes = "", expected = List<Text>()
  for column, stack in grid {
    var top = 400
    for row, card in stack {
      left = column * 220
      name = "{column}-{row}"
      if is_above {
        boxes.add(text("{left} {top} 200 20", 12, name))
        boxes.add(picture("{left} {top + 20 + card.to_own} 200 100", name))
      } else {
        boxes.add(picture("{left} {top} 200 100", name))
        boxes.add(text("{left} {top + 100 + card.to_own} 200 20", 12, name))
      }

      top += 120 + card.to_own

      // Only a caption that's beneath its picture takes in another box.
      if card.has_second_line and not is_above {
        boxes.add(text("{left} {top} 200 20", 12, "more of {name}"))
        top += 20
        expected.push("{name}: {name}, more of {name}")
      } else {
        expected.push("{name}: {name}")
      }

      top += card.to_next
    }
  }

  found = remodeled(boxes).pages.flat_map(page => page.pictures).map(framed => {
    caption = framed.figure.caption.map(each => each.text).join(", ")
    "{framed.figure.picture.file}: {caption}"
  })

  expect found.sorted() == expected
}
