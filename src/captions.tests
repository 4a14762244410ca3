// Checks on drawn slides which picture each caption goes to, and which boxes it takes in.
import ./audit
import ./drawn { Few, Many, Part, layouts_of }
import ./new_deck { NewDeck }
import ./output
import ./remodel { Remodeled }
import ./report
import ./samples { picture, text }
import ./themes { company_layouts }

// The boxes all lie between 400 and 1,750 points down, where there are no titles and no footers.
fn on_tall_slide(boxes: Str) -> Remodeled {
  samples.remodeled(boxes, company_layouts(), size: "960 2000")
}

// Up to two lines of 12-point type, which is as far as a caption can be from its picture.
type Gap = Int where 0 <= it <= 24

// `to_own` lies between a photo and its caption, and `to_next` between them and the next photo's.
data Card { to_own: Gap, to_next: Gap, has_second_line: Bool }
type Stack = List<Card> where it.size <= 5
type Grid = List<Stack> where it.size <= 4

test "each photo in a grid keeps its caption, if they're all on one side" (
  grid: Grid,
  is_above: Bool,
) {
  var boxes = "", expected = List<Text>()
  for column, stack in grid {
    var top = 400
    for row, card in stack {
      left = column * 220
      name = "{column}-{row}"
      if is_above {
        boxes.add(text("{left} {top} 200 20", 12, name))
        boxes.add(picture("{left} {top + 20 + card.to_own} 200 100", name))
      } else {
        boxes.add(picture("{left} {top} 200 100", name))
        boxes.add(text("{left} {top + 100 + card.to_own} 200 20", 12, name))
      }

      top += 120 + card.to_own

      // Only a caption that's beneath its picture takes in another box.
      if card.has_second_line and not is_above {
        boxes.add(text("{left} {top} 200 20", 12, "more of {name}"))
        top += 20
        expected.push("{name}: {name}, more of {name}")
      } else {
        expected.push("{name}: {name}")
      }

      top += card.to_next
    }
  }

  found = on_tall_slide(boxes).pages.flat_map(page => page.pictures).map(framed => {
    caption = audit.caption_of(framed.figure).map(each => each.text).join(", ")
    "{framed.figure.picture.file}: {caption}"
  })

  expect found.sorted() == expected
}

// A photo with one to three boxes beneath it, each no larger than the last and within its reach.
data Portrait { first: PortraitLine, second: PortraitLine?, third: PortraitLine? }
data PortraitLine { gap: Many, is_smaller: Bool, length: Few }
type Portraits = List<Portrait> where it.size <= 8

fn Portrait.lines(self) -> List<PortraitLine> {
  [some(@first), @second, @third].filter_map(line => line)
}

test "each photo keeps all of the lines beneath it" (portraits: Portraits, parts: List<Part>?) {
  var source = "", captions = List<List<Text>>()
  for at, portrait in portraits {
    left = 20 + at % 4 * 230
    var top = 20 + at / 4 * 230, font = 14, caption = List<Text>()
    source.add(picture("{left} {top} 200 100", "{at}.png"))
    top += 100
    for number, line in portrait.lines() {
      if line.is_smaller { font -= 1 }
      words = "c{at}p{number}" + " word".repeat(line.length)
      source.add(text("{left} {top + line.gap} 200 18", font, words))
      caption.push(words)
      top += line.gap + 18
    }

    captions.push(caption)
  }

  theme = parts.map(each => layouts_of(each)) else company_layouts()
  written = NewDeck(output.deck_text([samples.remodeled(source, theme)]))
  for at, caption in captions { expect written.caption_of("{at}.png") == caption }
}

// The rest is a slow model of the rule in README.md, which shares no code with the program. Boxes
// are drawn on a coarse grid, so that they often overlap and tie.
type Column = Int where 0 <= it <= 2
type Row = Int where 0 <= it <= 15

// Each is 200 points wide, so it lines up with those in the next columns. A label is two rows high.
// A photo is five, and so its lowest fifth is one.
data Item { is_label: Bool, column: Column, row: Row }
type Scatter = List<Item> where it.size <= 12

// Each box is named by its position in the list.
fn source_of(items: [Item]) -> Text {
  var boxes = ""
  for at, item in items {
    corner = "{item.column * 100} {400 + item.row * 10}"
    boxes.add(
      if item.is_label {
        text("{corner} 200 20", 12, "{at}")
      } else {
        picture("{corner} 200 50", "{at}")
      }
    )
  }

  boxes
}

// A label that could be a photo's caption, and how many rows lie between them.
data Pair { label: Size, photo: Size, is_above: Bool, distance: Int }

fn possible_pairs(items: [Item]) -> List<Pair> {
  var pairs = List<Pair>()
  for label, words in items {
    for photo, frame in items {
      if not words.is_label or frame.is_label or (words.column - frame.column).abs() > 1 {
        continue
      }

      beneath = words.row - (frame.row + 5)
      above = frame.row - (words.row + 2)
      if -1 <= beneath <= 2 {
        pairs.push(Pair { label, photo, is_above: false, distance: max(beneath, 0) })
      }

      if 0 <= above <= 2 {
        pairs.push(Pair { label, photo, is_above: true, distance: above })
      }
    }
  }

  pairs
}

// Adds the nearest of the allowed pairs whose boxes are both free, until there are no more.
fn pair_off(items: [Item], allowed: [Pair], standing: [Pair]) -> List<Pair> {
  var made = copy standing
  loop {
    free = allowed.filter(
      pair => made.all(each => each.label != pair.label and each.photo != pair.photo)
    )
    nearest = free.min_by(pair => {
      (photo, label) = (items[pair.photo], items[pair.label])
      (pair.distance, photo.row, photo.column, label.row, label.column)
    }) else return made

    made.push(nearest)
  }
}

fn modeled_pairs(items: [Item]) -> List<Pair> {
  all = possible_pairs(items)
  beneath = pair_off(items, all.filter(pair => not pair.is_above), [])
  above = pair_off(items, all.filter(pair => pair.is_above), [])
  if beneath.size == above.size { return pair_off(items, all, []) }
  pair_off(items, all, if beneath.size > above.size { beneath } else { above })
}

test "scattered photos and labels are paired as the model pairs them" (items: Scatter) {
  found = on_tall_slide(source_of(items)).roles.figures.filter_map(figure => {
    audit.caption_of(figure).first().map(first => "{figure.picture.file} with {first.text}")
  })

  expect found.sorted()
    == modeled_pairs(items).map(pair => "{pair.photo} with {pair.label}").sorted()
}

// The deck has two lines before its boxes, and a label has a second line for its text.
fn line_of(items: [Item], at: Size) -> Int { 3 + at + items[..at].count(item => item.is_label) }

test "just the captions that are as near to another photo are reported" (items: Scatter) {
  var expected = List<Text>()
  for own in modeled_pairs(items).sorted_by(pair => pair.label) {
    near = possible_pairs(items)
      .filter(pair => pair.label == own.label and pair.distance <= own.distance)
    if near.all(pair => pair == own) { continue }
    boxes = (near.map(pair => pair.photo) + [own.label]).sorted()
    lines = boxes.map(at => "{line_of(items, at)}").join(", ")
    expected.push("{lines} are a caption and the pictures that it could belong to")
  }

  printed = report.deck_text("old", "new", [on_tall_slide(source_of(items))], false)
  var entries = printed.lines().filter_map(line => line.cut_text(": the boxes at lines ").1)

  // Only the entries on parted text come after them.
  while entries.last() is some(entry) and entry.ends_with("were parted") { _ = entries.pop() }
  expect entries.count(entry => entry.contains("caption")) == expected.size
  expect entries.last_items(expected.size).join("\n") == expected.join("\n")
}
