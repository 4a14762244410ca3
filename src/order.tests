import random
import ./captions { Figure }
import ./doubts
import ./samples { picture, text }

// Shows the columns in order, and then the doubts. Each box's text is its name.
fn reading(boxes: Str) -> Text {
  slide = samples.slide_of(boxes)
  columns = by_columns(slide.texts.map(box => box.rect))
    .map(column => column.map(at => slide.texts[at].paragraphs[0].text).join(""))
  found = doubts.about_order(slide.texts, slide.pictures.map(each => Figure { picture: each }))
  columns.join(" ") + found.map(each => "; {each.puzzle.name} {each.lines}").join("")
}

fn box(name: Str, place: Str, font: Int = 18) -> Text { text(place, font, name) }

test "columns are read from the left, even if they overlap a little" {
  expect reading(box("b", "435 100 400 300") + box("a", "40 110 400 300")) == "a b"
  expect reading(box("c", "500 100 400 80") + box("b", "40 300 400 80") + box("a", "40 100 400 80"))
    == "ab c"
}

test "headings go with their columns, between the boxes that span them" {
  above = box("a", "40 100 860 40") + box("b", "40 150 400 30", 24) + box("d", "500 150 400 30", 24)
  below = box("c", "40 190 400 200") + box("e", "500 190 400 200") + box("f", "40 400 860 40")
  expect reading(below + above) == "a bc de f"
}

test "a short line above the gutter isn't a third column" {
  expect reading(
    box("b", "40 200 300 200") + box("a", "400 100 160 40") + box("c", "600 200 300 200")
  ) == "a b c; staggered [2, 4]"
}

test "a grid is read by columns, and doubted" {
  upper = box("a", "40 100 400 100") + box("c", "500 100 400 100")
  lower = box("b", "40 250 400 100") + box("d", "500 250 400 100")
  expect reading(upper + lower) == "ab cd; grid [2, 4, 6, 8]"
}

fn two_by_two() -> Text {
  box("a", "40 100 200 40")
    + box("b", "40 140 200 40")
    + box("c", "260 100 200 40")
    + box("d", "260 140 200 40")
}

test "a tall box is left out of a grid's entry, unless that was reported with it" {
  noted = two_by_two() + box("n", "600 100 200 80")
  expect reading(noted) == "ab cd n; grid [2, 4, 6, 8]"
  expect reading(noted + box("e", "40 180 200 40") + box("f", "260 180 200 40"))
    == "abe cdf n; grid [2, 4, 6, 8, 10, 12, 14]"
}

test "a box that lies over a grid isn't beside it" {
  expect reading(two_by_two() + box("n", "30 90 500 100")) == "nacbd; overlap [2, 4, 6, 8, 10]"
}

test "boxes that overlap, are staggered or are tangled are doubted" {
  expect reading(box("b", "90 150 400 100") + box("a", "40 100 400 100")) == "ab; overlap [2, 4]"
  expect reading(box("b", "40 300 400 100") + box("a", "500 100 400 100"))
    == "a b; staggered [2, 4]"
  left = box("a", "40 100 400 40") + box("b", "40 200 180 99") + box("c", "260 200 180 99")
  expect reading(left + box("d", "500 100 400 300")) == "abc d; tangle [4, 6]"
}

test "staggered boxes are doubted beneath a wide line too" {
  boxes = box("a", "40 115 880 40") + box("b", "505 170 400 120") + box("c", "50 310 400 120")
  expect reading(boxes) == "abc; staggered [4, 6]"
}

test "staggered boxes may overlap by as much as their edges are drawn in" {
  upper = box("a", "40 100 880 40") + box("b", "500 150 400 100")
  expect reading(upper + box("c", "112 238 400 100")) == "abc; staggered [4, 6]"
  expect reading(upper + box("c", "113 238 400 100")) == "abc"
  expect reading(upper + box("c", "112 237 400 100")) == "a c b"
}

test "a line beneath two of three columns is only staggered if they have no headings" {
  headings = box("a", "40 100 280 40", 24) + box("c", "340 100 280 40", 24)
  lists = box("b", "40 150 280 200") + box("d", "340 150 280 200") + box("f", "640 150 280 200")
  line = box("g", "40 400 500 40")
  expect reading(lists + line) == "b d f g; staggered [6, 8]"
  expect reading(lists + line + headings + box("e", "640 100 280 40", 24)) == "ab cd ef g"
}

fn three_over_two() -> Text {
  box("a", "40 100 280 40")
    + box("b", "340 100 280 40")
    + box("c", "640 100 280 40")
    + box("d", "40 200 420 40")
    + box("e", "500 200 420 40")
}

test "only the two rows that don't line up are named, and not the rest of their columns" {
  expect reading(three_over_two() + box("f", "40 300 420 40"))
    == "a b c df e; misaligned [2, 4, 6, 8, 10]"
  expect reading(three_over_two() + box("f", "40 150 880 40")) == "a b c f d e"
}

test "rows that don't line up come before the pictures, unless one of those names them all" {
  expect reading(three_over_two() + picture("40 90 200 60", "a.png"))
    == "a b c d e; misaligned [2, 4, 6, 8, 10]; on_picture [2, 12]"
  expect reading(three_over_two() + picture("40 90 880 200", "a.png"))
    == "a b c d e; on_picture [2, 4, 6, 8, 10, 12]"
}

test "what lies on a picture is doubted" {
  photo = picture("100 100 400 300", "a.png")
  expect reading(photo + box("a", "200 200 99 30")) == "a; on_picture [2, 3]"
  expect reading(photo + picture("400 300 200 200", "b.png")) == "; overlap [2, 3]"
}

test "pictures go by rows" {
  rects = [(500, 305), (40, 300), (500, 100), (40, 110)].map(((left, top)) => {
    Rect { left: left * 100, top: top * 100, width: 40000, height: 15000 }
  })

  expect of_pictures(rects) == [3, 2, 1, 0]
}

test "pictures on both sides of a tall one go by columns" {
  steps = [rect(200, 0, 90, 90), rect(300, 0, 90, 90), rect(200, 100, 90, 90)]
  expect of_pictures(steps + [rect(100, 0, 90, 190)]) == [3, 0, 1, 2]
  expect of_pictures(steps + [rect(100, 0, 90, 190), rect(0, 0, 90, 90)]) == [4, 3, 0, 2, 1]
}

test "a tall picture only goes before or after the rows that it's beside" {
  steps = List.filled_by(8, at => rect(100 + at % 2 * 100, at / 2 * 100, 90, 90))
  expect of_pictures(steps + [rect(0, 100, 90, 190)]) == [0, 1, 8, 2, 3, 4, 5, 6, 7]
  expect of_pictures(steps + [rect(300, 100, 90, 190)]) == [0, 1, 2, 3, 4, 5, 8, 6, 7]
}

test "every box is read once" (rects: List<Rect>) {
  all = List.filled_by(rects.size, at => Size(at))
  expect by_columns(rects).flat_map(column => copy column).sorted() == all
  expect of_pictures(rects).sorted() == all
}

// Each row has this many pictures, and may be indented by half of one.
type Few = Int where 1 <= it <= 4
data Strip { pictures: Few, is_indented: Bool }
type Strips = List<Strip> where 2 <= it.size <= 4
type Side = left | right
type Sides = List<Side> where it.size <= 3

fn rect(left: Int, top: Int, width: Int, height: Int) -> Rect {
  Rect { left: left * 100, top: top * 100, width: width * 100, height: height * 100 }
}

test "rows of pictures are looked at in order, between the tall ones on their two sides" (
  strips: Strips,
  sides: Sides,
  seed: u64,
) {
  var in_order = List<Rect>()
  for row, strip in strips {
    indent = if strip.is_indented { 50 } else { 0 }
    for at in 0..strip.pictures { in_order.push(rect(indent + at * 100, row * 100, 100, 100)) }
  }

  for at, side in sides {
    height = strips.size * 100
    match side {
      :left => in_order.insert(0, rect(-100 - at * 100, 0, 100, height))
      :right => in_order.push(rect(450 + at * 100, 0, 100, height))
    }
  }

  var listed = copy in_order, rng = random.new(seed)
  rng.shuffle(edit listed)
  expect of_pictures(listed).map(at => listed[at]) == in_order
}
