import ./samples { items, marked, picture, text }

// Pictures and text never share a slide here.
const apart = "layout Text\nbody b 40 120 880 360 lines 9 width 9\n"
  + "layout Photo\npicture p 0 0 900 400\ncaption c 0 400 900 99 lines 9 width 9\n"

const together = "layout Both\nbody b 0 0 400 400 lines 2 width 9\npicture p 500 0 400 400\n"

// Returns the lines of each entry.
fn entries(boxes: Str, layout_source: Str = apart) -> Text {
  slide = samples.remodeled(boxes, layout_source)
  slide.doubts.filter(doubt => doubt.puzzle is :parted).map(doubt => "{doubt.lines}").join(" ")
}

// It's on line 2, and reaches from 200 to 300.
fn photo() -> Text { picture("100 200 300 100", "a.png") }

// No caption is guessed to be this large or this long.
fn list_at(top: Str) -> Text { text("100 {top} 300 20", 18, items(3)) }

test "text is reported if it lies where a caption could begin" {
  expect entries(photo() + list_at(each("144", "189", "280", "336"))) == "[2, 3]"
  expect entries(photo() + list_at(each("143.99", "189.01", "279.99", "336.01"))) == ""
  expect entries(photo() + text("251 305 300 20", 18, "a")) == ""
}

test "text is reported if it lies where the caption could continue" {
  captioned = photo() + text("100 305 300 20", 12, "a") + text("100 340 300 20", 12, "b")
  expect entries(captioned + list_at(each("340.01", "396"))) == "[2, 7]"
  expect entries(captioned + list_at(each("340", "396.01"))) == ""
  expect entries(captioned + text("251 365 300 20", 18, "c")) == ""

  // The second box would only continue the caption if the first were marked as one.
  expect entries(photo() + list_at("305") + list_at("345")) == "[2, 3]"
}

test "a marked caption could continue, unless it's above its picture" {
  far_below = marked("caption of a.png", text("100 400 300 20", 12, "a"))
  expect entries(photo() + far_below + list_at("425")) == "[2, 6]"
  far_above = marked("caption of a.png", text("100 110 300 20", 12, "a"))
  expect entries(photo() + far_above + list_at("135")) == ""
}

test "a box isn't reported if it's marked, or if it or the picture is unplaced" {
  expect entries(photo() + marked("body", list_at("305"))) == ""
  expect entries("read by rows\n" + photo() + list_at("305")) == ""
  expect entries(photo() + list_at("305"), "layout Text\nbody b 0 0 400 400 lines 1 width 9") == ""
  too_long = text("100 305 300 20", 18, "x".repeat(99))
  expect entries(photo() + too_long + text("500 200 300 20", 18, "b")) == ""
}

test "it's enough that some of the box is on another slide" {
  other = text("500 400 300 20", 18, "b")
  expect entries(photo() + text("100 305 300 20", 18, items(2)) + other, together) == ""
  expect entries(photo() + list_at("305"), together) == "[2, 3]"
}

test "entries go by the box's line, and then the picture's" {
  boxes = picture("100 330 300 100", "low.png") + list_at("435") + list_at("305") + photo()
  expect entries(boxes) == "[2, 3] [2, 7] [7, 11]"
  expect entries(photo() + list_at("435") + picture("100 330 300 100", "low.png") + list_at("305"))
    == "[3, 7] [2, 8] [7, 8]"
}
