import ./samples { text }

const one_slot = "body all 40 120 880 360 lines 4 width 20\n"

const two_slots =
  "body right 500 120 420 360 lines 2 width 20\nbody left 40 120 420 360 lines 2 width 20\n"

// Shows each slide's slots, until all of the text is placed.
fn slides_of(boxes: Str, slots: Str) -> Text {
  source = samples.deck_of(boxes)
  theme = layouts.parse("layout A\n{slots}")
  var streams = streams_of(source.slides[0].texts), slides = List<Text>()
  while not streams.is_empty() {
    poured = into_slots(streams, theme.layouts[0].bodies, Canvases {
      source: source.canvas,
      target: theme.canvas,
    })

    expect not poured.fills.is_empty()
    slides.push(
      poured.fills
        .map(each => "{each.slot.name}={each.paragraphs.map(p => p.text.trim()).join("")}")
        .join(" ")
    )
    streams = advance(streams, poured.taken)
  }

  slides.join("; ")
}

fn left(words: Str) -> Text { text("40 170 400 300", 18, words) }
fn right(words: Str) -> Text { text("500 170 400 300", 18, words) }

test "each column continues in its own slot" {
  expect slides_of(right("v/w/x/y/z") + left("a/b/c"), two_slots)
    == "left=ab right=vw; left=c right=xy; right=z"
}

test "columns that share a slot follow one another" {
  expect slides_of(right("x/y/z") + left("a/b/c"), one_slot) == "all=abcx; all=yz"
}

test "a heading isn't moved to another column to fill a slot" {
  expect slides_of(text("40 120 400 40", 24, "H") + left("a"), two_slots) == "left=Ha"
}

test "a box doesn't overtake the one above it" {
  stacked = "body top 40 120 400 40 lines 1 width 20\nbody low 40 170 400 300 lines 4 width 20\n"
  expect slides_of(text("40 120 400 40", 18, "a/b") + left("c"), stacked) == "top=a; top=b low=c"
}

test "a slide doesn't break before a sub-item or after a heading" {
  expect slides_of(left("a/b/c/  d/  e"), one_slot) == "all=ab; all=cde"
  expect slides_of(left("a/b/c/d:/e"), one_slot) == "all=abc; all=d:e"
  above = text("40 20 400 90", 18, "a/b/c") + text("40 120 400 40", 24, "H")
  expect slides_of(above + left("x"), one_slot) == "all=abc; all=Hx"
}

test "nor after a heading that follows larger type in another column" {
  boxes = text("40 120 400 300", 60, "9") + text("500 120 400 40", 24, "H") + right("x")
  expect slides_of(boxes, "body all 40 120 880 360 lines 2 width 20\n") == "all=9; all=Hx"
}

test "nor after a heading that spans two columns" {
  above = text("40 20 860 90", 18, "a/b/c") + text("40 120 860 40", 24, "H")
  expect slides_of(above + left("x") + right("y"), one_slot) == "all=abc; all=Hxy"
}

test "but it does if it would be left mostly empty" {
  expect slides_of(left("a/b/  c/  d/  e/  f"), one_slot) == "all=abcd; all=ef"
}

test "a paragraph goes to a farther slot if the near one can't hold it" {
  slots = "body left 40 120 420 360 lines 1 width 2\nbody right 500 120 420 360 lines 1 width 9\n"
  expect slides_of(left("abcde"), slots) == "right=abcde"
}

fn middle(words: Str) -> Text { text("330 170 160 300", 18, words) }
fn narrow_left(words: Str) -> Text { text("40 170 280 300", 18, words) }

test "a column that has no room in its slot takes the next, ahead of later columns" {
  expect slides_of(narrow_left("a/b") + middle("m") + right("x"), two_slots) == "left=ab right=mx"
  expect slides_of(narrow_left("a/b/c") + middle("m/n") + right("x"), two_slots)
    == "left=ab right=mn; left=c right=x"
}

test "a slot beneath two columns stays empty until both have ended" {
  slots = two_slots + "body foot 40 490 880 40 lines 1 width 20\n"
  closing = text("40 490 880 40", 18, "z")
  expect slides_of(left("a/b/c") + right("x") + closing, slots) == "left=ab right=x; left=c foot=z"
}

// A slot for a heading above each of two columns.
fn headed_slots(heading_lines: Int) -> Text {
  [("left", 40), ("right", 500)]
    .map(((name, edge)) => {
      "body {name}-top {edge} 120 420 40 lines {heading_lines} width 20\n"
        + "body {name} {edge} 170 420 300 lines 4 width 20\n"
    })
    .join("")
}

test "a heading's text goes beneath it if more fits there, and other columns follow" {
  first = text("40 120 280 20", 24, "H") + text("40 140 280 40", 18, "a/b")
  others = middle("m") + right("x")
  expect slides_of(first + others, headed_slots(each(1, 2))) == "left-top=H left=abm right=x"
  expect slides_of(first + others, headed_slots(3)) == "left-top=Hab left=m right=x"
}

test "so does its second box" {
  boxes = text("40 120 400 20", 24, "H") + text("40 140 400 20", 18, "a")
  note = "body top 40 120 420 40 lines 2 width 20\nbody note 40 470 420 40 lines 1 width 20\n"
  expect slides_of(boxes + text("40 160 400 20", 18, "b"), note) == "top=Ha note=b"
}

test "a heading's text isn't split over its slot and the one beneath" {
  top = "body top 40 120 420 40 lines 3 width 20\n"
  boxes = text("40 120 400 20", 24, "H") + text("40 140 400 20", 18, "a/b/c")

  // The text begins in the lower slot if that's near, and otherwise in the heading's.
  expect slides_of(boxes, top + "body low 40 170 420 300 lines 1 width 20\n")
    == "top=H low=a; top=bc"
  expect slides_of(boxes, top + "body low 40 470 420 40 lines 1 width 20\n") == "top=Hab; top=c"
}

test "a column takes the slot beneath it from a later column, if it needs the room" {
  boxes = text("40 120 280 40", 18, "a/b") + middle("m") + right("x")
  expect slides_of(boxes, headed_slots(1)) == "left=abm right=x"
}

test "long columns stay side by side above a larger slot" {
  headings = text("40 120 400 40", 24, "H") + text("500 120 400 40", 24, "J")
  slots = two_slots + "body foot 40 490 880 40 lines 3 width 20\n"
  expect slides_of(headings + left("a/b/c") + right("x/y/z"), slots)
    == "left=Ha right=Jx; left=bc right=yz"
}

test "a heading waits with its text, if the slot beneath is also beneath an unfinished column" {
  slots = "body left 40 120 420 300 lines 2 width 20\nbody right 500 120 420 300 lines 1 width 20\n"
    + "body foot 40 430 880 40 lines 1 width 20\n"
  boxes = left("a/b/c") + text("500 120 400 40", 24, "J") + right("x")
  expect slides_of(boxes, slots) == "left=ab; left=c right=J foot=x"
}

test "a subheading that waits with its text isn't drawn back under its own heading" {
  slots = "body left 40 120 420 300 lines 2 width 20\nbody foot 40 430 880 40 lines 1 width 20\n"
    + "body top 500 120 420 40 lines 1 width 20\nbody right 500 170 420 250 lines 2 width 20\n"
  boxes = text("40 120 400 350", 18, "a/b/c")
    + text("500 120 400 40", 24, "H")
    + text("500 170 400 40", 18, "t")
    + text("500 220 400 40", 20, "J")
    + text("500 430 400 40", 18, "x")
  expect slides_of(boxes, slots) == "left=ab top=H right=t; left=c right=J foot=x"
}
