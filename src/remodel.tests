import ./audit
import ./samples { heading, items, picture, text }
import ./themes { company_layouts, plain }

fn words(paragraphs: [Paragraph]) -> Text {
  paragraphs.map(each => each.text.trim_prefix("- ").first_bytes(5)).join(",")
}

// Shows the new slides, and then what's unplaced.
fn outcome(boxes: Str, layout_source: Str) -> Text {
  slide = samples.remodeled(boxes, layout_source)
  var shown = List<Text>()
  for each in slide.pages {
    var parts: List<Text> = [each.layout + ":"]
    if each.title is some(title) { parts.push(words(title.paragraphs)) }
    for body in each.bodies + each.footers { parts.push(words(body.paragraphs)) }
    for framed in each.pictures {
      parts.push("{framed.figure.picture.file}({words(framed.caption?.paragraphs else [])})")
    }

    shown.push(parts.join(" "))
  }

  for item in slide.unplaced {
    file = audit.picture_in(item)?.file else ""
    shown.push("unplaced {item.reason.name} {file}({words(audit.paragraphs_in(item))})")
  }

  shown.join("; ")
}

fn captioned(left: Int, name: Str, caption: Str) -> Text {
  picture("{left} 150 250 200", name) + text("{left} 355 250 20", 12, caption)
}

test "a long list continues under its title, on the layout that suits what's left" {
  boxes = heading("T") + text("40 120 400 360", 12, items(10)) + captioned(600, "a", "c")
  expect outcome(boxes, company_layouts())
    == "Text and picture: T 1,2,3,4,5,6,7,8 a(c); Title and text: T 9,10"
}

test "extra pictures continue with their captions" {
  boxes =
    heading("T") + captioned(650, "c", "z") + captioned(50, "a", "x") + captioned(350, "b", "y")
  expect outcome(boxes, company_layouts()) == "Two pictures: T a(x) b(y); Picture: T c(z)"
}

test "a picture goes to the slot that can hold its caption" {
  pair = "layout Pair\npicture l 0 0 400 400\npicture r 500 0 400 400\ncaption c 500 400 400 20 lines 1 width 3\n"
  expect outcome(captioned(50, "a", "x") + captioned(650, "b", "y"), pair)
    == "Pair: a(x); Pair: b(y)"
  expect outcome(captioned(50, "a", "long"), pair) == "Pair:; unplaced caption a(long)"
  expect outcome(captioned(50, "a", "x"), plain) == "Plain:; unplaced picture a(x)"
}

test "a caption that fits no caption slot borrows a body slot" {
  boxes = heading("T") + captioned(600, "a", "x/y/z")
  expect outcome(boxes, company_layouts()) == "Text and picture: T a(x,y,z)"
  expect outcome(boxes + text("40 120 400 360", 18, items(2)), company_layouts())
    == "Text and picture: T a(x,y,z); Title and text: T 1,2"
}

const two_frames =
  "layout Pair\npicture l 50 150 250 200\ncaption lc 50 355 250 20 lines 1 width 3\n"
    + "picture r 650 150 250 200\ncaption rc 650 355 250 20 lines 1 width 3\n"

const right_body = "body rb 650 380 250 90 lines 2 width 9\n"

test "a caption doesn't borrow the body slot beneath another picture" {
  boxes = captioned(50, "a", "long") + captioned(650, "b", "y")
  expect outcome(boxes, two_frames + right_body) == "Pair: a(long); Pair: b(y)"
}

test "only a caption that needs a body slot borrows one" {
  layout = two_frames + right_body + "body lb 50 380 250 90 lines 2 width 9\n"
  boxes = captioned(50, "a", "long") + captioned(650, "b", "y") + text("650 420 250 40", 18, "t")
  expect outcome(boxes, layout) == "Pair: t a(long) b(y)"
  expect outcome(captioned(50, "a", "x") + captioned(650, "b", "long"), layout)
    == "Pair: a(x) b(long)"
}

test "a paragraph that fits nowhere doesn't hold up the rest" {
  expect outcome(text("40 120 880 360", 18, "a/{"x".repeat(19)}/b"), plain)
    == "Plain: a,b; unplaced body (xxxxx)"
}

test "a box that fits nowhere doesn't regroup the columns around it" {
  boxes = text("40 120 280 100", 18, "a")
    + text("340 120 280 100", 18, "x".repeat(19))
    + text("640 120 280 100", 18, "e")
    + text("40 250 280 100", 18, "b")
    + text("340 250 280 100", 18, "d")
  expect outcome(boxes, plain) == "Plain: a,b; Plain: d,e; unplaced body (xxxxx)"
}

test "a title that doesn't fit is listed once" {
  expect outcome(heading("Much too long") + text("40 120 880 360", 18, items(3)), plain)
    == "Plain: 1,2; Plain: 3; unplaced title (Much )"
}

test "a footer isn't repeated, and is listed if it has no slot" {
  boxes = text("40 120 880 360", 18, items(9)) + text("40 510 400 20", 10, "Ours")
  expect outcome(boxes, company_layouts())
    == "Title and text: 1,2,3,4,5,6,7,8 Ours; Title and text: 9"
  expect outcome(text("40 510 400 20", 10, "Ours"), plain) == "Plain:; unplaced footer (Ours)"
}

test "a footer doesn't outrank a better score" {
  footed = "layout Footed\nbody b 40 120 880 360 lines 1 width 9\n"
    + "footer f 40 505 400 20 lines 1 width 9\n"
  boxes = text("40 120 880 360", 18, items(2)) + text("40 510 400 20", 10, "Ours")
  expect outcome(boxes, footed + plain) == "Plain: 1,2; unplaced footer (Ours)"
}

test "a footer that has no room doesn't hold up the next one" {
  slots = "footer l 40 505 400 20 lines 1 width 4\nfooter r 500 505 400 20 lines 1 width 4\n"
  boxes = text("40 510 150 20", 10, "a")
    + text("200 510 150 20", 10, "Too long")
    + text("500 510 400 20", 10, "c")
  expect outcome(boxes, "layout Feet\n{slots}") == "Feet: a c; unplaced footer (Too l)"
}

test "a first footer that's too long doesn't keep the others out" {
  boxes = text("40 505 600 20", 9, "x".repeat(91)) + text("700 505 200 20", 9, "Ours")
  expect outcome(text("40 120 880 360", 18, "a") + boxes, company_layouts())
    == "Title and text: a Ours; unplaced footer (xxxxx)"
}

test "slide numbers and text off the slide are listed" {
  expect outcome(text("900 510 40 20", 10, "1") + text("0 900 99 20", 18, "Draft"), plain)
    == "Plain:; unplaced slide_number (1); unplaced off_slide (Draft)"
}

expect outcome(captioned(1000, "a", "x"), company_layouts())
  .ends_with("; unplaced off_slide a(); unplaced off_slide (x)")

expect outcome("", plain + "layout Blank") == "Blank:"
