import ./audit
import ./samples { heading, items, picture, text }
import ./themes { company_layouts, plain }

fn words(paragraphs: [Paragraph]) -> Text {
  paragraphs.map(each => each.text.trim_prefix("- ").first_bytes(5)).join(",")
}

// Shows the new slides, and then what's unplaced.
pub fn outcome(boxes: Str, layout_source: Str) -> Text {
  slide = samples.remodeled(boxes, layout_source)
  var shown = List<Text>()
  for each in slide.pages {
    var parts: List<Text> = [each.layout + ":"]
    if each.title is some(title) { parts.push(words(title.paragraphs)) }
    for body in each.bodies + each.footers { parts.push(words(body.paragraphs)) }
    for framed in each.pictures {
      parts.push("{framed.figure.picture.file}({words(framed.caption?.paragraphs else [])})")
    }

    shown.push(parts.join(" "))
  }

  for item in slide.unplaced {
    file = audit.picture_in(item)?.file else ""
    shown.push("unplaced {item.reason.name} {file}({words(audit.paragraphs_in(item))})")
  }

  shown.join("; ")
}

pub fn captioned(left: Int, name: Str, caption: Str) -> Text {
  picture("{left} 150 250 200", name) + text("{left} 355 250 20", 12, caption)
}

test "a long list continues under its title, on the layout that suits what's left" {
  boxes = heading("T") + text("40 120 400 360", 12, items(10)) + captioned(600, "a", "c")
  expect outcome(boxes, company_layouts())
    == "Text and picture: T 1,2,3,4,5,6,7,8 a(c); Title and text: T 9,10"
}

test "extra pictures continue with their captions" {
  boxes =
    heading("T") + captioned(650, "c", "z") + captioned(50, "a", "x") + captioned(350, "b", "y")
  expect outcome(boxes, company_layouts()) == "Two pictures: T a(x) b(y); Picture: T c(z)"
}

test "a picture goes to the slot that can hold its caption" {
  pair = "layout Pair\npicture l 0 0 400 400\npicture r 500 0 400 400\ncaption c 500 400 400 20 lines 1 width 3\n"
  expect outcome(captioned(50, "a", "x") + captioned(650, "b", "y"), pair)
    == "Pair: a(x); Pair: b(y)"
  expect outcome(captioned(50, "a", "long"), pair) == "Pair:; unplaced caption a(long)"
  expect outcome(captioned(50, "a", "x"), plain) == "Plain:; unplaced picture a(x)"
}

test "a paragraph that fits nowhere doesn't hold up the rest" {
  expect outcome(text("40 120 880 360", 18, "a/{"x".repeat(19)}/b"), plain)
    == "Plain: a,b; unplaced body (xxxxx)"
}

test "a box that fits nowhere doesn't regroup the columns around it" {
  boxes = text("40 120 280 100", 18, "a")
    + text("340 120 280 100", 18, "x".repeat(19))
    + text("640 120 280 100", 18, "e")
    + text("40 250 280 100", 18, "b")
    + text("340 250 280 100", 18, "d")
  expect outcome(boxes, plain) == "Plain: a,b; Plain: d,e; unplaced body (xxxxx)"
}

test "a title that doesn't fit is listed once" {
  expect outcome(heading("Much too long") + text("40 120 880 360", 18, items(3)), plain)
    == "Plain: 1,2; Plain: 3; unplaced title (Much )"
}

test "slide numbers and text off the slide are listed" {
  expect outcome(text("900 510 40 20", 10, "1") + text("0 900 99 20", 18, "Draft"), plain)
    == "Plain:; unplaced slide_number (1); unplaced off_slide (Draft)"
}

expect outcome(captioned(1000, "a", "x"), company_layouts())
  .ends_with("; unplaced off_slide a(); unplaced off_slide (x)")

expect outcome("", plain + "layout Blank") == "Blank:"
