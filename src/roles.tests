import ./audit
import ./repeats { words_of }
import ./samples { heading, marked, picture, text }

// Describes the roles on the first slide.
fn roles_of(boxes: Str) -> Text {
  roles = samples.inferred(boxes)
  var found = List<Text>()
  if roles.title is some(box) { found.push("title {words_of(box)}") }
  for box in roles.bodies { found.push("body {box.paragraphs[0].text}") }
  for figure in roles.figures {
    found.push(
      figure.picture.file + audit.caption_of(figure).map(each => " with {each.text}").join("")
    )
  }

  for box in roles.footers { found.push("footer {words_of(box)}") }
  for box in roles.slide_numbers { found.push("number {words_of(box)}") }
  for box in roles.off_slide { found.push("off {words_of(box)}") }
  for each in roles.off_slide_pictures { found.push("off {each.file}") }
  for item in roles.discarded { found.push("discard {item.what}") }
  found.join(", ")
}

test "the title is the large type at the top, wherever it is in the file" {
  body = text("40 120 880 300", 18, "- a/- b")
  expect roles_of(body + heading("Plan")) == "title Plan, body - a"
  expect roles_of(body + text("40 30 880 60", 20, "1. Plan")) == "title 1. Plan, body - a"
  expect roles_of(body + text("40 30 880 60", 18, "Plan")) == "body - a, body Plan"
}

test "a huge number doesn't take the title's place" {
  expect roles_of(text("300 200 300 150", 96, "42%") + heading("Growth"))
    == "title Growth, body 42%"
}

test "a cover's title is in the middle" {
  cover = text("40 20 200 20", 12, "Sales")
    + text("80 200 800 80", 48, "Review")
    + text("80 300 800 40", 20, "May")
  expect roles_of(cover) == "title Review, body Sales, body May"
}

test "neither a list nor a column's heading is a title" {
  expect roles_of(text("40 30 880 400", 28, "- a/- b")) == "body - a"
  expect roles_of(text("40 30 400 40", 28, "Pros") + text("500 30 400 40", 28, "Cons"))
    == "body Pros, body Cons"
}

test "small print at the bottom is a footer, or the slide's number" {
  expect roles_of(text("40 510 400 20", 10, "2027") + text("900 510 40 20", 10, "1"))
    == "footer 2027, number 1"
  expect roles_of(text("40 490 400 40", 18, "Call us")) == "body Call us"
}

test "what the audience never saw stays off the slide" {
  expect roles_of(text("1000 30 400 60", 40, "Draft")) == "off Draft"
  expect roles_of(picture("0 600 99 99", "o.png")) == "off o.png"
}

test "a box that only touches the slide from outside is off it" {
  place = each("-400 30 400 60", "40 -60 400 60", "960 30 400 60", "40 540 400 60")
  expect roles_of(text(place, 40, "Draft") + heading("Plan")) == "title Plan, off Draft"
}

test "shapes and empty boxes are discarded" {
  boxes = "shape 0 0 9 9 star\nshape 0 0 9 9\n" + heading(" ") + picture("40 120 400 300", "a.png")
  expect roles_of(boxes) == "a.png, discard shape (star), discard shape, discard empty text box"
}

test "a caption is small type under, over or at the foot of its picture" {
  place = each("100 405 300 20", "100 175 300 20", "100 380 300 20")
  expect roles_of(picture("100 200 300 200", "a.png") + text(place, 12, "Oslo"))
    == "a.png with Oslo"
}

test "text that's far off, large or a list isn't a caption" {
  photo = picture("100 120 300 200", "a.png")
  expect roles_of(photo + text("100 360 300 20", 12, "x")) == "body x, a.png"
  expect roles_of(photo + text("420 325 300 20", 12, "x")) == "body x, a.png"
  expect roles_of(photo + text("100 325 300 20", 18, "x")) == "body x, a.png"
  expect roles_of(photo + text("100 325 300 40", 12, "- x/- y")) == "body - x, a.png"
}

test "a label between two pictures goes to the nearer, or else the upper" {
  photos = picture("100 300 300 100", "low.png") + picture("100 160 300 100", "high.png")
  expect roles_of(photos + text("100 275 300 20", 12, "x")) == "low.png with x, high.png"
  expect roles_of(photos + text("100 270 300 20", 12, "x")) == "low.png, high.png with x"
}

test "a picture has one caption, and a footer that repeats isn't it" {
  photo = picture("100 280 300 200", "a.png")
  labels = text("100 250 300 20", 12, "far") + text("100 482 300 20", 12, "near")
  expect roles_of(photo + labels) == "body far, a.png with near"
  footer = text("100 485 300 20", 10, "Secret")
  expect roles_of(photo + footer + "slide\n" + footer) == "a.png, footer Secret"
}

// The label between them is nearer to the lower photo.
fn stacked_photos() -> Text {
  picture("100 140 300 100", "a.png")
    + text("100 250 300 20", 12, "a")
    + picture("100 272 300 100", "b.png")
    + text("100 382 300 20", 12, "b")
}

test "a picture that the winning side leaves out takes a label on the other side" {
  beside = text("500 250 300 20", 12, "c") + picture("500 272 300 100", "c.png")
  third = picture("500 120 300 60", "d.png") + text("500 182 300 20", 12, "d")
  expect roles_of(stacked_photos() + beside + third)
    == "a.png with a, b.png with b, c.png with c, d.png with d"
}

test "if neither side has more captions, the nearest pairs are made" {
  expect roles_of(text("100 118 300 20", 12, "x") + stacked_photos())
    == "body b, a.png with x, b.png with a"
}

// The name's box ends at 345.
fn named_photo() -> Text {
  picture("100 120 300 200", "a.png") + text("100 325 300 20", 12, "a")
}

test "a caption takes in a box that starts lower, within two of that box's lines" {
  expect roles_of(named_photo() + text("100 {each(326, 365)} 300 20", 10, "b"))
    == "a.png with a with b"
  expect roles_of(named_photo() + text("100 {each("325", "365.01")} 300 20", 10, "b"))
    == "body b, a.png with a"
}

test "each box is measured against the last one, and lines up with the picture" {
  second = named_photo() + text("100 350 100 20", 10, "b")
  expect roles_of(second + text("300 390 200 20", 10, "c")) == "a.png with a with b with c"
  expect roles_of(second + text("100 375 300 20", 11, "c")) == "body c, a.png with a with b"
  expect roles_of(second + text(each("301 375 200 20", "0 375 697 20"), 10, "c"))
    == "body c, a.png with a with b"
}

test "the whole caption has to be a label" {
  below = "100 350 300 20"
  expect roles_of(named_photo() + text(below, 12, "b/c")) == "a.png with a with b with c"
  expect roles_of(named_photo() + text(below, 12, "b/c/d")) == "body b, a.png with a"
  expect roles_of(named_photo() + text(below, 12, "b".repeat(199))).starts_with("a.png")
  expect roles_of(named_photo() + text(below, 12, "b".repeat(200))).starts_with("body b")
  expect roles_of(named_photo() + text(below, 12, "- b") + text("100 372 300 20", 12, "- c"))
    == "body - c, a.png with a with - b"
}

test "a caption over its picture's foot grows, but not one above it" {
  photo = picture("100 200 300 200", "a.png")
  expect roles_of(photo + text("100 398 300 20", 12, "a") + text("100 420 300 20", 12, "b"))
    == "a.png with a with b"
  expect roles_of(photo + text("100 180 300 20", 12, "a") + text("100 202 300 20", 12, "b"))
    == "body b, a.png with a"
}

test "a caption in two boxes over its picture's foot is whole, whichever is first in the file" {
  photo = picture("100 100 400 300", "a.png")
  name = text("100 350 400 22", 14, "Name")
  job = text("100 375 400 20", 12, "Job")
  expect roles_of(photo + each(name + job, job + name)) == "a.png with Name with Job"
}

test "a caption doesn't take a footer or another caption" {
  low = picture("100 240 300 200", "a.png") + text("100 445 300 20", 12, "a")
  expect roles_of(low + text("100 475 300 20", 10, "b")) == "a.png with a, footer b"
  next = text("100 350 300 20", 12, "b") + picture("100 372 300 90", "b.png")
  expect roles_of(named_photo() + next) == "a.png with a, b.png with b"
}

test "a caption takes the highest box that qualifies, and then the leftmost" {
  right = text("260 350 140 20", 12, "right")
  expect roles_of(named_photo() + right + text("100 350 140 20", 12, "left"))
    == "body right, a.png with a with left"
  expect roles_of(named_photo() + text("100 351 140 20", 12, "left") + right)
    == "a.png with a with right with left"
  expect roles_of(named_photo() + text("100 346 140 20", 13, "large") + right)
    == "body large, a.png with a with right"
}

test "a box that two captions could take goes to the picture that's looked at first" {
  right = picture("410 110 300 210", "b.png") + text("410 321 300 28", 12, "b")
  expect roles_of(right + named_photo() + text("200 350 410 20", 12, "x"))
    == "b.png with b, a.png with a with x"
}

test "a picture is a background or a logo only if it repeats" {
  both = picture("0 0 960 540", "sky.png") + picture("850 10 100 40", "us.png")
  expect roles_of(both) == "sky.png, us.png"
  expect roles_of(both + "slide\n" + both) == "discard background (sky.png), discard logo (us.png)"
  expect roles_of(picture("0 0 960 540", "sky.png") + "slide\n" + both) == "sky.png"
}

test "a picture off the slide doesn't make a photo a background" {
  photo = picture("0 0 960 540", "sky.png")
  expect roles_of(photo + picture("1000 0 200 200", "spare.png") + "slide\n" + photo)
    == "sky.png, off spare.png"
}

test "rules and icons are decoration, but an icon with a caption is kept" {
  icon = picture("100 200 40 40", "i.png")
  expect roles_of(icon + picture("0 100 960 3", "r.png"))
    == "discard icon (i.png), discard rule (r.png)"
  expect roles_of(icon + text("70 245 100 20", 12, "Fast")) == "i.png with Fast"
}

test "a marked title makes body text of the one that was guessed" {
  small = marked("title", text("40 300 400 40", 9, "- a/- b/- c/- d"))
  expect roles_of(heading("Plan") + small) == "title - a\n- b\n- c\n- d, body Plan"
  expect roles_of(marked("footer", heading("Plan")) + small).ends_with("- d, footer Plan")
  expect roles_of(marked("title", heading("Plan"))) == "title Plan"
}

test "no other box is guessed to have the role that a marked one gave up" {
  expect roles_of(marked("body", heading("Plan")) + text("40 95 880 30", 28, "May"))
    == "body Plan, body May"
  above = text("100 95 300 20", 12, "far")
  photo = picture("100 130 300 200", "a.png")
  expect roles_of(above + photo + marked("body", text("100 332 300 20", 12, "near")))
    == "body far, body near, a.png"
}

test "a mark is obeyed off the slide, and on the slide's number" {
  expect roles_of(marked("body", text("1000 30 400 60", 40, "Draft"))) == "body Draft"
  expect roles_of(marked("footer", text("900 510 40 20", 10, "1"))) == "footer 1"
}

test "the rest of a caption stays, and so does an icon that was kept for its caption" {
  name = marked("body", text("100 325 300 20", 12, "a"))
  expect roles_of(picture("100 120 300 200", "a.png") + name + text("100 350 300 20", 12, "b"))
    == "body a, a.png with b"
  expect roles_of(
    picture("100 280 40 40", "i.png") + marked("body", text("70 325 100 20", 12, "a"))
  ) == "body a, i.png"
}

test "a mark leaves the footers in their order" {
  ours = text("500 510 400 20", 10, "Ours")
  footers = text("40 510 400 20", 10, "Source") + ours + "slide\n" + ours
  expect roles_of(marked("title", heading("T")) + footers) == roles_of(heading("T") + footers)
}

test "a picture is kept by its own mark or its caption's, whatever was guessed" {
  photo = picture(each("100 200 40 40", "0 100 960 3", "0 600 99 99"), "a.png")
  expect roles_of(marked("picture", photo)) == "a.png"
  expect roles_of(marked("caption of a.png", heading("x")) + photo) == "a.png with x"
  expect roles_of(marked("decoration", photo)) == "discard marked (a.png)"
}

test "each box of a discarded picture's caption becomes body text, unless it's marked" {
  photo = marked("decoration", picture("100 270 300 200", "a.png"))
  expect roles_of(photo + text("100 475 300 20", 12, "a")) == "body a, discard marked (a.png)"
  expect roles_of(
    marked("decoration", named_photo()) + marked("footer", text("100 350 300 20", 12, "b"))
  ) == "body a, footer b, discard marked (a.png)"
}

test "a caption's boxes go from the top, and then the left" {
  boxes = [("700 400", "d"), ("500 325", "c"), ("0 325", "b"), ("600 150", "top")].map(
    ((corner, name)) => marked("caption of a.png", text("{corner} 90 20", 18, name))
  )
  expect roles_of(boxes.list().join("") + named_photo())
    == "a.png with top with b with a with c with d"
}

test "a caption goes to the nearest picture of that name, and then the first" {
  photos = picture("600 200 99 99", "a.png")
    + picture("400 200 99 99", "b.png")
    + picture("200 200 99 99", "a.png")
  expect roles_of(photos + marked("caption of a.png", text("399 200 99 99", 18, "x")))
    == "a.png, b.png, a.png with x"
  expect roles_of(photos + marked("caption of a.png", text("400 200 99 99", 18, "x")))
    == "a.png with x, b.png, a.png"
}

fn close_lines(boxes: Str) -> List<List<Int>> {
  samples.inferred(boxes).close_captions.map(doubt => doubt.lines)
}

test "close captions are judged after the marks" {
  photo = picture("100 120 300 200", "a.png")
  name = text("100 330 100 20", 12, "a")
  icon = picture("100 360 40 40", "i.png")
  expect close_lines(photo + name + icon) == [[2, 3, 5]]
  expect close_lines(photo + marked("caption of a.png", name) + icon).is_empty()
  expect close_lines(photo + name + marked("decoration", icon)).is_empty()

  rule = picture("100 352 300 3", "r.png")
  expect close_lines(photo + name + rule).is_empty()
  expect close_lines(photo + name + marked("picture", rule)) == [[2, 3, 5]]

  // The second box becomes the first, and that one is nearer to the lower photo.
  rest = text("100 355 300 20", 12, "b")
    + picture("100 380 300 60", "c.png")
    + text("100 442 300 20", 12, "c")
  expect close_lines(photo + name + rest).is_empty()
  expect close_lines(photo + marked("body", name) + rest) == [[2, 6, 8]]
}

// Boxes are drawn on a coarse grid, so that they often touch, line up and tie.
type Step = Int where 0 <= it <= 2
data Spot { column: Step, row: Step }

// How far below the top of a photo in the same spot a box of text starts.
table Level | drop: Int {
  above     | -25
  foot      | 102
  edge      | 115
  below     | 130
  lower     | 155
}

type Drawn = backdrop | photo(Spot) | words(Spot, Level, size: Step, width: Step)
type Drawing = List<Drawn> where it.size <= 10

fn Drawn.source(self, name: Str, shift: Int = 0) -> Text {
  match self {
    :backdrop => picture("{shift} 0 960 540", name)
    :photo(spot) => picture("{shift + spot.column * 220} {25 + spot.row * 155} 200 125", name)
    :words(spot, level, size, width) => {
      corner = "{shift + spot.column * 220} {25 + spot.row * 155 + level.drop}"
      text("{corner} {200 + width * 110} 20", [12, 14, 32][size], name)
    }
  }
}

fn sources_of(drawing: [Drawn]) -> List<Text> {
  List.filled_by(drawing.size, at => drawing[at].source("box{at}"))
}

fn sorted_roles(boxes: Str) -> List<Text> {
  roles_of(boxes)
    .split_text(", ")
    .filter(role => not role.is_empty())
    .map(role => copy role)
    .sorted()
}

test "what lies off the slide changes no role on it" (
  drawing: Drawing,
  spare: Drawn,
  repeats: Bool,
) {
  boxes = sources_of(drawing).join("")
  rest = if repeats { "slide\n{boxes}" } else { "" }
  expected = sorted_roles(boxes + rest) + ["off spare"]
  expect sorted_roles(boxes + spare.source("spare", shift: 1000) + rest) == expected.sorted()
}

// Returns the kind of box and its top left corner.
fn corner_of(source: Str) -> Text { source.words().list()[..3].join(" ") }

test "roles don't depend on the order of the boxes in the file" (drawing: Drawing) {
  // Only the file can put two boxes in order if they start at the very same point.
  var corners = Set<Text>(), boxes = List<Text>()
  for source in sources_of(drawing) {
    if not corners.has(corner_of(source)) { boxes.push(source) }
    corners.add(corner_of(source))
  }

  expect sorted_roles(boxes.join("")) == sorted_roles(boxes.reversed().join(""))
}
