import ./drawn { Many, Part, Place, Room, layouts_of, lines_needed }
import ./layouts
import ./remodel { captioned, outcome }
import ./samples { heading, items, picture, remodeled, text }
import ./themes { company_layouts }

test "a caption that fits no caption slot borrows a body slot" {
  boxes = heading("T") + captioned(600, "a", "x/y/z")
  expect outcome(boxes, company_layouts()) == "Text and picture: T a(x,y,z)"
  expect outcome(boxes + text("40 120 400 360", 18, items(2)), company_layouts())
    == "Text and picture: T a(x,y,z); Title and text: T 1,2"
}

const two_frames =
  "layout Pair\npicture l 50 150 250 200\ncaption lc 50 355 250 20 lines 1 width 3\n"
    + "picture r 650 150 250 200\ncaption rc 650 355 250 20 lines 1 width 3\n"

const right_body = "body rb 650 380 250 90 lines 2 width 9\n"

test "a caption doesn't borrow the body slot beneath another picture" {
  boxes = captioned(50, "a", "long") + captioned(650, "b", "y")
  expect outcome(boxes, two_frames + right_body) == "Pair: a(long); Pair: b(y)"
}

test "only a caption that needs a body slot borrows one" {
  layout = two_frames + right_body + "body lb 50 380 250 90 lines 2 width 9\n"
  boxes = captioned(50, "a", "long") + captioned(650, "b", "y") + text("650 420 250 40", 18, "t")
  expect outcome(boxes, layout) == "Pair: t a(long) b(y)"
  expect outcome(captioned(50, "a", "x") + captioned(650, "b", "long"), layout)
    == "Pair: a(x) b(long)"
}

type Frames = List<(Place, Room?)> where 1 <= it.size <= 4
type Rooms = List<Room> where 1 <= it.size <= 4
type Lengths = List<Many> where 1 <= it.size <= 4

test "a caption only borrows a body slot that it needs, and that's by its own picture" (
  lengths: Lengths,
  frames: Frames,
  bodies: Rooms,
) {
  var source = ""
  for at, length in lengths {
    source.add(picture("{at * 230} 150 200 100", "{at}.png"))
    source.add(text("{at * 230} 255 200 20", 12, "word ".repeat(length)))
  }

  parts =
    frames.map(((place, room)) => Part.frame(place, room)) + bodies.map(room => Part.body(room))
  theme = layouts_of(parts)
  slots = layouts.parse(theme).layouts[0].pictures
  for framed in remodeled(source, theme).pages.flat_map(page => page.pictures) {
    caption = framed.caption else continue
    own = slots.first_where(slot => slot.name == framed.slot) else panic("it has no slot")
    if own.caption == caption.slot { continue }
    for other in slots {
      expect other.caption is not some(slot) or lines_needed(caption.paragraphs, slot) > slot.lines
      expect caption.slot.rect.gap_to(own.rect) <= caption.slot.rect.gap_to(other.rect)
    }
  }
}
