// Checks where footers are placed, and when they're left unplaced.
import ./audit
import ./drawn { Cell, Many, Part, Room, Style, layouts_of, lines_needed }
import ./layouts
import ./remodel { outcome }
import ./samples { items, remodeled, text }
import ./themes { company_layouts, plain }

test "a footer isn't repeated, and is listed if it has no slot" {
  boxes = text("40 120 880 360", 18, items(9)) + text("40 510 400 20", 10, "Ours")
  expect outcome(boxes, company_layouts())
    == "Title and text: 1,2,3,4,5,6,7,8 Ours; Title and text: 9"
  expect outcome(text("40 510 400 20", 10, "Ours"), plain) == "Plain:; unplaced footer (Ours)"
}

test "a footer doesn't outrank a better score" {
  footed = "layout Footed\nbody b 40 120 880 360 lines 1 width 9\n"
    + "footer f 40 505 400 20 lines 1 width 9\n"
  boxes = text("40 120 880 360", 18, items(2)) + text("40 510 400 20", 10, "Ours")
  expect outcome(boxes, footed + plain) == "Plain: 1,2; unplaced footer (Ours)"
}

test "a footer that has no room doesn't hold up the next one" {
  slots = "footer l 40 505 400 20 lines 1 width 4\nfooter r 500 505 400 20 lines 1 width 4\n"
  boxes = text("40 510 150 20", 10, "a")
    + text("200 510 150 20", 10, "Too long")
    + text("500 510 400 20", 10, "c")
  expect outcome(boxes, "layout Feet\n{slots}") == "Feet: a c; unplaced footer (Too l)"
}

test "a first footer that's too long doesn't keep the others out" {
  boxes = text("40 505 600 20", 9, "x".repeat(91)) + text("700 505 200 20", 9, "Ours")
  expect outcome(text("40 120 880 360", 18, "a") + boxes, company_layouts())
    == "Title and text: a Ours; unplaced footer (xxxxx)"
}

data Footer { column: Cell, is_lower: Bool, length: Many, style: Style }

test "a footer is only unplaced if no footer slot has room left" (
  footers: List<Footer>,
  rooms: List<Room>,
) {
  var source = ""
  for footer in footers {
    place = "{footer.column * 150} {if footer.is_lower { 520 } else { 500 }} 140 15"
    source.add(text(place, 9, footer.style.around("x" + " word".repeat(footer.length))))
  }

  theme = layouts_of(rooms.map(room => Part.small_print(room)))
  slide = remodeled(source, theme)
  for slot in layouts.parse(theme).layouts[0].footers {
    used = slide.pages[0].footers.first_where(filled => filled.slot == slot)?.used else 0
    for item in slide.unplaced {
      expect used + lines_needed(audit.paragraphs_in(item), slot) > slot.lines
    }
  }
}
