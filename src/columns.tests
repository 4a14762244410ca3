// Draws slides of columns, and checks where their text lands. A paragraph's column is known from
// how it was drawn, and not from what the program made of it.
import ./deck
import ./fill { Fill }
import ./geometry { Rect }
import ./layouts { Layout }
import ./remodel
import ./samples { heading, text }
import ./syntax

type Few = Int where 1 <= it <= 3
type Several = Int where 1 <= it <= 9
type Cell = Int where 0 <= it <= 3

table Length  | words: Size {
  bare        | 0
  short       | 2
  medium      | 4
  long        | 6
  unplaceable | 200
}

data Box { paragraphs: Several, length: Length }
data Column { has_heading: Bool, is_tall: Bool, upper: Box, lower: Box? }

// The opening and the closing span the slide, above and below the columns.
data Drawing { opening: Box?, columns: [Column; 5], extra_columns: Cell, closing: Box? }

data Slot { column: Cell, row: Cell, columns: Few, lines: Several, is_narrow: Bool }
type Slots = List<Slot> where 1 <= it.size <= 6
type Choice = company | comparison | drawn(Slots)

// Each paragraph begins with its column and its part, such as "2 upper".
fn box_source(place: Str, name: Str, box: Box) -> Text {
  text(place, 16, List.filled(box.paragraphs, name + " word".repeat(box.length.words)).join("/"))
}

fn Drawing.source(self) -> Text {
  var source = "slide\n" + heading("Title")
  if @opening is some(box) { source.add(box_source("40 95 880 20", "0 opening", box)) }
  count = 2 + @extra_columns
  width = 900 / count - 20
  for at, column in @columns[..count] {
    left = 40 + at * (width + 20)
    height = if column.is_tall { 200 } else { 40 }
    if column.has_heading {
      source.add(text("{left} 120 {width} 40", 22, "{at + 1} heading"))
    }

    top = if column.has_heading { 170 } else { 120 }
    source.add(box_source("{left} {top} {width} {height}", "{at + 1} upper", column.upper))
    if column.lower is some(box) {
      source.add(box_source("{left} 380 {width} 40", "{at + 1} lower", box))
    }
  }

  if @closing is some(box) { source.add(box_source("40 430 880 40", "6 closing", box)) }
  source
}

// A drawn layout's last slot holds any paragraph that's meant to fit.
fn Choice.source(self) -> Text {
  company = samples.company_layouts()
  match self {
    :company => company
    :comparison => {
      (_, some(rest)) = company.cut_text("layout Comparison") else panic("it's an example")
      "layout Comparison" + rest.cut_text("\n\n").0
    }
    :drawn(slots) => {
      var source = "layout Drawn\n"
      for at, slot in slots {
        place = "{40 + slot.column * 220} {120 + slot.row * 90} {slot.columns * 220 - 20} 80"
        width = if slot.is_narrow and at < slots.size - 1 { 15 } else { 40 }
        source.add("body {at} {place} lines {slot.lines} width {width}\n")
      }

      source
    }
  }
}

// A paragraph, with the slide and the slot that it landed in.
data Landing { column: Int, part: Text, paragraph: syntax.Paragraph, slide: Int, filled: Fill }

// The landings are in the order that they're written, and there's a layout for each slide.
data Outcome { landings: List<Landing> = [], layouts: List<Layout> = [] }

fn outcome_of(drawing: Drawing, choice: Choice) -> Outcome {
  theme = layouts.parse(choice.source())
  remodeled = remodel.whole_deck(deck.parse(drawing.source()), theme)[0]
  var outcome = Outcome {}
  for slide, page in remodeled.pages {
    outcome.layouts.extend(theme.layouts.filter(layout => layout.name == page.layout))
    for filled in page.bodies {
      for paragraph in filled.paragraphs {
        [number, part, ..] = paragraph.text.words().list() else panic("it has no name")
        column = number.to_int() else panic("it has no column")
        outcome.landings.push(Landing { column, part, paragraph, slide, filled })
      }
    }
  }

  expect remodeled.unplaced.all(
    item => item.reason is :title or item.paragraphs[0].text.size > 1000
  )
  outcome
}

fn lies_beneath(lower: Rect, upper: Rect) -> Bool {
  lower.top > upper.top and lower.left < upper.right() and upper.left < lower.right()
}

test "a column's text never cuts into another's" (drawing: Drawing, choice: Choice) {
  landings = outcome_of(drawing, choice).landings
  for earlier in landings {
    end = landings.find_last_where(each => each.column == earlier.column) else panic("it's there")
    for later in landings[..end] {
      if later.slide != earlier.slide or later.column == earlier.column { continue }
      expect later.filled.slot != earlier.filled.slot or later.column < earlier.column
      expect not lies_beneath(later.filled.slot.rect, earlier.filled.slot.rect)
    }
  }
}

test "columns start in the order that they're read" (drawing: Drawing, choice: Choice) {
  var started = List<Int>()
  for landing in outcome_of(drawing, choice).landings { started.push_unique(landing.column) }
  expect started.is_sorted()
}

test "a heading's text isn't held over from the slot beneath" (drawing: Drawing, choice: Choice) {
  outcome = outcome_of(drawing, choice)
  for above in outcome.landings.filter(each => each.part == "heading") {
    first = outcome.landings.first_where(
      each => each.column == above.column and each.part != "heading"
    ) else continue
    if first.slide == above.slide { continue }

    // Those slots have to be empty, since the column isn't at its end.
    for slot in outcome.layouts[above.slide].bodies {
      expect not (lies_beneath(slot.rect, above.filled.slot.rect)
        and fill.holds(slot, first.paragraph))
    }
  }
}
