// Draws slides, and checks where their text lands. On a tidy slide, a paragraph's column is known
// from how it was drawn, and not from what the program made of it.
import ./audit
import ./deck { TextBox }
import ./fill { Fill }
import ./geometry { Rect }
import ./layouts { Layout }
import ./remodel { Remodeled }
import ./samples { heading, text }
import ./syntax
import ./themes { company_layouts }

type Few = Int where 1 <= it <= 3
type Several = Int where 1 <= it <= 9
type Cell = Int where 0 <= it <= 3

table Length  | words: Size {
  bare        | 0
  short       | 2
  medium      | 4
  long        | 6
  unplaceable | 200
}

data Box { paragraphs: Several, length: Length }
data Column { has_heading: Bool, is_tall: Bool, upper: Box, lower: Box? }

// The opening and the closing span the slide, above and below the columns.
data Drawing { opening: Box?, columns: [Column; 5], extra_columns: Cell, closing: Box? }

data Slot { column: Cell, row: Cell, columns: Few, lines: Several, is_narrow: Bool }
type Slots = List<Slot> where 1 <= it.size <= 6
type Choice = company | comparison | drawn(Slots)

// Each paragraph begins with its column and its part, such as "2 upper".
fn box_source(place: Str, name: Str, box: Box) -> Text {
  text(place, 16, List.filled(box.paragraphs, name + " word".repeat(box.length.words)).join("/"))
}

fn Drawing.source(self) -> Text {
  var source = heading("Title")
  if @opening is some(box) { source.add(box_source("40 95 880 20", "0 opening", box)) }
  count = 2 + @extra_columns
  width = 900 / count - 20
  for at, column in @columns[..count] {
    left = 40 + at * (width + 20)
    height = if column.is_tall { 200 } else { 40 }
    if column.has_heading {
      source.add(text("{left} 120 {width} 40", 22, "{at + 1} heading"))
    }

    top = if column.has_heading { 170 } else { 120 }
    source.add(box_source("{left} {top} {width} {height}", "{at + 1} upper", column.upper))
    if column.lower is some(box) {
      source.add(box_source("{left} 380 {width} 40", "{at + 1} lower", box))
    }
  }

  if @closing is some(box) { source.add(box_source("40 430 880 40", "6 closing", box)) }
  source
}

// A drawn layout's last slot holds any paragraph that's meant to fit.
fn Choice.source(self) -> Text {
  company = company_layouts()
  match self {
    :company => company
    :comparison => {
      (_, some(rest)) = company.cut_text("layout Comparison") else panic("it's an example")
      "layout Comparison" + rest.cut_text("\n\n").0
    }
    :drawn(slots) => {
      var source = "layout Drawn\n"
      for at, slot in slots {
        place = "{40 + slot.column * 220} {120 + slot.row * 90} {slot.columns * 220 - 20} 80"
        width = if slot.is_narrow and at < slots.size - 1 { 15 } else { 40 }
        source.add("body {at} {place} lines {slot.lines} width {width}\n")
      }

      source
    }
  }
}

// Boxes and slots that are thrown anywhere, so that they overlap, straddle and stagger.
type Across = Int where 0 <= it <= 7
type Down = Int where 0 <= it <= 8
data Spot { left: Across, top: Down, width: Few, height: Few }
data LooseBox { spot: Spot, size: Cell, is_one_paragraph: Bool, box: Box }
data LooseSlot { spot: Spot, lines: Several, is_narrow: Bool }
type Scatter = List<LooseBox> where it.size <= 14
type LooseSlots = List<LooseSlot> where 1 <= it.size <= 6
type Target = tidy(Choice) | loose(LooseSlots, LooseSlots?)

fn Spot.numbers(self) -> Text {
  "{20 + @left * 110} {115 + @top * 40} {@width * @width * 100} {@height * @height * 30}"
}

fn LooseBox.source(self) -> Text {
  count = if @is_one_paragraph { 1 } else { @box.paragraphs }
  words = List.filled(count, "x" + " word".repeat(@box.length.words)).join("/")
  text(@spot.numbers(), 16 + 2 * @size, words)
}

fn loose_layout(name: Str, slots: LooseSlots) -> Text {
  var source = "layout {name}\n"
  for at, slot in slots {
    width = if slot.is_narrow { 15 } else { 40 }
    source.add("body {at} {slot.spot.numbers()} lines {slot.lines} width {width}\n")
  }

  source
}

fn Target.source(self) -> Text {
  match self {
    :tidy(choice) => choice.source()
    :loose(first, second) => {
      loose_layout("First", first) + (second.map(slots => loose_layout("Second", slots)) else "")
    }
  }
}

// A paragraph, with the box that it came from, and the slide and the slot that it landed in.
data Landing { column: Int, box: TextBox, paragraph: syntax.Paragraph, slide: Int, filled: Fill }

// The landings are in the order that they're written, and there's a layout for each slide.
data Outcome { remodeled: Remodeled, landings: List<Landing> = [], layouts: List<Layout> = [] }

// A box's column is taken to be the one that --explain reports for it.
fn reported_outcome(boxes: Str, layout_source: Str) -> Outcome {
  texts = samples.slide_of(boxes).texts
  theme = layouts.parse(layout_source)
  remodeled = samples.remodeled(boxes, layout_source)
  var outcome = Outcome { remodeled }
  for slide, page in remodeled.pages {
    outcome.layouts.extend(theme.layouts.filter(layout => layout.name == page.layout))
    for filled in page.bodies {
      for paragraph in filled.paragraphs {
        box = texts.first_where(each => each.paragraphs.has(paragraph)) else panic("it has no box")
        column =
          remodeled.columns.find_where(lines => lines.has(box.line)) else panic("it has no column")
        outcome.landings.push(Landing { column, box, paragraph, slide, filled })
      }
    }
  }

  outcome
}

fn outcome_of(drawing: Drawing, choice: Choice) -> Outcome {
  var outcome = reported_outcome(drawing.source(), choice.source())
  for edit landing in outcome.landings {
    landing.column = landing.paragraph.text.cut(' ').0.to_int() else panic("it has no column")
  }

  expect outcome.remodeled.unplaced.all(
    item => item.reason is :title or audit.paragraphs_in(item)[0].text.size > 1000
  )
  outcome
}

// Nobody drew these boxes as columns, so there's only the program's word for which they're in.
fn scattered_outcome(boxes: Scatter, target: Target) -> Outcome {
  source = heading("Title") + boxes.map(box => box.source()).join("")
  reported_outcome(source, target.source())
}

fn lies_beneath(lower: Rect, upper: Rect) -> Bool {
  lower.top > upper.top and lower.left < upper.right() and upper.left < lower.right()
}

fn check_no_column_cuts_in(landings: [Landing]) {
  for earlier in landings {
    end = landings.find_last_where(each => each.column == earlier.column) else panic("it's there")
    for later in landings[..end] {
      if later.slide != earlier.slide or later.column == earlier.column { continue }
      expect later.filled.slot != earlier.filled.slot or later.column < earlier.column
      expect not lies_beneath(later.filled.slot.rect, earlier.filled.slot.rect)
    }
  }
}

test "a column's text never cuts into another's" (drawing: Drawing, choice: Choice) {
  check_no_column_cuts_in(outcome_of(drawing, choice).landings)
}

test "scattered columns never cut into each other" (boxes: Scatter, target: Target) {
  check_no_column_cuts_in(scattered_outcome(boxes, target).landings)
}

fn check_columns_start_in_order(landings: [Landing]) {
  var started = List<Int>()
  for landing in landings { started.push_unique(landing.column) }
  expect started.is_sorted()
}

test "columns start in the order that they're read" (drawing: Drawing, choice: Choice) {
  check_columns_start_in_order(outcome_of(drawing, choice).landings)
}

test "scattered columns start in the order that they're read" (boxes: Scatter, target: Target) {
  check_columns_start_in_order(scattered_outcome(boxes, target).landings)
}

// Within a column, nothing is written before a box that began higher, or shown above it.
fn check_each_column_goes_down(landings: [Landing]) {
  for at, later in landings {
    for earlier in landings[..at].filter(each => each.column == later.column) {
      expect earlier.box.rect.top <= later.box.rect.top
      expect earlier.box != later.box or earlier.paragraph.line < later.paragraph.line
      if earlier.slide == later.slide {
        expect not lies_beneath(earlier.filled.slot.rect, later.filled.slot.rect)
      }
    }
  }
}

test "a box is placed after the one above it" (drawing: Drawing, choice: Choice) {
  check_each_column_goes_down(outcome_of(drawing, choice).landings)
}

test "a scattered box is placed after the one above it" (boxes: Scatter, target: Target) {
  check_each_column_goes_down(scattered_outcome(boxes, target).landings)
}

fn check_headings_keep_their_text(outcome: Outcome) {
  for at, above in outcome.landings {
    first =
      outcome.landings[at + 1..].first_where(each => each.column == above.column) else continue
    is_heading = above.box.paragraphs.size == 1 and first.box.font < above.box.font
    if not is_heading or first.slide == above.slide { continue }

    // Those slots have to be empty, since the column isn't at its end.
    for slot in outcome.layouts[above.slide].bodies {
      expect not (lies_beneath(slot.rect, above.filled.slot.rect)
        and fill.holds(slot, first.paragraph))
    }
  }
}

test "a heading's text isn't held over from the slot beneath" (drawing: Drawing, choice: Choice) {
  check_headings_keep_their_text(outcome_of(drawing, choice))
}

test "nor is a scattered heading's" (boxes: Scatter, target: Target) {
  check_headings_keep_their_text(scattered_outcome(boxes, target))
}

// A heading is in its text's column, or lies above the columns that it introduces.
fn heads(above: Landing, next: Landing) -> Bool {
  above.box.paragraphs.size == 1
    and next.box.font < above.box.font
    and (next.column == above.column or lies_beneath(next.box.rect, above.box.rect))
}

test "a slide only ends in headings if they're most of it" (sizes: [Cell?; 12], lines: Few) {
  // Three columns of one-line boxes, in any sizes of type.
  var boxes = List<LooseBox>()
  for at, drawn in sizes {
    spot = Spot { left: at / 4, top: at % 4, width: 1, height: 1 }
    size = drawn else continue
    boxes.push(LooseBox {
      spot,
      size,
      is_one_paragraph: true,
      box: Box { paragraphs: 1, length: :bare },
    })
  }

  slot = Slot { column: 0, row: 0, columns: 3, lines: lines + 1, is_narrow: false }
  landings = scattered_outcome(boxes, :tidy(:drawn([slot]))).landings
  var headings = 0
  for at, last in landings {
    next = landings.get(at + 1) else break
    headings = if heads(last, next) { headings + 1 } else { 0 }
    if next.slide == last.slide { continue }
    expect headings == 0 or headings * 2 > last.filled.paragraphs.size
    headings = 0
  }
}
