// Checks on drawn slides that text which is read out of its order is reported. The right order is
// known from how a slide was drawn, or from a model, and not from what the program made of it.
import ./samples { heading, text }
import ./themes

data Box { left: Int, top: Int, width: Int, height: Int, font: Int = 18 }

// Boxes are named by their positions in the drawing.
data Entry { kind: Text, boxes: List<Size> }
data Reading { order: List<Size>, entries: List<Entry> }

// The boxes start on line 4, after the title, and each takes two lines.
fn box_at(line: Int) -> Size { (line - 4) / 2 }

fn reading_of(boxes: [Box]) -> Reading {
  var source = heading("Title")
  for box in boxes {
    source.add(text("{box.left} {box.top} {box.width} {box.height}", box.font, "words"))
  }

  slide = samples.remodeled(source, themes.plain.replace("lines 2", "lines 99"))
  expect not slide.needs_placing()
  Reading {
    order: slide.pages[0].bodies.flat_map(body => body.paragraphs.map(each => box_at(each.line))),
    entries: slide.doubts.map(doubt => Entry {
      kind: doubt.puzzle.name,
      boxes: doubt.lines.map(box_at),
    }),
  }
}

fn Reading.turn_of(self, box: Size) -> Size { @order.find(box) else panic("it wasn't placed") }

fn Reading.names(self, box: Size) -> Bool { @entries.any(entry => entry.boxes.has(box)) }

// Shares the slide's width among the columns, with 40 points between them.
fn column_box(at: Int, count: Int, top: Int, height: Int, font: Int = 18) -> Box {
  pitch = 920 / count
  Box { left: 40 + at * pitch, top, width: pitch - 40, height, font }
}

fn wide_line(top: Int) -> Box { Box { left: 40, top, width: 880, height: 25 } }

type Heading = full | narrow | too_wide | with_price | with_word_after
data Column { heading: Heading, has_two_lists: Bool }
type Columns = List<Column> where 2 <= it.size <= 4

test "a list is read under its own heading, or one of the two is reported" (
  columns: Columns,
  has_opening: Bool,
) {
  var headings = List<Box>(), lists = List<(Size, Box)>(), others = List<Box>()
  if has_opening { others.push(wide_line(110)) }
  for at, column in columns {
    cell = column_box(at, columns.size, 140, 40, 22)
    half = cell.width / 2
    indent = if at > 0 and columns[at - 1].heading is :too_wide | :with_word_after { 40 } else { 0 }
    width = match column.heading {
      :full => cell.width
      :too_wide => cell.width + 60
      :narrow | :with_price | :with_word_after => half
    }

    headings.push(Box { ..cell, left: cell.left + indent, width: width - indent })
    if column.heading is :with_price {
      others.push(Box { ..cell, left: cell.left + half + 10, width: half - 10 })
    } else if column.heading is :with_word_after {
      others.push(Box { ..cell, left: cell.left + cell.width - 20, width: 80 })
    }

    list = column_box(at, columns.size, 190, 200)
    if column.has_two_lists {
      lists.push((at, Box { ..list, width: half - 20 }))
      lists.push((at, Box { ..list, left: list.left + half - 15, width: half + 15 }))
    } else {
      lists.push((at, list))
    }
  }

  reading = reading_of(headings + lists.map(each => each.1) + others)
  for at, (own, _) in lists {
    list = Size(headings.size + at)
    read_under = reading.order[..reading.turn_of(list)].last_where(box => box < headings.size)
    expect read_under == own or reading.names(list) or reading.names(own)
  }
}

type Nudge = Int where -3 <= it <= 3
type Height = Int where 40 <= it <= 200
data TidyColumn { heading_inset: Height?, nudge: Nudge, height: Height }
type TidyColumns = List<TidyColumn> where 2 <= it.size <= 5

// Returns each column's heading and then its text.
fn tidy_boxes(columns: [TidyColumn]) -> List<Box> {
  var boxes = List<Box>()
  for at, column in columns {
    cell = column_box(at, columns.size, 140 + column.nudge, 40, 22)
    inset = (column.heading_inset else 0) / 5
    boxes.push(Box { ..cell, left: cell.left + inset, width: cell.width - 2 * inset })
    boxes.push(Box {
      ..cell,
      left: cell.left + column.nudge,
      top: 180,
      height: column.height,
      font: 18,
    })
  }

  boxes
}

fn in_order(boxes: [Box]) -> Reading {
  Reading { order: List.filled_by(boxes.size, at => Size(at)), entries: [] }
}

type Place = Int where 0 <= it <= 4

// A line that spans two or more of the columns, or all of them.
data Line { first: Place, fewer: Place }

fn Line.box(self, count: Int, top: Int) -> Box {
  first = column_box(min(@first, count - 2), count, top, 25)
  last = column_box(max(count - 1 - @fewer, min(@first, count - 2) + 1), count, top, 25)
  Box { ..first, width: last.left + last.width - first.left }
}

test "tidy columns under their own headings are read in order, with no warning" (
  columns: TidyColumns,
  opening: Line?,
  closing: Line?,
) {
  var boxes = tidy_boxes(columns)
  if opening is some(line) { boxes.insert(0, line.box(columns.size, 110)) }
  if closing is some(line) { boxes.push(line.box(columns.size, 440)) }
  expect reading_of(boxes) == in_order(boxes)
}

type Count = Int where 2 <= it <= 4

// A box in a column of its own, which reaches down two or more of a table's rows.
data Aside { column: Place, first_row: Place, rows: Count }
type Asides = List<Aside> where it.size <= 2

test "a table that's read down its columns is reported once, whatever stands beside its rows" (
  rows: Count,
  columns: Count,
  asides: Asides,
  has_opening: Bool,
) {
  var boxes = List<Box>()
  for row in 0..rows {
    for column in 0..columns {
      boxes.push(Box { left: 110 + column * 180, top: 140 + row * 50, width: 90, height: 40 })
    }
  }

  cells = List.filled_by(boxes.size, at => Size(at))
  for at, aside in asides {
    first = min(aside.first_row, rows - 2)
    height = min(aside.rows, rows - first) * 50 - 10
    left = 25 + aside.column * 180 + at * 40
    boxes.push(Box { left, top: 140 + first * 50, width: 35, height })
  }

  if has_opening { boxes.push(wide_line(110)) }
  grids = reading_of(boxes).entries.filter(entry => entry.kind == "grid")
  expect cells.all(cell => grids.count(grid => grid.boxes.has(cell)) == 1)
}

test "tidy columns get no warning if one's text is in two boxes, or there's a note beside them" (
  columns: TidyColumns,
  split: Place?,
  has_note: Bool,
) {
  var boxes = tidy_boxes(columns.map(column => TidyColumn { ..column, height: 200 }))
  if split is some(at) and at < columns.size {
    whole = boxes[2 * at + 1]
    boxes[2 * at + 1].height = 90
    boxes.insert(2 * at + 2, Box { ..whole, top: 290, height: 90 })
  }

  if has_note {
    boxes.push(Box { left: 930, top: 140, width: 25, height: 240 })
  }

  expect reading_of(boxes) == in_order(boxes)
}

type Level = Int where 0 <= it <= 2
type Timeline = List<Level> where 2 <= it.size <= 6

test "wherever a timeline is read backward, both of those boxes are reported" (
  levels: Timeline,
  has_headings: Bool,
  has_opening: Bool,
) {
  var boxes = List<Box>()
  for at, level in levels {
    top = 140 + level * 100
    if has_headings { boxes.push(column_box(at, levels.size, top, 30, 22)) }
    boxes.push(column_box(at, levels.size, top + 30, 50))
  }

  steps = boxes.size
  if has_opening { boxes.push(wide_line(110)) }
  reading = reading_of(boxes)
  order = reading.order.filter(box => box < steps)
  for turn in 1..steps {
    (first, next) = (order[turn - 1], order[turn])
    expect first < next
      or reading.entries.any(entry => entry.boxes.has(first) and entry.boxes.has(next))
  }
}

// What follows is a slow model of the entries, which shares no code with the program. Its
// boxes are at least 24 points each way.
fn Box.is_higher(self, other: Box) -> Bool { @top + @height - 12 <= other.top }
fn Box.is_left_of(self, other: Box) -> Bool { @left + @width - 12 <= other.left }

fn Box.shares_height(self, other: Box) -> Bool {
  not @is_higher(other) and not other.is_higher(self)
}

fn Box.shares_width(self, other: Box) -> Bool {
  not @is_left_of(other) and not other.is_left_of(self)
}

fn Box.is_beside(self, other: Box) -> Bool { @shares_height(other) and not @shares_width(other) }

type Run = List<Size>
data Model { boxes: List<Box> }

// Each run begins with the first box that's left, and takes every box that's linked to one of its.
fn runs(boxes: [Size], are_linked: fn(Size, Size) -> Bool) -> List<Run> {
  var found = List<Run>(), rest = copy boxes
  while not rest.is_empty() {
    var run: Run = [rest.remove(0)]
    while rest.find_where(box => run.any(other => are_linked(box, other))) is some(at) {
      run.push(rest.remove(at))
    }

    found.push(run)
  }

  found
}

fn Model.rows(self, group: [Size]) -> List<Run> {
  runs(group.sorted_by(at => @boxes[at].top), (a, b) => @boxes[a].shares_height(@boxes[b]))
}

fn Model.columns(self, group: [Size]) -> List<Run> {
  runs(group.sorted_by(at => @boxes[at].left), (a, b) => @boxes[a].shares_width(@boxes[b]))
    .map(column => column.sorted_by(at => (@boxes[at].top, @boxes[at].left, at)))
}

// A row is read down the same columns as the ones above, if together they have as many columns as
// the one with more.
fn Model.sections(self, group: [Size]) -> List<Run> {
  var found = List<Run>()
  for row in @rows(group) {
    above = found.last() else []
    most = max(@columns(above).size, @columns(row).size)
    if not above.is_empty() and @columns(above + row).size == most {
      found[found.size - 1].extend(row)
    } else {
      found.push(row)
    }
  }

  found
}

fn Model.is_tall(self, at: Size) -> Bool {
  beside = @boxes.filter(other => other.is_beside(@boxes[at]))
  beside.any(upper => beside.any(lower => upper.is_higher(lower)))
}

fn Model.cells(self, section: [Size]) -> List<Run> {
  @rows(section).filter(row => @columns(row).size > 1)
}

fn Model.grids(self, group: [Size]) -> List<Run> {
  @sections(group).filter(section => {
    fonts = @cells(section).map(row => row.map(at => @boxes[at].font))
    fonts.size > 2 or (fonts is [upper, lower] and upper.any(a => lower.any(b => a <= b)))
  })
}

// Whether the line spans two or more columns of the box's section, which all have headings.
fn Model.is_line_for(self, line: Size, box: Size, sections: [Run]) -> Bool {
  columns = sections.filter(section => section.has(box)).flat_map(section => @columns(section))
  columns.count(column => column.any(at => @boxes[at].shares_width(@boxes[line]))) >= 2
    and columns.all(column => column.size > 1 and @boxes[column[0]].font > @boxes[column[1]].font)
}

fn entry(kind: Str, boxes: [Size]) -> Entry { Entry { kind, boxes: boxes.sorted() } }

fn add_unless_named(edit entries: List<Entry>, kind: Str, boxes: [Size]) {
  if not entries.any(other => boxes.all(box => other.boxes.has(box))) {
    entries.push(entry(kind, boxes))
  }
}

fn Model.reading(self) -> Reading {
  all = List.filled_by(@boxes.size, at => Size(at))
  sections = @sections(all)
  var entries = List<Entry>()
  for at, section in sections {
    if at > 0 and section.all(a => sections[at - 1].all(b => @boxes[a].is_left_of(@boxes[b]))) {
      entries.push(entry("staggered", sections[at - 1] + section))
    }

    if @grids(all).has(section) { entries.push(entry("grid", section)) }
    for row in @columns(section).flat_map(column => @rows(column)).filter(each => each.size > 1) {
      entries.push(entry(if @columns(row).size > 1 { "tangle" } else { "overlap" }, row))
    }
  }

  reported = @grids(all).join([])
  for grid in @grids(all.filter(at => not @is_tall(at))) {
    if @cells(grid).join([]).any(cell => not reported.has(cell)) {
      entries.push(entry("grid", grid))
    }
  }

  rows = @rows(all)
  for at in 1..rows.size {
    (upper, lower) = (rows[at - 1], rows[at])
    if @columns(upper).size > 1
        and @columns(lower).size > 1
        and not sections.any(section => section.has(upper[0]) and section.has(lower[0])) {
      add_unless_named(edit entries, "misaligned", upper + lower)
    }
  }

  order = sections.flat_map(section => @columns(section).join([]))
  for turn in 1..order.size {
    (first, next) = (order[turn - 1], order[turn])
    if @boxes[first].is_higher(@boxes[next])
        and @boxes[next].is_left_of(@boxes[first])
        and not @is_line_for(first, next, sections)
        and not @is_line_for(next, first, sections) {
      add_unless_named(edit entries, "staggered", [first, next])
    }
  }

  Reading { order, entries }
}

// Boxes fall on a coarse grid, and overlap their neighbors by nothing, by all that's allowed, or by
// a point more.
table Fit | extra: Int {
  apart   | -10
  snug    | 12
  tight   | 13
}

data Loose { column: Place, row: Place, is_wide: Bool, is_tall: Bool, is_large: Bool, fit: Fit }
type Scatter = List<Loose> where it.size <= 12

fn Loose.box(self) -> Box {
  Box {
    left: 40 + @column * 150,
    top: 140 + @row * 60,
    width: (if @is_wide { 300 } else { 150 }) + @fit.extra,
    height: (if @is_tall { 120 } else { 60 }) + @fit.extra,
    font: if @is_large { 22 } else { 18 },
  }
}

test "scattered boxes get a model's entries, and are placed in its order whatever those are" (
  scatter: Scatter,
) {
  boxes = scatter.map(each => each.box())
  expect reading_of(boxes) == Model { boxes }.reading()
}
