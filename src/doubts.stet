// Says where the order that a slide's boxes are read in is only a guess.
import ./captions { Figure }
import ./deck { TextBox }
import ./geometry { Rect }
import ./order { Group, columns_of, every_box, is_tall, joined, rows_of, sections_of }

pub table Puzzle | message: Str {
  overlap        | "overlap, and were read from the top"
  grid           | "line up in both rows and columns, and were read by columns"
  tangle         | "are side by side within a column, and were read from the top"
  staggered      | "are staggered, and were read from the top"
  misaligned     | "are in rows that don't line up, and were read from the top"
  on_picture     | "are a picture and text that lay on it, and were separated"
  caption        | "are a caption and the pictures that it could belong to"
  parted         | "are a picture and text that were parted"
}

// `lines` are where the boxes are in the deck's file.
pub data Doubt { puzzle: Puzzle, lines: List<Int> }

// What it takes to keep a finding out of the report.
type Hider =
  | nothing
  | grid_entries  // The entries for plain grids name all of its cells, between them.
  | any_entry     // One entry names all of its boxes, even an entry on pictures.

// Each sign that the order may be wrong. Entries are listed by their turns, and then by their
// sections. A finding that's hidden doesn't hide any other.
table Sign           | puzzle: Puzzle | turn: Int | hidden_by: Hider {
  staggered_sections | :staggered     | 1         | :nothing
  grid               | :grid          | 1         | :nothing
  tangle             | :tangle        | 1         | :nothing
  piled_text         | :overlap       | 1         | :nothing
  grid_beside_tall   | :grid          | 2         | :grid_entries
  misaligned_rows    | :misaligned    | 3         | :any_entry
  backward_step      | :staggered     | 4         | :any_entry
  text_on_picture    | :on_picture    | 5         | :nothing
  piled_pictures     | :overlap       | 5         | :nothing
}

// `cells` are the lines of a grid's boxes that are in rows of two or more.
data Finding { sign: Sign, section: Size = 0, lines: List<Int>, cells: List<Int> = [] }

// A run of rows that are read down the same columns.
data Section { boxes: Group, columns: List<Group> }

// A slide's body text, as it's read. Boxes are named by their positions in `texts`.
data Body { texts: [TextBox], rects: List<Rect>, sections: List<Section> }

fn Body.new(texts: [TextBox]) -> Body {
  rects = texts.map(box => box.rect)
  sections = sections_of(every_box(rects), rects)
    .map(boxes => Section { boxes, columns: columns_of(boxes, rects) })
  Body { texts, rects, sections }
}

pub fn about_order(texts: [TextBox], figures: [Figure]) -> List<Doubt> {
  body = Body(texts)

  // Entries with the same turn and section keep this order.
  var findings = body.staggered_boxes()
  findings.append(body.grids())
  findings.append(body.crowded_columns())
  findings.append(body.misaligned_rows())
  findings.append(picture_findings(texts, figures))
  entries_for(findings)
}

// Leaves out the findings that are hidden, and puts the rest in order, as the table of signs says.
fn entries_for(take findings: List<Finding>) -> List<Doubt> {
  var in_grids = Set<Int>(), shown = List<Finding>()
  findings.sort_by(each => (each.sign.hidden_by is not :nothing, each.sign.turn, each.section))
  for finding in take findings {
    is_hidden = match finding.sign.hidden_by {
      :nothing => false
      :grid_entries => finding.cells.all(line => in_grids.has(line))
      :any_entry => shown.any(other => finding.lines.all(line => other.lines.has(line)))
    }

    if finding.sign is :grid { in_grids.extend(finding.lines) }
    if not is_hidden { shown.push(finding) }
  }

  shown.sort_by(each => each.sign.turn)
  shown.map(each => Doubt { puzzle: each.sign.puzzle, lines: each.lines })
}

fn Body.finding(self, sign: Sign, section: Size, boxes: [Size]) -> Finding {
  Finding { sign, section, lines: @lines_of(boxes) }
}

fn Body.lines_of(self, boxes: [Size]) -> List<Int> { boxes.map(box => @texts[box].line).sorted() }

fn Body.rows(self, boxes: [Size]) -> List<Group> { rows_of(boxes, @rects) }

fn Body.is_side_by_side(self, row: [Size]) -> Bool { columns_of(row, @rects).size > 1 }

// Finds each section that's wholly to the left of the one above it, and so might be the first of
// two columns, and each box that's read straight after one that's wholly higher and to its right.
fn Body.staggered_boxes(self) -> List<Finding> {
  var found = List<Finding>(), previous: (Size, Size)? = none
  for at, section in @sections {
    if at > 0 and @is_left_of(section.boxes, @sections[at - 1].boxes) {
      found.push(@finding(:staggered_sections, at, @sections[at - 1].boxes + section.boxes))
    }

    for box in joined(section.columns) {
      if previous is some((upper, upper_section))
          and @rects[upper].down().end <= @rects[box].down().start
          and @is_left_of([box], [upper])
          and not @spans_headed_columns(upper, section)
          and not @spans_headed_columns(box, @sections[upper_section]) {
        found.push(@finding(:backward_step, at, [upper, box]))
      }

      previous = (box, at)
    }
  }

  found
}

fn Body.is_left_of(self, boxes: [Size], others: [Size]) -> Bool {
  left_edge = others.map(box => @rects[box].across().start).min() else return false
  boxes.all(box => @rects[box].across().end <= left_edge)
}

// A line above or beneath tidy columns is read in its turn, even if it only spans some of them. One
// that lies between two could be a step in a timeline.
fn Body.spans_headed_columns(self, line: Size, section: Section) -> Bool {
  across = @rects[line].across()
  section.columns.all(
    column => column is [first, next, ..] and @texts[first].could_head(@texts[next])
  ) and section.columns.count(column => column.any(box => @rects[box].across().meets(across))) > 1
}

fn Body.grids(self) -> List<Finding> {
  var found = List<Finding>()
  for at, section in @sections {
    if section.columns.size > 1 and @is_grid(section.boxes) {
      found.push(@finding(:grid, at, section.boxes))
    }
  }

  // A tall box makes the rows beside it count as one, so grids are looked for again without those.
  short = @rows(every_box(@rects)).flat_map(row => row.filter(box => not is_tall(box, row, @rects)))
  if short.size == @rects.size { return found }
  for at, boxes in sections_of(short, @rects) {
    if not @is_grid(boxes) { continue }
    cells = @lines_of(joined(@full_rows(boxes)))
    found.push(Finding { ..@finding(:grid_beside_tall, at, boxes), cells })
  }

  found
}

// Two full rows could be read across. But one row under larger headings is plainly columns.
fn Body.is_grid(self, section: [Size]) -> Bool {
  rows = @full_rows(section)
  [headings, cells] = rows else return rows.size > 2
  not headings.all(heading => cells.all(cell => @texts[heading].font > @texts[cell].font))
}

fn Body.full_rows(self, section: [Size]) -> List<Group> {
  @rows(section).filter(row => @is_side_by_side(row))
}

// Finds the boxes that are level with each other within one column.
fn Body.crowded_columns(self) -> List<Finding> {
  var found = List<Finding>()
  for at, section in @sections {
    for column in section.columns {
      for row in @rows(column) {
        if row.size == 1 { continue }
        found.push(@finding(if @is_side_by_side(row) { :tangle } else { :piled_text }, at, row))
      }
    }
  }

  found
}

// Where one section ends with boxes side by side and the next begins so, each of the upper boxes
// may have been meant to go with one beneath it.
fn Body.misaligned_rows(self) -> List<Finding> {
  var found = List<Finding>()
  for at in 1..@sections.size {
    upper = @rows(@sections[at - 1].boxes).last() else panic("no section is empty")
    lower = @rows(@sections[at].boxes)[0]
    if @is_side_by_side(upper) and @is_side_by_side(lower) {
      found.push(@finding(:misaligned_rows, at, upper + lower))
    }
  }

  found
}

fn picture_findings(texts: [TextBox], figures: [Figure]) -> List<Finding> {
  var found = List<Finding>(), piled_lines = List<Int>()
  for figure in figures {
    picture = figure.picture
    labels = texts.filter(box => overlaps(box.rect, picture.rect)).map(box => box.line)
    if not labels.is_empty() {
      found.push(Finding { sign: :text_on_picture, lines: (labels + [picture.line]).sorted() })
    }

    if figures.any(
      other => other.picture.line != picture.line and overlaps(other.picture.rect, picture.rect)
    ) {
      piled_lines.push(picture.line)
    }
  }

  if not piled_lines.is_empty() {
    found.push(Finding { sign: :piled_pictures, lines: piled_lines })
  }

  found
}

fn overlaps(a: Rect, b: Rect) -> Bool { a.across().meets(b.across()) and a.down().meets(b.down()) }
