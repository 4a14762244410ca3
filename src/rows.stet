// Reads a slide's body across, as a table is, for the mark `read by rows`.
import ./deck { TextBox }
import ./syntax { Paragraph }
import ./tally { Piece }

// The boxes go from the left, and the paragraphs are what's placed for them.
pub type Row {
  pub readonly boxes: List<TextBox>,
  // How many empty cells come straight before each box.
  gaps: List<Size>,
  pub readonly paragraphs: List<Paragraph>,
}
  // A row has all of its boxes' text, word for word, and nothing else but tabs and spaces.
  claim if @boxes.size == 1 {
    @paragraphs == @boxes[0].paragraphs
  } else {
    @paragraphs.size == 1 and is_joined_from(@paragraphs[0].text, @boxes, @gaps)
  }

spec fn is_joined_from(text: Str, boxes: [TextBox], gaps: [Size]) -> Bool {
  gaps.size == boxes.size
    and text
      == List
        .filled_by(boxes.size, at => {
          "\t".repeat(gaps[at]) + boxes[at].paragraphs.map(each => each.text).join(" ")
        })
        .join("\t")
}

// `columns` are the boxes of the table's fullest row.
fn Row.new(members: [TextBox], columns: [TextBox]) -> Row {
  claim every piece: Piece { piece.in_boxes(result.boxes) == piece.in_boxes(members) }

  boxes = members.sorted_by(box => box.rect.left)
  if boxes.size == 1 {
    return Row { boxes, gaps: [0], paragraphs: boxes[0].paragraphs }
  }

  gaps = gaps_before(boxes, columns)
  text = List
    .filled_by(boxes.size, at => {
      "\t".repeat(gaps[at]) + boxes[at].paragraphs.map(each => each.text).join(" ")
    })
    .join("\t")
  Row { boxes, gaps, paragraphs: [Paragraph { line: boxes[0].paragraphs[0].line, text }] }
}

// Counts the empty cells before each of a row's boxes, which go from the left. A row that's as full
// as any has none, wherever its boxes are.
fn gaps_before(boxes: [TextBox], columns: [TextBox]) -> List<Size> {
  claim result.size == boxes.size

  var gaps = List.filled(boxes.size, Size(0))
  if boxes.size == columns.size { return gaps }
  for column in columns {
    if boxes.any(box => box.rect.shares_half_width(column.rect)) { continue }
    if boxes.find_where(box => box.rect.left > column.rect.left) is some(next) { gaps[next] += 1 }
  }

  gaps
}

// Returns the rows from the top. None of the boxes may be empty.
pub fn read(boxes: [TextBox]) -> List<Row> {
  claim every piece: Piece { piece.in_cells(result) == piece.in_boxes(boxes) }

  var groups = List<List<TextBox>>()
  sorted = boxes.sorted_by(each => (each.rect.top, each.rect.left))
  for at, box in sorted {
    invariant every piece: Piece { piece.in_groups(groups) == piece.in_boxes(sorted[..at]) }

    if edit groups.last() is some(group) and starts_above_middle(box, group[0]) {
      group.push(box)
    } else {
      groups.push([box])
    }
  }

  fullest = groups.max_by(group => group.size) else return []
  groups.map(group => Row(group, fullest))
}

fn starts_above_middle(box: TextBox, first: TextBox) -> Bool {
  box.rect.top * 2 < first.rect.top + first.rect.bottom()
}

// Returns one box that covers the rows and has all of their text, or none if there are no rows.
pub fn as_one_box(rows: [Row]) -> TextBox? {
  claim (result is none) == rows.is_empty()
  claim every piece: Piece { piece.in_box(result) == piece.in_rows(rows) }

  first = (try rows.first()).boxes[0]
  var rect = first.rect
  for row in rows {
    for box in row.boxes { rect = rect.covering(box.rect) }
  }

  TextBox {
    line: first.line,
    rect,
    font: first.font,
    paragraphs: rows.flat_map(row => row.paragraphs),
  }
}

pub fn box_lines(rows: [Row]) -> List<Int> { rows.flat_map(row => row.boxes.map(box => box.line)) }
