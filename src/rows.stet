// Reads a slide's body across, as a table is, for the mark `read by rows`.
import ./deck { TextBox }
import ./geometry
import ./syntax { Paragraph }
import ./tally { Piece }

// The boxes go from the left, and the paragraphs are what's placed for them.
pub type Row { pub readonly boxes: List<TextBox>, pub readonly paragraphs: List<Paragraph> }
  // A row has all of its boxes' text, word for word, and nothing else but what separates it.
  claim if @boxes.size == 1 {
    @paragraphs == @boxes[0].paragraphs
  } else {
    @paragraphs.size == 1 and is_joined_from(@paragraphs[0].text, @boxes)
  }

spec fn is_joined_from(text: Str, boxes: [TextBox]) -> Bool {
  text == boxes.map(box => box.paragraphs.map(each => each.text).join(" ")).join("\t")
}

fn Row.new(members: [TextBox]) -> Row {
  claim every piece: Piece { piece.in_boxes(result.boxes) == piece.in_boxes(members) }

  boxes = members.sorted_by(box => box.rect.left)
  if boxes.size == 1 { return Row { boxes, paragraphs: boxes[0].paragraphs } }
  text = boxes.map(box => box.paragraphs.map(each => each.text).join(" ")).join("\t")
  Row { boxes, paragraphs: [Paragraph { line: boxes[0].paragraphs[0].line, text }] }
}

// Returns the rows from the top. None of the boxes may be empty.
pub fn read(boxes: [TextBox]) -> List<Row> {
  claim every piece: Piece { piece.in_cells(result) == piece.in_boxes(boxes) }

  var groups = List<List<TextBox>>()
  sorted = boxes.sorted_by(each => (each.rect.top, each.rect.left))
  for at, box in sorted {
    invariant every piece: Piece { piece.in_groups(groups) == piece.in_boxes(sorted[..at]) }

    if edit groups.last() is some(group) and starts_above_middle(box, group[0]) {
      group.push(box)
    } else {
      groups.push([box])
    }
  }

  groups.map(group => Row(group))
}

fn starts_above_middle(box: TextBox, first: TextBox) -> Bool {
  box.rect.top * 2 < first.rect.top + first.rect.bottom()
}

// Returns one box that covers the rows and has all of their text, or none if there are no rows.
pub fn as_one_box(rows: [Row]) -> TextBox? {
  claim (result is none) == rows.is_empty()
  claim every piece: Piece { piece.in_box(result) == piece.in_rows(rows) }

  first = (try rows.first()).boxes[0]
  var rect = first.rect
  for row in rows {
    for box in row.boxes { rect = rect.covering(box.rect) }
  }

  TextBox {
    line: first.line,
    rect,
    font: first.font,
    paragraphs: rows.flat_map(row => row.paragraphs),
  }
}

pub fn box_lines(rows: [Row]) -> List<Int> { rows.flat_map(row => row.boxes.map(box => box.line)) }
