import ./geometry { Rect, point }
import ./samples { text }

fn rows_in(boxes: Str) -> List<Row> { read(samples.slide_of(boxes).texts) }

fn paragraphs_of(boxes: Str) -> Text {
  rows_in(boxes).flat_map(row => row.paragraphs.map(each => each.text)).join("/")
}

test "a box joins a row if it starts above the middle of the row's first box" {
  first = text("200 100 99 40", 18, "a")
  expect paragraphs_of(first + text("0 119.99 99 40", 18, "b")) == "b\ta"
  expect paragraphs_of(first + text("0 120 99 40", 18, "b")) == "a/b"

  // A tall box that joins doesn't make the row any deeper.
  expect paragraphs_of(text("300 100 99 400", 18, "b") + first + text("0 120 99 40", 18, "c"))
    == "a\tb/c"
}

test "a box keeps its paragraphs only if it's alone in its row" {
  list = text("0 100 99 40", 18, "- a/  - b")
  expect paragraphs_of(list) == "- a/  - b"
  expect paragraphs_of(list + text("200 100 99 40", 18, "c/d")) == "- a   - b\tc d"
}

fn row_at(top: Int, lefts: [Int], width: Int = 100) -> Text {
  lefts.map(left => text("{left} {top} {width} 40", 18, "x")).join("")
}

test "a column is an empty cell unless a box overlaps half of it, or it overlaps half of a box" {
  columns = row_at(0, [0, 200, 400]) + row_at(50, [400])
  expect paragraphs_of(columns + row_at(50, [50])) == "x\tx\tx/x\t\tx"
  expect paragraphs_of(columns + row_at(50, [51])) == "x\tx\tx/\tx\t\tx"
  expect paragraphs_of(columns + row_at(50, [90], 20)) == "x\tx\tx/x\t\tx"

  // A merged cell leaves neither of its columns empty.
  expect paragraphs_of(columns + row_at(50, [0], 300)) == "x\tx\tx/x\tx"
}

test "the columns are the highest of the fullest rows, and only a shorter row has empty cells" {
  expect paragraphs_of(
    row_at(100, [200, 400, 600]) + row_at(0, [0, 200, 400]) + row_at(50, [200, 600])
  ) == "x\tx\tx/\tx\t\tx/x\tx\tx"
  expect paragraphs_of(row_at(0, [0, 200, 400]) + row_at(50, [400])) == "x\tx\tx/x"
}

test "one box covers the rows, however far apart they are" {
  boxes = text("-1000000 20 5 5", 18, "a") + text("1000000 10 1000000 1000000", 18, "b")
  expect as_one_box(rows_in(boxes))?.rect == Rect {
    left: -1_000_000 * point,
    top: 10 * point,
    width: 3_000_000 * point,
    height: 1_000_000 * point,
  }

  expect as_one_box([]) is none
}

// A cell's box may be narrower than its column, and at its left, its middle or its right.
type Third = Int where 0 <= it <= 2
data DrawnCell { is_narrow: Bool, side: Third }
type DrawnRows = List<[DrawnCell?; 5]> where it.size <= 5

test "each cell of a table is written in its own column" (drawn: DrawnRows, full_at: Third) {
  var cells = copy drawn[..], source = ""
  cells.insert(min(full_at, cells.size), [some(DrawnCell { is_narrow: false, side: 0 }); 5])
  cells.retain(row => row.count(cell => cell is not none) >= 2)
  for at, row in cells {
    for column, cell in row {
      DrawnCell { is_narrow, side } = cell else continue
      (shift, width) = if is_narrow { (side * 10, 130) } else { (0, 150) }
      source.add(text("{column * 150 + shift} {at * 50} {width} 40", 18, "{column}"))
    }
  }

  expect paragraphs_of(source).split('/').map(row => row.split('\t').map(cell => copy cell))
    == cells.map(row => {
      last = row.find_last_where(cell => cell is not none) else panic("it has two boxes")
      List.filled_by(last + 1, column => if row[column] is none { "" } else { "{column}" })
    })
}
