// Works out the order in which boxes are read. doubts.stet says where that's only a guess.
import ./geometry { Rect, Span }

// Boxes are named by their positions in the list of rectangles that was given.
pub type Group = List<Size>

// How many times the groups name the box.
pub spec fn mentions(groups: [List<Size>], box: Size) -> Int {
  groups.sum(group => group.count_of(box))
}

pub fn every_box(rects: [Rect]) -> Group {
  claim every box: Size { result.count_of(box) == Int(box < rects.size) }

  var boxes = List<Size>()
  for at in 0..rects.size { boxes.push(at) }
  boxes
}

// Splits the boxes wherever there's a gap between their spans.
fn split_at_gaps(boxes: [Size], span_of: fn(Size) -> Span) -> List<Group> {
  claim every box: Size { mentions(result, box) == boxes.count_of(box) }
  claim result.sum(group => group.size) == boxes.size and every group in result { group.size > 0 }

  var groups = List<Group>(), end = 0
  sorted = boxes.sorted_by(each => span_of(each).start)
  for at, box in sorted {
    invariant every other: Size { mentions(groups, other) == sorted[..at].count_of(other) }

    span = span_of(box)
    if span.start < end and edit groups.last() is some(group) {
      group.push(box)
      end = max(end, span.end)
    } else {
      groups.push([box])
      end = span.end
    }
  }

  groups
}

pub fn rows_of(boxes: [Size], rects: [Rect]) -> List<Group> {
  claim every box: Size { mentions(result, box) == boxes.count_of(box) }
  claim result.sum(group => group.size) == boxes.size and every group in result { group.size > 0 }

  split_at_gaps(boxes, box => rects[box].down())
}

// Returns the columns from left to right, each from top to bottom.
pub fn columns_of(boxes: [Size], rects: [Rect]) -> List<Group> {
  claim every box: Size { mentions(result, box) == boxes.count_of(box) }
  claim result.sum(group => group.size) == boxes.size and every group in result { group.size > 0 }

  var columns = List<Group>()
  groups = split_at_gaps(boxes, box => rects[box].across())
  for group in groups {
    columns.push(group.sorted_by(box => (rects[box].top, rects[box].left)))
  }

  columns
}

// A box is tall if it's beside two of its row, of which one is wholly higher than the other.
pub fn is_tall(box: Size, row: [Size], rects: [Rect]) -> Bool {
  var first_end = Int.max_value(), last_start = Int.min_value()
  for other in row {
    down = rects[other].down()
    if down.meets(rects[box].down()) and not rects[other].across().meets(rects[box].across()) {
      first_end = min(first_end, down.end)
      last_start = max(last_start, down.start)
    }
  }

  first_end <= last_start
}

// A section is a run of rows that share the same columns. So a box that spans the slide ends one.
pub fn sections_of(boxes: [Size], rects: [Rect]) -> List<Group> {
  claim every box: Size { mentions(result, box) == boxes.count_of(box) }

  var sections = List<Group>(), column_count = 0
  rows = rows_of(boxes, rects)
  for at, row in rows {
    invariant every box: Size { mentions(sections, box) == mentions(rows[..at], box) }

    in_row = columns_of(row, rects).size
    wanted = max(column_count, in_row)
    if edit sections.last() is some(section) and columns_of(section + row, rects).size == wanted {
      section.extend(row)
      column_count = wanted
    } else {
      sections.push(row)
      column_count = in_row
    }
  }

  sections
}

// Returns the columns in the order that text is read: a section at a time, and by columns in each.
pub fn by_columns(rects: [Rect]) -> List<List<Size>> {
  // Every box is read once.
  claim every box: Size { mentions(result, box) == Int(box < rects.size) }

  columns_within(sections_of(every_box(rects), rects), rects)
}

// Returns the boxes in the order that pictures are looked at: by rows, from left to right.
pub fn of_pictures(rects: [Rect]) -> List<Size> {
  // Every box is looked at once.
  claim every box: Size { result.count_of(box) == Int(box < rects.size) }

  // The next row is at the end.
  var turns = List<Size>(), waiting = rows_of(every_box(rects), rects).reversed()
  while waiting.pop() is some(row) {
    invariant every box: Size {
      turns.count_of(box) + mentions(waiting, box) == Int(box < rects.size)
    }

    invariant every each in waiting { each.size > 0 }
    invariant waiting.sum(each => each.size) >= waiting.size

    // Each row is either used up or split.
    decreases 2 * waiting.sum(each => each.size) - waiting.size

    // A tall picture makes the rows beside it count as one. So if it stands alone at either end of
    // those, it keeps its place, and they're found again without it.
    columns = columns_of(row, rects)
    if columns is [[only], _, ..] and is_tall(only, row, rects) {
      turns.push(only)
      waiting.append(rows_of(joined(columns[1..]), rects).reversed())
    } else if columns is [.., _, [only]] and is_tall(only, row, rects) {
      waiting.push([only])
      waiting.append(rows_of(joined(columns[..columns.size - 1]), rects).reversed())
    } else {
      turns.append(joined(columns))
    }
  }

  turns
}

pub fn joined(groups: [List<Size>]) -> List<Size> {
  claim every box: Size { result.count_of(box) == mentions(groups, box) }
  claim result.size == groups.sum(group => group.size)

  var boxes = List<Size>()
  for group in groups { boxes.extend(group) }
  boxes
}

fn columns_within(groups: [Group], rects: [Rect]) -> List<Group> {
  claim every box: Size { mentions(result, box) == mentions(groups, box) }

  var columns = List<Group>()
  for group in groups { columns.append(columns_of(group, rects)) }
  columns
}
