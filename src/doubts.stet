// Says where the order that a slide's boxes are read in is only a guess.
import ./captions { Figure }
import ./deck { TextBox }
import ./geometry { Rect }
import ./order { Group, columns_of, every_box, is_tall, joined, rows_of, sections_of }

pub table Puzzle | message: Str {
  overlap        | "overlap, and were read from the top"
  grid           | "line up in both rows and columns, and were read by columns"
  tangle         | "are side by side within a column, and were read from the top"
  staggered      | "are staggered, and were read from the top"
  misaligned     | "are in rows that don't line up, and were read from the top"
  on_picture     | "are a picture and text that lay on it, and were separated"
  caption        | "are a caption and the pictures that it could belong to"
  parted         | "are a picture and text that were parted"
}

// `lines` are where the boxes are in the deck's file.
pub data Doubt { puzzle: Puzzle, lines: List<Int> }

fn overlaps(a: Rect, b: Rect) -> Bool { a.across().meets(b.across()) and a.down().meets(b.down()) }

pub fn about_order(texts: [TextBox], figures: [Figure]) -> List<Doubt> {
  rects = texts.map(box => box.rect)
  sections = sections_of(every_box(rects), rects)
  var found = section_doubts(sections, texts, rects)
  found.append(hidden_grids(found, texts, rects))
  about_pictures = picture_doubts(texts, figures)
  for extra in misaligned_rows(sections, texts, rects) + backward_steps(sections, texts, rects) {
    if not extra.is_covered_by(found) and not extra.is_covered_by(about_pictures) {
      found.push(extra)
    }
  }

  found + about_pictures
}

fn Doubt.is_covered_by(self, others: [Doubt]) -> Bool {
  others.any(other => @lines.all(line => other.lines.has(line)))
}

fn section_doubts(sections: [Group], texts: [TextBox], rects: [Rect]) -> List<Doubt> {
  var found = List<Doubt>()
  for at, section in sections {
    if at > 0 and is_staggered(sections[at - 1], section, rects) {
      found.push(doubt(:staggered, sections[at - 1] + section, texts))
    }

    columns = columns_of(section, rects)
    if columns.size > 1 and is_grid(section, texts, rects) {
      found.push(doubt(:grid, section, texts))
    }

    for column in columns {
      for row in rows_of(column, rects) {
        if row.size == 1 { continue }
        found.push(doubt(if is_side_by_side(row, rects) { :tangle } else { :overlap }, row, texts))
      }
    }
  }

  found
}

// A tall box makes the rows beside it count as one, so grids are looked for again without those.
fn hidden_grids(found: [Doubt], texts: [TextBox], rects: [Rect]) -> List<Doubt> {
  short = rows_of(every_box(rects), rects)
    .flat_map(row => row.filter(box => not is_tall(box, row, rects)))
  if short.size == rects.size { return [] }
  reported = Set.of(found.filter(each => each.puzzle is :grid).flat_map(each => each.lines))
  sections_of(short, rects)
    .filter(section => {
      is_grid(section, texts, rects)
        and not joined(full_rows(section, rects)).all(cell => reported.has(texts[cell].line))
    })
    .map(section => doubt(:grid, section, texts))
}

// Where one section ends with boxes side by side and the next begins so, each of the upper boxes
// may have been meant to go with one beneath it.
fn misaligned_rows(sections: [Group], texts: [TextBox], rects: [Rect]) -> List<Doubt> {
  var found = List<Doubt>()
  for at in 1..sections.size {
    upper = rows_of(sections[at - 1], rects).last() else panic("no section is empty")
    lower = rows_of(sections[at], rects)[0]
    if is_side_by_side(upper, rects) and is_side_by_side(lower, rects) {
      found.push(doubt(:misaligned, upper + lower, texts))
    }
  }

  found
}

// Finds each box that's read straight after one that's wholly higher and wholly to its right.
fn backward_steps(sections: [Group], texts: [TextBox], rects: [Rect]) -> List<Doubt> {
  var found = List<Doubt>(), previous: (Size, Size)? = none
  columns = sections.map(section => columns_of(section, rects))
  for section in 0..sections.size {
    for box in joined(columns[section]) {
      if previous is some((upper, upper_section))
          and rects[upper].down().end <= rects[box].down().start
          and is_staggered([upper], [box], rects)
          and not spans_headed_columns(upper, columns[section], texts)
          and not spans_headed_columns(box, columns[upper_section], texts) {
        found.push(doubt(:staggered, [upper, box], texts))
      }

      previous = (box, section)
    }
  }

  found
}

// A line above or beneath tidy columns is read in its turn, even if it only spans some of them. One
// that lies between two could be a step in a timeline.
fn spans_headed_columns(line: Size, columns: [Group], texts: [TextBox]) -> Bool {
  across = texts[line].rect.across()
  columns.all(column => column is [first, next, ..] and texts[first].could_head(texts[next]))
    and columns.count(column => column.any(box => texts[box].rect.across().meets(across))) > 1
}

fn is_side_by_side(row: [Size], rects: [Rect]) -> Bool { columns_of(row, rects).size > 1 }

fn doubt(puzzle: Puzzle, boxes: [Size], texts: [TextBox]) -> Doubt {
  Doubt { puzzle, lines: boxes.map(box => texts[box].line).sorted() }
}

// The lower section is wholly to the left, so it might be the first of two columns.
fn is_staggered(upper: [Size], lower: [Size], rects: [Rect]) -> Bool {
  left_edge = upper.map(box => rects[box].across().start).min() else return false
  lower.all(box => rects[box].across().end <= left_edge)
}

fn full_rows(section: [Size], rects: [Rect]) -> List<Group> {
  rows_of(section, rects).filter(row => is_side_by_side(row, rects))
}

// Two full rows could be read across. But one row under larger headings is plainly columns.
fn is_grid(section: [Size], texts: [TextBox], rects: [Rect]) -> Bool {
  rows = full_rows(section, rects)
  [headings, cells] = rows else return rows.size > 2
  not headings.all(heading => cells.all(cell => texts[heading].font > texts[cell].font))
}

fn picture_doubts(texts: [TextBox], figures: [Figure]) -> List<Doubt> {
  var found = List<Doubt>(), piled_lines = List<Int>()
  for figure in figures {
    picture = figure.picture
    labels = texts.filter(box => overlaps(box.rect, picture.rect)).map(box => box.line)
    if not labels.is_empty() {
      found.push(Doubt { puzzle: :on_picture, lines: (labels + [picture.line]).sorted() })
    }

    if figures.any(
      other => other.picture.line != picture.line and overlaps(other.picture.rect, picture.rect)
    ) {
      piled_lines.push(picture.line)
    }
  }

  if not piled_lines.is_empty() { found.push(Doubt { puzzle: :overlap, lines: piled_lines }) }
  found
}
