// Reads a slide's body text, down its columns or, if it's marked `read by rows`, across.
import ./aside { Unplaced, has_room_for }
import ./captions { Figure }
import ./deck { Slide, TextBox }
import ./layouts { Layout }
import ./pour { Stream }
import ./rows { Row }
import ./tally { Piece, times_unplaced }

pub data Reading {
  // The text that's to be placed, in order.
  streams: List<Stream>,
  // The rows that stand for the body's boxes, if it was read by rows.
  rows: List<Row> = [],
  // The lines of the boxes, a column at a time and in the order that they were read.
  columns: List<List<Int>>,
  // The boxes whose order was only guessed. No others can be in doubt.
  loose_boxes: [TextBox] = [],
}

pub spec fn is_as_marked(found: [Row], boxes: [TextBox], slide: Slide) -> Bool {
  if slide.is_read_by_rows {
    every piece: Piece { piece.in_cells(found) == piece.in_boxes(boxes) }
  } else {
    found.is_empty()
  }
}

// Sets aside the paragraphs and the rows that no layout could hold.
pub fn of_body(
  slide: Slide,
  boxes: [TextBox],
  layouts: [Layout],
  edit unplaced: List<Unplaced>,
) -> Reading {
  claim is_as_marked(result.rows, boxes, slide)
  claim every figure: Figure {
    times_unplaced(figure, unplaced) == times_unplaced(figure, old unplaced)
  }

  claim every piece: Piece {
    piece.in_streams(result.streams) + piece.in_unplaced(unplaced)
      == piece.in_boxes(boxes) + piece.by_joining(result.rows) + piece.in_unplaced(old unplaced)
  }

  claim every piece: Piece {
    if has_room_for(layouts, piece) {
      piece.in_streams(result.streams) == piece.in_boxes(boxes) + piece.by_joining(result.rows)
    }
  }

  if slide.is_read_by_rows {
    across(boxes, layouts, edit unplaced)
  } else {
    down(boxes, layouts, edit unplaced)
  }
}

fn down(boxes: [TextBox], layouts: [Layout], edit unplaced: List<Unplaced>) -> Reading {
  streams = aside.placeable_text(boxes, layouts, edit unplaced)
  columns =
    streams.chunks_by(stream => stream.column).map(column => column.map(stream => stream.box.line))
  Reading { streams, columns, loose_boxes: boxes }
}

// The rows are placed as one box, so they're one column unless all of them were set aside.
fn across(boxes: [TextBox], layouts: [Layout], edit unplaced: List<Unplaced>) -> Reading {
  found = rows.read(boxes)
  whole = rows.as_one_box(found) else return Reading { streams: [], columns: [] }
  streams = aside.placeable_text([whole], layouts, edit unplaced)
  columns: List<List<Int>> = if streams.is_empty() { [] } else { [rows.box_lines(found)] }
  Reading { streams, rows: found, columns }
}
