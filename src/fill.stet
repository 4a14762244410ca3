// Text in a slot. All placed text goes through Fill, whose claim keeps it within the slot.
import ./deck { TextBox }
import ./layouts { TextSlot }
import ./measure
import ./syntax { Paragraph }
import ./tally { Piece }

pub spec fn lines_in(paragraph: Paragraph, slot: TextSlot) -> Int {
  measure.line_count(paragraph.text, slot.width) else slot.lines + 1
}

pub spec fn total_lines(paragraphs: [Paragraph], slot: TextSlot) -> Int {
  paragraphs.sum(paragraph => lines_in(paragraph, slot))
}

pub type Fill {
  pub readonly slot: TextSlot,
  pub readonly paragraphs: List<Paragraph>,
  pub readonly used: Int,
}
  // No slot gets more lines than it holds.
  claim 0 <= @used <= @slot.lines
  claim @used == total_lines(@paragraphs, @slot)

pub fn Fill.empty(slot: TextSlot) -> Fill { Fill { slot, paragraphs: [], used: 0 } }

// Adds the paragraph if there's room for it, and says whether there was.
pub fn Fill.add(edit self, paragraph: Paragraph) -> Bool {
  claim result == (old @used + lines_in(paragraph, @slot) <= @slot.lines)
  claim @paragraphs == if result { old @paragraphs + [paragraph] } else { old @paragraphs }
  claim @slot == old @slot

  needed = measure.line_count(paragraph.text, @slot.width) else return false
  if needed > @slot.lines - @used { return false }
  @paragraphs.push(paragraph)
  @used += needed
  true
}

// Adds paragraphs while there's room, and says whether there was for all of them.
pub fn Fill.add_all(edit self, paragraphs: [Paragraph]) -> Bool {
  claim result == (old @used + total_lines(paragraphs, @slot) <= @slot.lines)
  claim if result { @paragraphs == old @paragraphs + paragraphs }
  claim @slot == old @slot

  for paragraph in paragraphs {
    if not @add(paragraph) { return false }
  }

  true
}

// Puts all of the paragraphs in the slot, or returns none if they don't fit.
pub fn whole(slot: TextSlot, paragraphs: [Paragraph]) -> Fill? {
  claim (result is not none) == (total_lines(paragraphs, slot) <= slot.lines)
  claim if result is some(filled) { filled.paragraphs == paragraphs and filled.slot == slot }

  var filled = Fill.empty(slot)
  if filled.add_all(paragraphs) { filled } else { none }
}

pub spec fn text_of(boxes: [TextBox]) -> [Paragraph] { boxes.flat_map(box => box.paragraphs) }

// Does the same for the text of several boxes, without first copying it into one list.
pub fn from_boxes(slot: TextSlot, boxes: [TextBox]) -> Fill? {
  claim (result is not none) == (total_lines(text_of(boxes), slot) <= slot.lines)
  claim if result is some(filled) { filled.paragraphs == text_of(boxes) and filled.slot == slot }
  claim every piece: Piece {
    result is none or piece.in_fill(result) == piece.in_boxes(boxes)
  }

  var filled = Fill.empty(slot)
  for at, box in boxes {
    invariant filled.slot == slot and filled.paragraphs == text_of(boxes[..at])

    if not filled.add_all(box.paragraphs) { return none }
  }

  filled
}

pub fn holds(slot: TextSlot, paragraph: Paragraph) -> Bool {
  measure.line_count(paragraph.text, slot.width) is some(needed) and needed <= slot.lines
}
