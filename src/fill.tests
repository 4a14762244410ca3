import ./geometry { Rect }

test "a slot is filled to its last line, and no further" {
  rect = Rect { left: 0, top: 0, width: 1, height: 1 }
  slot = TextSlot { name: "body", rect, lines: 3, width: 5 }
  short = Paragraph { line: 1, text: "one" }
  long = Paragraph { line: 2, text: "one two" }
  expect whole(slot, [long, short])?.used == 3
  expect whole(slot, [long, long]) is none
  expect holds(slot, Paragraph { line: 3, text: "one two three" })
  expect not holds(slot, Paragraph { line: 3, text: "one two three four" })
}
