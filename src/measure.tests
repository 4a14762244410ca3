import unicode/wrapping
import ./typeset

expect line_count("one two", 7) == 1
expect line_count("one two", 6) == 2
expect line_count("abcdefghijk", 5) == 3
expect line_count("a bcdefgh i", 5) == 3
expect line_count("a", Int.max_value()) == 1

test "an item's lines hang clear of its indent and its marker" {
  expect line_count("- aaa bbb ccc", 9) == 2
  expect line_count("- aaa bbb ccc", 8) == 3
  expect line_count("  10. aaa bbb", 13) == 1
  expect line_count("  10. aaa bbb", 12) == 2
  expect line_count("\taaa bbb", 10) == 2
  expect line_count("    - a", 6) is none
}

test "runs of spaces, tabs and forced breaks take room too" {
  expect line_count("a    b", 6) == 1 and line_count("a    b", 5) == 2
  expect line_count("a\tb", 6) == 1 and line_count("a\tb", 5) == 2
  expect line_count("-   abc", 7) == 1 and line_count("-   abc", 6) == 2
  expect line_count("a\u{b}\u{b}b c\u{2028}d", 2) == 5
}

test "counts what's seen, and not bytes" {
  expect line_count("• cafe\u{301} été", 10) == 1
  expect line_count("日本語の文章", 5) == 3
  expect line_count("日", 1) is none
}

expect is_list_item("  - a") and is_list_item("12) a") and is_list_item("• a")

expect not is_list_item("-5% margin")
  and not is_list_item("1.5 million")
  and not is_list_item(". a")

type WordSize = Int where 1 <= it <= 8
type Width = Int where 8 <= it <= 30

test "agrees with the library's wrapping" (first: WordSize, others: List<WordSize>, width: Width) {
  text = "x".repeat(first) + others.map(size => " " + "x".repeat(size)).join("")
  expect line_count(text, width)
    == wrapping.at_spaces(text, F64(width), word => F64(word.size)).size
}

test "the lines always have room for all the letters" (sizes: List<u8>, width: Width) {
  text = sizes.map(size => "x".repeat(size)).join(" ")
  if text.starts_with(" ".repeat(width)) {
    expect line_count(text, width) is none  // The indent fills the line.
  } else {
    expect line_count(text, width) is some(count) and count * width >= text.count("x")
  }
}

table Start | text: Str {
  bare      | ""
  indented  | "  "
  tabbed    | "\t"
  dash      | "- "
  sub_item  | "  • "
  spaced    | "*   "
  numbered  | "12. "
  lettered  | "a) "
  tab_after | "3)\t"
}

table Piece | text: Str {
  letter    | "x"
  word      | " word"
  long_word | "abcdefghijk"
  space     | " "
  tab       | "\t"
  wide      | "日本"
  emoji     | "🎉"
  accent    | "e\u{301}"
  dash      | "-"
  vertical  | "\u{b}"
  feed      | "\u{c}"
  carriage  | "\r"
  next_line | "\u{85}"
  separator | "\u{2028}"
  paragraph | "\u{2029}"
}

type AnyWidth = Int where 1 <= it <= 24

test "counts the lines that a model sets" (start: Start, pieces: List<Piece>, width: AnyWidth) {
  text = start.text + pieces.map(piece => piece.text).join("")
  lines = typeset.lines_of(text, width)
  expect line_count(text, width) == lines?.size
  for line in lines else [] { expect typeset.width_of(line) <= width }
}
