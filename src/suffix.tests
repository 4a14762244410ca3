import ./layouts
import ./syntax { Paragraph }

expect parse("(continued)").ending(2) == " (continued)"
expect parse(` (part  {n}) `).ending(12) == " (part  12)"
expect parse(`{n}/{n} {x} {N} { n } {{n}} {n`).ending(3) == ` 3/3 {x} {N} { n } {3} {n`
expect parse("\u{3000}続き\u{a0}").ending(2) == " 続き"

// Joiners and direction marks are part of ordinary words in some languages.
expect parse("a\u{200d}b\u{200f}").ending(2) == " a\u{200d}b\u{200f}"

expect parse([0x61, 0xff]) fails :not_utf8

test "refuses text that's blank" { expect parse(each("", " ", "   ", " \u{a0}")) fails :blank }

test "refuses a control character or a line break, wherever it is" {
  bad = each(
    "\t",
    "\n",
    "\r",
    "\u{0}",
    "\u{b}",
    "\u{c}",
    "\u{1b}",
    "\u{7f}",
    "\u{85}",
    "\u{9f}",
    "\u{2028}",
    "\u{2029}",
  )
  expect parse(each("", "a") + bad + each("", "b")) fails :has_control
}

// Adds " (2)" to a title in a slot of 2 lines of 9, and shows it with the lines that it takes.
// A slash separates paragraphs.
fn continued(words: Str) -> Text {
  theme = layouts.parse("layout L\ntitle t 0 0 9 9 lines 2 width 9")
  slot = theme.layouts[0].title else panic("it has a title slot")
  paragraphs = words.split('/').map(text => Paragraph { line: 1, text })
  title = with_ending(fill.whole(slot, paragraphs) else panic("the title fits"), " (2)")
  "{title.paragraphs.map(each => each.text).join("/")} in {title.used}"
}

test "the ending goes on the last paragraph, and its lines are counted" {
  expect continued("Terms") == "Terms (2) in 1"
  expect continued("Agenda") == "Agenda (2) in 2"
  expect continued("Our/Terms") == "Our/Terms (2) in 2"
}

test "only a title that ends with just the same isn't added to" {
  expect continued("A (2)") == "A (2) in 1"
  expect continued("A(2)") == "A(2) (2) in 1"
  expect continued("(2)") == "(2) (2) in 1"
  expect continued("A (3)") == "A (3) (2) in 1"
  expect continued("A (2)/B") == "A (2)/B (2) in 2"
}

test "a title with no room for the ending stays as it is" {
  expect continued("Our/Agenda") == "Our/Agenda in 2"
  expect continued("Next year's") == "Next year's in 2"
}
