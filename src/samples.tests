// Builds the text of small decks for tests.

// `place` is the box's left edge, top edge, width and height. A slash separates paragraphs.
pub fn text(place: Str, font: Int, words: Str) -> Text {
  "text {place} font {font}\n" + words.split('/').map(each => "| {each}\n").join("")
}

pub fn picture(place: Str, file: Str) -> Text { "picture {place} {file}\n" }

pub fn heading(words: Str) -> Text { text("40 30 880 60", 32, words) }

const company: [u8] = embed "../examples/company.layouts"

pub fn company_layouts() -> Text { company.utf8_lossy() }

// Returns "- 1/- 2/…".
pub fn items(count: Size) -> Text { List.filled_by(count, at => "- {at + 1}").join("/") }

// Puts `as ROLE` after a box's first line.
pub fn marked(role: Str, box: Str) -> Text {
  (first, some(rest)) = box.cut('\n') else panic("a box ends its line")
  "{first}\nas {role}\n{rest}"
}
