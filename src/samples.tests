// Builds the text of small decks for tests, and takes it through the program.
import ./deck { Deck, Slide }
import ./layouts
import ./remodel { Remodeled }
import ./repeats { Repeats }
import ./roles { Roles }
import ./syntax { Mistake }

// `place` is the box's left edge, top edge, width and height. A slash separates paragraphs.
pub fn text(place: Str, font: Int, words: Str) -> Text {
  "text {place} font {font}\n" + words.split('/').map(each => "| {each}\n").join("")
}

pub fn picture(place: Str, file: Str) -> Text { "picture {place} {file}\n" }

pub fn heading(words: Str) -> Text { text("40 30 880 60", 32, words) }

// Returns "- 1/- 2/…".
pub fn items(count: Size) -> Text { List.filled_by(count, at => "- {at + 1}").join("/") }

// Puts `as ROLE` after a box's first line.
pub fn marked(role: Str, box: Str) -> Text {
  (first, some(rest)) = box.cut('\n') else panic("a box ends its line")
  "{first}\nas {role}\n{rest}"
}

// `boxes` are the lines of the deck's first slide, and more slides may follow them.
pub fn deck_of(boxes: Str, size: Str? = none) -> Deck {
  deck.parse("{size.map(points => "size {points}\n") else ""}slide\n{boxes}")
}

// This and the next two return the first slide as it's read, given its roles, and remodeled.
pub fn slide_of(boxes: Str) -> Slide { deck_of(boxes).slides[0] }

pub fn inferred(boxes: Str) -> Roles {
  source = deck_of(boxes)
  roles.infer(source.slides[0], source.canvas, Repeats(source))
}

pub fn remodeled(boxes: Str, theme: Str, size: Str? = none) -> Remodeled {
  remodel.whole_deck(deck_of(boxes, size), layouts.parse(theme))[0]
}

// Returns the line and the message that `parse` refuses the source with, or "accepted".
pub fn refusal<T: Owned>(parse: fn(Str) -> T fails Mistake, source: Str) -> Text {
  _ = parse(source) catch e { return "{e.line}: {e.message}" }
  "accepted"
}
