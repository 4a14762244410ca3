import ./deck
import ./drawn { Cell, Many, Offers, Style, number_in, offered_layouts }
import ./layouts
import ./new_deck { NewDeck }
import ./output
import ./remodel
import ./report
import ./samples { picture, text }
import ./syntax { Paragraph }
import ./typeset

expect parse("(continued)").ending(2) == " (continued)"
expect parse(` (part  {n}) `).ending(12) == " (part  12)"
expect parse(`{n}/{n} {x} {N} { n } {{n}} {n`).ending(3) == ` 3/3 {x} {N} { n } {3} {n`
expect parse("\u{3000}続き\u{a0}").ending(2) == " 続き"

// Joiners and direction marks are part of ordinary words in some languages.
expect parse("a\u{200d}b\u{200f}").ending(2) == " a\u{200d}b\u{200f}"

expect parse([0x61, 0xff]) fails :not_utf8

test "refuses text that's blank" { expect parse(each("", " ", "   ", " \u{a0}")) fails :blank }

test "refuses a control character or a line break, wherever it is" {
  bad = each(
    "\t",
    "\n",
    "\r",
    "\u{0}",
    "\u{b}",
    "\u{c}",
    "\u{1b}",
    "\u{7f}",
    "\u{85}",
    "\u{9f}",
    "\u{2028}",
    "\u{2029}",
  )
  expect parse(each("", "a") + bad + each("", "b")) fails :has_control
}

// Adds " (2)" to a title in a slot of 2 lines of 9, and shows it with the lines that it takes.
// A slash separates paragraphs.
fn continued(words: Str) -> Text {
  theme = layouts.parse("layout L\ntitle t 0 0 9 9 lines 2 width 9")
  slot = theme.layouts[0].title else panic("it has a title slot")
  paragraphs = words.split('/').map(text => Paragraph { line: 1, text })
  title = with_ending(fill.whole(slot, paragraphs) else panic("the title fits"), " (2)")
  "{title.paragraphs.map(each => each.text).join("/")} in {title.used}"
}

test "the ending goes on the last paragraph, and its lines are counted" {
  expect continued("Terms") == "Terms (2) in 1"
  expect continued("Agenda") == "Agenda (2) in 2"
  expect continued("Our/Terms") == "Our/Terms (2) in 2"
}

test "only a title that ends with just the same isn't added to" {
  expect continued("A (2)") == "A (2) in 1"
  expect continued("A(2)") == "A(2) (2) in 1"
  expect continued("(2)") == "(2) (2) in 1"
  expect continued("A (3)") == "A (3) (2) in 1"
  expect continued("A (2)/B") == "A (2)/B (2) in 2"
}

test "a title with no room for the ending stays as it is" {
  expect continued("Our/Agenda") == "Our/Agenda in 2"
  expect continued("Next year's") == "Next year's in 2"
}

// What's typed after --continued, and what that should add to the given new slide of an old one.
table Wording | typed: Str {
  word        | "word"
  numbered    | ` {n} `
  twice       | `日本 {n}/{n} {x}`
}

fn Wording.ending(self, place: Int) -> Text {
  match self {
    :word => " word"
    :numbered => " {place}"
    :twice => " 日本 {place}/{place} \{x}"
  }
}

// A model of --continued, which edits the blocks of a deck that was written without it.
fn continued_by_hand(written: Str, wording: Wording) -> Text {
  var lines = written.lines().map(line => copy line), place = 0
  for block in NewDeck(written).blocks {
    if block.kind == "slide" {
      place = if block.words.has("continued") { place + 1 } else { 1 }
    }

    if block.kind != "repeated" { continue }
    slot = block.words[1]
    var held = copy block.paragraphs
    last = held.size - 1
    if held[last].ends_with(wording.ending(place)) { continue }
    held[last].add(wording.ending(place))
    room = slot.split(':').map(number_in)
    used = held.sum(each => typeset.lines_of(each, room[2])?.size else room[1] + 1)
    if used > room[1] { continue }
    lines[block.line - 1] = "  repeated title {slot} lines {used} of {room[1]}"
    lines[block.line + last] = "    | {held[last]}"
  }

  lines.map(line => "{line}\n").join("")
}

data Talk { title: Style, has_subtitle: Bool, title_length: Cell, items: Many, photos: Cell }
type Talks = List<Talk> where 1 <= it.size <= 3

fn Talk.source(self) -> Text {
  title = @title.around("T" + " word".repeat(@title_length))
  box = samples.heading(if @has_subtitle { "Above/{title}" } else { title })
  var source = "slide\n" + samples.marked("title", box)
  if @items > 0 {
    source.add(text("40 120 880 150", 18, samples.items(@items)))
  }

  for at in 0..@photos { source.add(picture("{at * 150} 300 140 100", "{at}.png")) }
  source
}

test "--continued changes nothing but the ends of repeated titles, and their lines" (
  talks: Talks,
  offers: Offers,
  wording: Wording,
) {
  source = deck.parse(talks.map(talk => talk.source()).join(""))
  theme = layouts.parse(offered_layouts(offers))
  plain = remodel.whole_deck(source, theme)
  with_option = remodel.whole_deck(source, theme, parse(wording.typed))
  expect output.deck_text(with_option) == continued_by_hand(output.deck_text(plain), wording)
  expect report.deck_text("a", "b", with_option, explain: true)
    == report.deck_text("a", "b", plain, explain: true)
}
