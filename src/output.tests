// Generates decks and layouts, and checks the rules on the text that's written for them.
import tasks
import unicode
import unicode/wrapping
import ./audit
import ./deck
import ./drawn {
  Cell, Few, Many, Offers, Part, Place, Style, layouts_of, number_in, offered_layouts,
}
import ./layouts
import ./new_deck { NewDeck }
import ./report
import ./samples { picture, remodeled, text }
import ./suffix
import ./themes { company_layouts }
import ./typeset

// A box's paragraphs take turns at its two styles.
type Item =
  | words(Place, Few, Many, [Style; 2])
  | photo(Place)
  | captioned(Place, Few, Style)
  | footer(Cell, Style)
  | note
  | new_slide

// Every piece of text has its own name, such as s2n7p0 for slide 2, item 7, paragraph 0.
fn name_in(paragraph: Str) -> Str {
  start = paragraph.find('s') else panic("it has no name")
  paragraph[start..paragraph.skip(start, name_letters)]
}

const name_letters = ascii_set("snp0123456789")

data Sample { source: Text = "slide\n", texts: List<Text> = [], notes: List<Text> = [] }

fn sample_of(items: [Item]) -> Sample {
  var sample = Sample {}, slide = 1
  for at, item in items {
    name = "s{slide}n{at}"
    match item {
      :words(place, size, count, styles) => {
        paragraphs = List.filled_by(count, p => {
          styles[p % 2].around("{name}p{p}" + " word".repeat((at + p) % 4))
        })

        sample.source.add(text(place.numbers(), size * 9, paragraphs.join("/")))
        sample.texts.extend(paragraphs)
      }
      :photo(place) => sample.source.add(picture(place.numbers(), "{name}.png"))
      :captioned(place, length, style) => {
        caption = style.around("{name}p0" + " word".repeat(length))
        below = "{place.column * 200} {place.row * 95 + place.rows * 70 + 2} 150 15"
        sample.source.add(picture(place.numbers(), "{name}.png") + text(below, 10, caption))
        sample.texts.push(caption)
      }
      :footer(column, style) => {
        sample.source.add(text("{column * 150} 515 140 15", 9, style.around("{name}p0")))
        sample.texts.push(style.around("{name}p0"))
      }
      :note => {
        sample.source.add("notes\n| {name}p0\n")
        sample.notes.push("{name}p0")
      }
      :new_slide => {
        sample.source.add("slide\n")
        slide += 1
      }
    }
  }

  sample
}

// The text fits its slot, and the header, which ends as in "lines 2 of 8", tells the truth.
fn check_lines(held: [Text], lines: Int, width: Int, header: [Text]) {
  expect wrapping.at_spaces(
    held.join("\n"),
    F64(width),
    word => F64(unicode.display_width(word)),
  ).size <= lines
  used = held.sum(each => typeset.lines_of(each, width)?.size else lines + 1)
  expect used <= lines
  expect header.last_items(4).join(" ") == "lines {used} of {lines}"
}

fn check_rules(items: [Item], parts: [Part]) {
  sample = sample_of(items)
  source = deck.parse(sample.source)
  slides = remodel.whole_deck(source, layouts.parse(layouts_of(parts)))
  for at, slide in source.slides {
    expect audit.keeps_text(slide, slides[at]) and audit.accounts_for_the_rest(slide, slides[at])
  }

  written = NewDeck(deck_text(slides))
  var texts = List<Text>(), notes = List<Text>(), title = List<Text>(), used_slots = Set<Text>()
  var origin = 0, is_continuation = false, last_placed = Map<Text, Int>()
  for block in written.blocks {
    held = block.paragraphs
    words = block.words
    for each in held { expect name_in(each).starts_with("s{origin}n") }
    match block.kind {
      "slide" => {
        is_continuation = words.has("continued")
        if not is_continuation {
          origin += 1
          title.clear()
        }

        expect number_in(words[2]) == origin
        used_slots = Set()
      }
      "notes" => {
        expect not is_continuation
        notes.extend(held)
      }
      "repeated" => expect is_continuation and held == title
      "title" => title = copy held
      else => {}
    }

    if block.kind is not "notes" | "repeated" { texts.extend(held) }
    if words.first_where(word => word.has(':')) is some(slot) {
      expect not used_slots.has(slot)
      used_slots.add(slot)
      room = slot.split(':').map(number_in)
      check_lines(held, room[1], room[2], words)

      // A box's paragraphs are placed in their own order.
      for each in held {
        (box, some(number)) = name_in(each).cut('p') else panic("it has no name")
        if block.kind == "repeated" { continue }
        expect last_placed.get(box) is not some(before) or before < number_in(number)
        last_placed[box] = number_in(number)
      }
    }
  }

  expect origin == 1 + items.count(item => item is :new_slide)
  expect texts.sorted() == sample.texts.sorted()
  expect notes == sample.notes

  // A caption comes straight after its picture, whether they're placed or not.
  for figure in slides.flat_map(slide => slide.roles.figures) {
    expect written.caption_of(figure.picture.file)
      == audit.caption_of(figure).map(each => each.text)
  }
}

test "the rules hold for any deck on any layouts" (items: List<Item>, parts: List<Part>) {
  check_rules(items, parts)
}

test "the example's layouts leave no paragraph or picture unplaced" (items: List<Item>) {
  source = deck.parse(sample_of(items).source)
  for slide in remodel.whole_deck(source, layouts.parse(company_layouts())) {
    expect not slide.unplaced.any(item => item.reason is :body | :picture | :caption)
  }
}

// A photo with one to three boxes beneath it, each no larger than the last and within its reach.
data Card { first: CardLine, second: CardLine?, third: CardLine? }
data CardLine { gap: Many, is_smaller: Bool, length: Few }
type Cards = List<Card> where it.size <= 8

fn Card.lines(self) -> List<CardLine> { [some(@first), @second, @third].filter_map(line => line) }

test "each photo keeps all of the lines beneath it" (cards: Cards, parts: List<Part>?) {
  var source = "", captions = List<List<Text>>()
  for at, card in cards {
    left = 20 + at % 4 * 230
    var top = 20 + at / 4 * 230, font = 14, caption = List<Text>()
    source.add(picture("{left} {top} 200 100", "{at}.png"))
    top += 100
    for number, line in card.lines() {
      if line.is_smaller { font -= 1 }
      words = "c{at}p{number}" + " word".repeat(line.length)
      source.add(text("{left} {top + line.gap} 200 18", font, words))
      caption.push(words)
      top += line.gap + 18
    }

    captions.push(caption)
  }

  theme = parts.map(each => layouts_of(each)) else company_layouts()
  written = NewDeck(deck_text([remodeled(source, theme)]))
  for at, caption in captions { expect written.caption_of("{at}.png") == caption }
}

// What's typed after --continued, and what that should add to the given new slide of an old one.
table Wording | typed: Str {
  word        | "word"
  numbered    | ` {n} `
  twice       | `日本 {n}/{n} {x}`
}

fn Wording.ending(self, place: Int) -> Text {
  match self {
    :word => " word"
    :numbered => " {place}"
    :twice => " 日本 {place}/{place} \{x}"
  }
}

// A model of --continued, which edits the blocks of a deck that was written without it.
fn continued_by_hand(written: Str, wording: Wording) -> Text {
  var lines = written.lines().map(line => copy line), place = 0
  for block in NewDeck(written).blocks {
    if block.kind == "slide" {
      place = if block.words.has("continued") { place + 1 } else { 1 }
    }

    if block.kind != "repeated" { continue }
    slot = block.words[1]
    var held = copy block.paragraphs
    last = held.size - 1
    if held[last].ends_with(wording.ending(place)) { continue }
    held[last].add(wording.ending(place))
    room = slot.split(':').map(number_in)
    used = held.sum(each => typeset.lines_of(each, room[2])?.size else room[1] + 1)
    if used > room[1] { continue }
    lines[block.line - 1] = "  repeated title {slot} lines {used} of {room[1]}"
    lines[block.line + last] = "    | {held[last]}"
  }

  lines.map(line => "{line}\n").join("")
}

data Talk { title: Style, has_subtitle: Bool, title_length: Cell, items: Many, photos: Cell }
type Talks = List<Talk> where 1 <= it.size <= 3

fn Talk.source(self) -> Text {
  title = @title.around("T" + " word".repeat(@title_length))
  box = samples.heading(if @has_subtitle { "Above/{title}" } else { title })
  var source = "slide\n" + samples.marked("title", box)
  if @items > 0 {
    source.add(text("40 120 880 150", 18, samples.items(@items)))
  }

  for at in 0..@photos { source.add(picture("{at * 150} 300 140 100", "{at}.png")) }
  source
}

test "--continued changes nothing but the ends of repeated titles, and their lines" (
  talks: Talks,
  offers: Offers,
  wording: Wording,
) {
  source = deck.parse(talks.map(talk => talk.source()).join(""))
  theme = layouts.parse(offered_layouts(offers))
  plain = remodel.whole_deck(source, theme)
  continued = remodel.whole_deck(source, theme, suffix.parse(wording.typed))
  expect deck_text(continued) == continued_by_hand(deck_text(plain), wording)
  expect report.deck_text("a", "b", continued, explain: true)
    == report.deck_text("a", "b", plain, explain: true)
}

const example: [u8] = embed "../examples/sales.deck"

// Changes one byte of the source, or cuts it off there.
fn damaged(source: [u8], position: u16, new_byte: u8?) -> Text {
  var bytes = copy source
  at = Int(position) % bytes.size
  if new_byte is some(byte) { bytes[at] = byte } else { bytes.truncate(at) }
  bytes.utf8_lossy()
}

test "damaged input is refused or remodeled" (in_deck: Bool, position: u16, new_byte: u8?) {
  intact = company_layouts()
  source = deck.parse(
    if in_deck { damaged(example, position, new_byte) } else { example.utf8_lossy() }
  ) catch _ {
    return
  }

  theme = layouts.parse(
    if in_deck { intact } else { damaged(intact, position, new_byte) }
  ) catch _ {
    return
  }

  _ = tasks.isolated(
    limits: tasks.Limits { cpu: :total(5s), memory: 1 << 28 },
    () => deck_text(remodel.whole_deck(source, theme)).size,
  )
}
