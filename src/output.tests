// Generates decks and layouts, and checks the rules on the text that's written for them.
import unicode
import unicode/wrapping
import ./audit
import ./deck
import ./drawn { Cell, Few, Many, Part, Place, Style, layouts_of, number_in }
import ./layouts
import ./new_deck { NewDeck }
import ./samples { picture, text }
import ./themes { company_layouts }
import ./typeset

// A box's paragraphs take turns at its two styles.
type Item =
  | words(Place, Few, Many, [Style; 2])
  | photo(Place)
  | captioned(Place, Few, Style)
  | footer(Cell, Style)
  | note
  | new_slide

// Every piece of text has its own name, such as s2n7p0 for slide 2, item 7, paragraph 0.
fn name_in(paragraph: Str) -> Str {
  start = paragraph.find('s') else panic("it has no name")
  paragraph[start..paragraph.skip(start, name_letters)]
}

const name_letters = ascii_set("snp0123456789")

data Sample { source: Text = "slide\n", texts: List<Text> = [], notes: List<Text> = [] }

fn sample_of(items: [Item]) -> Sample {
  var sample = Sample {}, slide = 1
  for at, item in items {
    name = "s{slide}n{at}"
    match item {
      :words(place, size, count, styles) => {
        paragraphs = List.filled_by(count, p => {
          styles[p % 2].around("{name}p{p}" + " word".repeat((at + p) % 4))
        })

        sample.source.add(text(place.numbers(), size * 9, paragraphs.join("/")))
        sample.texts.extend(paragraphs)
      }
      :photo(place) => sample.source.add(picture(place.numbers(), "{name}.png"))
      :captioned(place, length, style) => {
        caption = style.around("{name}p0" + " word".repeat(length))
        below = "{place.column * 200} {place.row * 95 + place.rows * 70 + 2} 150 15"
        sample.source.add(picture(place.numbers(), "{name}.png") + text(below, 10, caption))
        sample.texts.push(caption)
      }
      :footer(column, style) => {
        sample.source.add(text("{column * 150} 515 140 15", 9, style.around("{name}p0")))
        sample.texts.push(style.around("{name}p0"))
      }
      :note => {
        sample.source.add("notes\n| {name}p0\n")
        sample.notes.push("{name}p0")
      }
      :new_slide => {
        sample.source.add("slide\n")
        slide += 1
      }
    }
  }

  sample
}

// The text fits its slot, and the header, which ends as in "lines 2 of 8", tells the truth.
fn check_lines(held: [Text], lines: Int, width: Int, header: [Text]) {
  expect wrapping.at_spaces(
    held.join("\n"),
    F64(width),
    word => F64(unicode.display_width(word)),
  ).size <= lines
  used = held.sum(each => typeset.lines_of(each, width)?.size else lines + 1)
  expect used <= lines
  expect header.last_items(4).join(" ") == "lines {used} of {lines}"
}

fn check_rules(items: [Item], parts: [Part]) {
  sample = sample_of(items)
  source = deck.parse(sample.source)
  slides = remodel.whole_deck(source, layouts.parse(layouts_of(parts)))
  for at, slide in source.slides {
    expect audit.keeps_text(slide, slides[at]) and audit.accounts_for_the_rest(slide, slides[at])
  }

  written = NewDeck(deck_text(slides))
  var texts = List<Text>(), notes = List<Text>(), title = List<Text>(), used_slots = Set<Text>()
  var origin = 0, is_continuation = false, last_placed = Map<Text, Int>()
  for block in written.blocks {
    held = block.paragraphs
    words = block.words
    for each in held { expect name_in(each).starts_with("s{origin}n") }
    match block.kind {
      "slide" => {
        is_continuation = words.has("continued")
        if not is_continuation {
          origin += 1
          title.clear()
        }

        expect number_in(words[2]) == origin
        used_slots = Set()
      }
      "notes" => {
        expect not is_continuation
        notes.extend(held)
      }
      "repeated" => expect is_continuation and held == title
      "title" => title = copy held
      else => {}
    }

    if block.kind is not "notes" | "repeated" { texts.extend(held) }
    if words.first_where(word => word.has(':')) is some(slot) {
      expect not used_slots.has(slot)
      used_slots.add(slot)
      room = slot.split(':').map(number_in)
      check_lines(held, room[1], room[2], words)

      // A box's paragraphs are placed in their own order.
      for each in held {
        (box, some(number)) = name_in(each).cut('p') else panic("it has no name")
        if block.kind == "repeated" { continue }
        expect last_placed.get(box) is not some(before) or before < number_in(number)
        last_placed[box] = number_in(number)
      }
    }
  }

  expect origin == 1 + items.count(item => item is :new_slide)
  expect texts.sorted() == sample.texts.sorted()
  expect notes == sample.notes

  // A caption comes straight after its picture, whether they're placed or not.
  for figure in slides.flat_map(slide => slide.roles.figures) {
    expect written.caption_of(figure.picture.file)
      == audit.caption_of(figure).map(each => each.text)
  }
}

test "the rules hold for any deck on any layouts" (items: List<Item>, parts: List<Part>) {
  check_rules(items, parts)
}

test "the example's layouts leave no paragraph or picture unplaced" (items: List<Item>) {
  source = deck.parse(sample_of(items).source)
  for slide in remodel.whole_deck(source, layouts.parse(company_layouts())) {
    expect not slide.unplaced.any(item => item.reason is :body | :picture | :caption)
  }
}
