// Small types that Stet draws values of, and the layouts that tests make from them.
import ./layouts { TextSlot }
import ./syntax { Paragraph }
import ./typeset

pub type Cell = Int where 0 <= it <= 5
pub type Few = Int where 1 <= it <= 4
pub type Many = Int where 0 <= it <= 12

pub data Place { column: Cell, row: Cell, columns: Few, rows: Few }
pub data Room { place: Place, lines: Few, width: Few }

pub table Style | before: Str | after: Str {
  plain         | ""          | ""
  item          | "- "        | ""
  sub_item      | "  • "      | ""
  numbered      | "\t10. "    | "\tcafe\u{301}"
  wide          | ""          | " 日本語日本語🎉"
  broken        | ""          | "\u{b}next"
  lead_in       | ""          | ":"
  mixed         | " 2) "      | "   日本\u{2028} 語"
}

pub fn Style.around(self, words: Str) -> Text { "{@before}{words}{@after}" }

pub type Part = title(Room) | body(Room) | frame(Place, Room?) | small_print(Room) | new_layout

pub fn Place.numbers(self) -> Text { "{@column * 200} {@row * 95} {@columns * 150} {@rows * 70}" }
fn Room.numbers(self) -> Text { "{@place.numbers()} lines {@lines} width {@width * 12}" }

// A slot's name gives its room, as in 5:3:24 for part 5, with 3 lines of 24 characters.
pub fn layouts_of(parts: [Part]) -> Text {
  var source = "layout first\n", has_title = false
  for at, part in parts {
    match part {
      :title(room) => {
        if not has_title { source.add(slot_line("title", at, room)) }
        has_title = true
      }
      :body(room) => source.add(slot_line("body", at, room))
      :small_print(room) => source.add(slot_line("footer", at, room))
      :frame(place, caption) => {
        source.add("picture {at} {place.numbers()}\n")
        if caption is some(room) { source.add(slot_line("caption", at, room)) }
      }
      :new_layout => {
        source.add("layout {at}\n")
        has_title = false
      }
    }
  }

  source
}

fn slot_line(kind: Str, at: Int, room: Room) -> Text {
  "{kind} {at}:{room.lines}:{room.width * 12} {room.numbers()}\n"
}

pub fn number_in(word: Str) -> Int { word.to_int() else panic("not a number") }

// Text that's too wide for the slot counts as too long for it.
pub fn lines_needed(paragraphs: [Paragraph], slot: TextSlot) -> Int {
  paragraphs.sum(each => typeset.lines_of(each.text, slot.width)?.size else slot.lines + 1)
}

// A layout. Its title slot may be too small for the title, but a body slot always holds an item.
pub data Offer { title: Room?, body: Room?, frames: Cell }
pub type Offers = List<Offer> where 1 <= it.size <= 5

pub fn offered_layouts(offers: [Offer]) -> Text {
  var source = ""
  for at, offer in offers {
    source.add("layout {at}\n")
    if offer.title is some(room) { source.add(slot_line("title", 0, room)) }
    if offer.body is some(room) { source.add(slot_line("body", 1, room)) }
    for frame in 0..offer.frames { source.add("picture {frame} {frame * 150} 300 140 100\n") }
  }

  source
}
