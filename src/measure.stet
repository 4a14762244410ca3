// How many lines a paragraph takes in a slot.
import unicode

const tab_width = 4
const bullets: List<Text> = ["-", "*", "•", "–", "◦", "▪"]

// Splits a paragraph into the width of its indent, and the rest.
fn split_indent(text: Str) -> (Size, Str) {
  rest = text.trim_start()
  indent = text[..text.size - rest.size]
  (indent.bytes.sum(byte => if byte == '\t' { tab_width } else { 1 }), rest)
}

// Returns the bullet or the number that a list item begins with.
fn marker(text: Str) -> Str? {
  word = try text.words().first()
  is_numbered = (word.ends_with(".") or word.ends_with(")"))
    and word[..word.size - 1].parse_digits(10) is not none
  if is_numbered or bullets.any(bullet => bullet == word) { word } else { none }
}

pub fn is_list_item(text: Str) -> Bool { marker(text) is not none }

pub fn is_indented(text: Str) -> Bool { split_indent(text).0 > 0 }

// Wraps at spaces, and breaks a word only if it's wider than a whole line. Every line is indented
// like the first, and a list item's lines hang clear of its marker. Returns none if that leaves no
// room for some character.
pub fn line_count(text: Str, width: Int) -> Int? {
  claim if result is some(count) { count >= 1 }

  (indent, rest) = split_indent(text)
  var room = width - indent, words = rest
  if marker(rest) is some(mark) {
    room -= unicode.display_width(mark) + 1
    words = rest[mark.size..]
  }

  if room < 1 { return none }
  var count = 1, used = 0
  for word in words.words() {
    if used > 0 {
      if unicode.display_width(word) < room - used {
        used += 1
      } else {
        count += 1
        used = 0
      }
    }

    for character in unicode.graphemes(word) {
      size = unicode.display_width(character)
      if size > room { return none }
      if size > room - used {
        count += 1
        used = 0
      }

      used += size
    }
  }

  count
}
