// How many lines a paragraph takes in a slot.
import unicode

const tab_width = 4
const blanks = ascii_set(" \t")
const bullets: List<Text> = ["-", "*", "•", "–", "◦", "▪"]

// Splits text into the width of its leading spaces and tabs, and the rest.
fn split_indent(text: Str) -> (Size, Str) {
  rest = text[text.skip(0, blanks)..]
  indent = text[..text.size - rest.size]
  (indent.bytes.sum(byte => if byte == '\t' { tab_width } else { 1 }), rest)
}

// Returns the bullet or the number that a list item begins with.
fn marker(text: Str) -> Str? {
  rest = split_indent(text).1
  word = rest[..rest.find_in(blanks) else rest.size]
  is_numbered = (word.ends_with(".") or word.ends_with(")"))
    and word[..word.size - 1].parse_digits(10) is not none
  if is_numbered or bullets.any(bullet => bullet == word) { word } else { none }
}

pub fn is_list_item(text: Str) -> Bool { marker(text) is not none }

pub fn is_indented(text: Str) -> Bool { split_indent(text).0 > 0 }

// Presentation tools export a line break inside a paragraph as one of these.
fn is_line_break(character: Char) -> Bool {
  character is '\r' | '\u{b}' | '\u{c}' | '\u{85}' | '\u{2028}' | '\u{2029}'
}

// Every line is indented like the first, and a list item's lines hang clear of its marker. Returns
// none if that leaves no room for some character.
pub fn line_count(text: Str, width: Int) -> Int? {
  claim if result is some(count) { count >= 1 }

  (indent, rest) = split_indent(text)
  var room = width - indent, words = rest
  if marker(rest) is some(mark) {
    room -= unicode.display_width(mark) + 1
    words = rest[mark.size..].trim_prefix(" ")
  }

  if room < 1 { return none }
  var count = 1 + words.chars.filter(is_line_break).size
  for piece in unicode.split_where(words, is_line_break) { count += try wrap_count(piece, room) }
  count
}

// Counts the times that the text wraps. It wraps at spaces, and inside a word only if that's wider
// than a whole line.
fn wrap_count(text: Str, room: Int) -> Size? {
  var count = Size(0), used = 0, unread = text
  loop {
    (gap, rest) = split_indent(unread)
    if rest.is_empty() { return count }
    end = rest.find_in(blanks) else rest.size
    word = rest[..end]
    unread = rest[end..]
    used += gap
    if used > 0 and unicode.display_width(word) > room - used {
      count += 1
      used = 0
    }

    for character in unicode.graphemes(word) {
      size = unicode.display_width(character)
      if size > room { return none }
      if size > room - used {
        count += 1
        used = 0
      }

      used += size
    }
  }
}
