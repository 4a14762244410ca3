// How many lines a paragraph takes in a slot.
import unicode

const tab_width = 4
const blanks = ascii_set(" \t")
const bullets: List<Text> = ["-", "*", "•", "–", "◦", "▪"]

// Splits text into the width of its leading spaces and tabs, and the rest.
fn split_indent(text: Str) -> (Size, Str) {
  rest = text[text.skip(0, blanks)..]
  indent = text[..text.size - rest.size]
  (indent.bytes.sum(byte => if byte == '\t' { tab_width } else { 1 }), rest)
}

// Returns the bullet or the number that a list item begins with.
fn marker(text: Str) -> Str? {
  rest = split_indent(text).1
  word = rest[..rest.find_in(blanks) else rest.size]
  is_numbered = (word.ends_with(".") or word.ends_with(")"))
    and word[..word.size - 1].parse_digits(10) is not none
  if is_numbered or bullets.any(bullet => bullet == word) { word } else { none }
}

pub fn is_list_item(text: Str) -> Bool { marker(text) is not none }

pub fn is_indented(text: Str) -> Bool { split_indent(text).0 > 0 }

// Presentation tools export a line break inside a paragraph as one of these.
pub fn is_line_break(character: Char) -> Bool {
  character is '\r' | '\u{b}' | '\u{c}' | '\u{85}' | '\u{2028}' | '\u{2029}'
}

// Every line is indented like the first, and a list item's lines hang clear of its marker.
// `pieces` is the rest of the text, split at its forced breaks.
data Shape { margin: Int, pieces: List<Str> }

fn shape_of(text: Str) -> Shape {
  claim result.margin >= 0 and result.pieces.size >= 1

  (indent, rest) = split_indent(text)
  var margin: Int = indent, words = rest
  if marker(rest) is some(mark) {
    margin += unicode.display_width(mark) + 1
    words = rest[mark.size..].trim_prefix(" ")
  }

  Shape { margin, pieces: unicode.split_where(words, is_line_break) }
}

// Returns none if the margin leaves no room for some character.
pub fn line_count(text: Str, width: Int) -> Int? {
  claim if result is some(count) { count >= 1 }

  // Each forced break starts a line, and the lines have room for every character beside the margin.
  claim if result is some(count) { count >= least_lines(shape_of(text), width) }

  shape = shape_of(text)
  room = width - shape.margin
  if room < 1 { return none }
  var count = 0
  for at, piece in shape.pieces {
    invariant count >= at and count >= shape.pieces[..at].sum(each => least_for(each, room))

    count += 1 + try wrap_count(piece, room)
  }

  count
}

spec fn least_lines(shape: Shape, width: Int) -> Int {
  shape.pieces.sum(piece => least_for(piece, width - shape.margin))
}

spec fn least_for(piece: Str, room: Int) -> Int {
  max(cells_in_words(piece).ceil_div(max(room, 1)), 1)
}

spec fn cells_in_words(text: Str) -> Int {
  decreases text.size

  word = first_word(text) else return 0
  cells_in(word.letters) + cells_in_words(word.rest)
}

spec fn cells_in(word: Str) -> Int {
  decreases word.size

  (size, rest) = first_character(word) else return 0
  size + cells_in(rest)
}

// `gap` is the width of the spaces and tabs before the word.
data Word { gap: Size, letters: Str, rest: Str }

fn first_word(text: Str) -> Word? {
  claim if result is some(word) { word.rest.size < text.size }

  (gap, rest) = split_indent(text)
  if rest.is_empty() { return none }
  end = rest.find_in(blanks) else rest.size
  Word { gap, letters: rest[..end], rest: rest[end..] }
}

// Returns the width of the first character that a person sees, and the text after it.
fn first_character(word: Str) -> (Size, Str)? {
  claim if result is some((_, rest)) { rest.size < word.size }

  var characters = unicode.graphemes(word)
  first = try characters.next()
  (unicode.display_width(first), word[first.size..])
}

// Counts the times that the text wraps. It wraps at spaces, and inside a word only if that's wider
// than a whole line.
fn wrap_count(text: Str, room: Int) -> Size? {
  proved require room >= 1
  claim if result is some(wraps) { cells_in_words(text) <= (wraps + 1) * room }

  var count = Size(0), used = 0, unread = text
  while first_word(unread) is some(word) {
    invariant 0 <= used <= room
    invariant cells_in_words(text) <= count * room + used + cells_in_words(unread)

    unread = word.rest
    used += word.gap
    if used > 0 and unicode.display_width(word.letters) > room - used {
      count += 1
      used = 0
    }

    var letters = word.letters
    while first_character(letters) is some((size, rest)) {
      invariant cells_in_words(text)
        <= count * room + used + cells_in(letters) + cells_in_words(unread)

      if size > room { return none }
      if size > room - used {
        count += 1
        used = 0
      }

      used += size
      letters = rest
    }
  }

  count
}
