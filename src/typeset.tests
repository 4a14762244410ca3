// A slow model of how a slot shows a paragraph, written from the rules in NOTES.md. It builds the
// lines themselves, and shares nothing with measure.stet, not even the library's widths.

// These are the only wide and combining characters that the tests draw.
fn cells(character: Char) -> Int {
  match character {
    '日' | '本' | '語' | '🎉' => 2
    '\u{301}' => 0
    '\t' => 4
    else => 1
  }
}

pub fn width_of(text: Str) -> Int { text.char_list().sum(cells) }

fn is_marker(word: Str) -> Bool {
  if word is "-" | "*" | "•" | "–" | "◦" | "▪" { return true }
  digits = (word.strip_suffix(".") else word.strip_suffix(")")) else return false
  not digits.is_empty() and digits.bytes.all(byte => byte.is_digit())
}

// A word, with the spaces and tabs before it.
data Word { gap: Text = "", letters: Text = "" }

fn words_of(text: Str) -> List<Word> {
  var words = List<Word>(), word = Word {}
  for character in text.chars {
    is_blank = character is ' ' | '\t'
    if is_blank and not word.letters.is_empty() { words.push(replace(edit word, Word {})) }
    if is_blank { word.gap.push_char(character) } else { word.letters.push_char(character) }
  }

  if not word.letters.is_empty() { words.push(word) }
  words
}

// Returns the lines, with spaces in place of the marker, or none if the slot is too narrow.
pub fn lines_of(text: Str, width: Int) -> List<Text>? {
  first = words_of(text).first() else Word { gap: text }
  var margin = copy first.gap, rest = text[first.gap.size..]
  if is_marker(first.letters) {
    margin.add(" ".repeat(width_of(first.letters) + 1))
    rest = rest[first.letters.size..].trim_prefix(" ")
  }

  if width_of(margin) >= width { return none }
  var broken: Text = rest, lines = List<Text>()
  for separator in ["\r", "\u{b}", "\u{c}", "\u{85}", "\u{2028}", "\u{2029}"] {
    broken = broken.replace(separator, "\n")
  }

  for piece in broken.split('\n') {
    var line = copy margin
    for word in words_of(piece) {
      line.add(word.gap)
      if line != margin and width_of(line + word.letters) > width {
        lines.push(replace(edit line, margin))
      }

      for character in word.letters.chars {
        if width_of(margin) + cells(character) > width { return none }
        if width_of(line) + cells(character) > width { lines.push(replace(edit line, margin)) }
        line.push_char(character)
      }
    }

    lines.push(line)
  }

  lines.map(line => copy line.trim_end())
}

expect lines_of(" 1. one 日本語\u{b}x", 9) == ["    one", "    日本", "    語", "    x"]
