// What the deck and layout formats share: a line is a keyword with its values, and the lines below
// it that begin with | are its text.
import ./geometry { Canvas, Extent, Length, Position, Rect, max_points, point }

pub data Mistake { line: Int, message: Text }

// One line of text. Its line number in the file tells it from others with the same words.
pub data Paragraph { line: Int, text: Text }

pub type Entry {
  pub readonly line: Int,
  pub readonly keyword: Str,
  pub readonly paragraphs: List<Paragraph> = [],
  unread: Str,
}

const blanks = ascii_set(" \t")

fn split_word(text: Str) -> (Str, Str) {
  end = text.find_in(blanks) else text.size
  (text[..end], text[end..].trim_start())
}

pub fn entries(source: Str) -> List<Entry> {
  var found = List<Entry>()
  for index, raw in source.trim_prefix("\u{feff}").lines() {
    line = index + 1
    content = raw.trim()

    // In a paragraph this is a forced break. Anywhere else, it could hide the lines after it.
    if content.has('\r') and not content.starts_with("|") {
      fail Mistake { line, message: "a line has to end with LF or CR LF, and not with CR alone" }
    }

    if content.is_empty() or content.starts_with("#") { continue }
    if content.strip_prefix("|") is some(text) {
      edit owner = found.last() else fail Mistake { line, message: "this text belongs to nothing" }
      owner.paragraphs.push(Paragraph { line, text: text.trim_prefix(" ") })
    } else {
      (keyword, unread) = split_word(content)
      found.push(Entry { line, keyword, unread })
    }
  }

  found
}

pub fn Entry.mistake(self, message: Str) -> Mistake { Mistake { line: @line, message } }

pub fn Entry.word(edit self, what: Str) -> Text {
  (word, rest) = split_word(@unread)
  if word.is_empty() { fail @mistake("expected {what}") }
  @unread = rest
  word
}

pub fn Entry.label(edit self, label: Str) {
  word = @word("`{label}`")
  if word != label { fail @mistake("expected `{label}`, but found `{word}`") }
}

// Reads all that's left of the line, which may be nothing.
pub fn Entry.rest(edit self) -> Text { replace(edit @unread, "") }

pub fn Entry.end(self) {
  if not @unread.is_empty() { fail @mistake("unexpected `{@unread}`") }
}

pub fn Entry.refuse_text(self) {
  if @paragraphs.first() is some(first) {
    fail Mistake { line: first.line, message: "`{@keyword}` can't have text" }
  }
}

fn Entry.position(edit self, what: Str) -> Position {
  word = @word(what)
  limit = max_points * point
  if word.to_float() is some(points)
      and (points * F64(point)).round().to_int(-limit, limit) is some(n) {
    return n
  }

  fail @mistake("{what} has to be a number within {max_points.with_commas()} of 0, not `{word}`")
}

fn Entry.length(edit self, what: Str) -> Length {
  number = @position(what)
  Length.of(number) else fail @mistake("{what} can't be negative")
}

pub fn Entry.extent(edit self, what: Str) -> Extent {
  number = @position(what)
  Extent.of(number) else fail @mistake("{what} has to be more than 0")
}

pub fn Entry.rect(edit self) -> Rect {
  left = @position("the left edge")
  top = @position("the top edge")
  width = @length("the width")
  height = @length("the height")
  Rect { left, top, width, height }
}

// Removes the `size` entry that a file may begin with, and returns the size of its slides.
pub fn take_canvas(edit found: List<Entry>) -> Canvas {
  if found.first()?.keyword != "size" { return Canvas {} }
  var entry = found.remove(0)
  width = entry.extent("the width")
  height = entry.extent("the height")
  entry.end()
  entry.refuse_text()
  Canvas { width, height }
}
