// What `--continued` adds to a repeated title.
import unicode
import ./fill { Fill }
import ./measure

pub type Suffix { pub readonly pattern: Text }

pub table Problem | message: Str {
  not_utf8        | "--continued has to be UTF-8"
  has_control     | "--continued can't have a tab, a line break or another control character"
  blank           | "--continued can't be empty or only spaces"
}

pub fn parse(typed: [u8]) -> Suffix {
  text = typed.utf8() else fail Problem.not_utf8
  if text.has_controls() or text.char_list().any(measure.is_line_break) { fail Problem.has_control }

  pattern = unicode.trim(text)
  if pattern.is_empty() { fail Problem.blank }
  Suffix { pattern }
}

// `place` is the slide's among its old slide's new ones, and starts at 1.
pub fn Suffix.ending(self, place: Int) -> Text { " " + @pattern.replace(`{n}`, "{place}") }

// Leaves the title as it is if it already has the ending, or if its slot has no room for that.
pub fn with_ending(title: Fill, ending: Str) -> Fill {
  var paragraphs = copy title.paragraphs
  if edit paragraphs.last() is some(last) and not last.text.ends_with(ending) {
    last.text.add(ending)
  }

  fill.whole(title.slot, paragraphs) else title
}
