// What `--continued` adds to a repeated title.
import unicode
import ./fill { Fill }
import ./measure
import ./syntax { Paragraph }

pub type Suffix { pub readonly pattern: Text }

pub table Problem | message: Str {
  not_utf8        | "--continued has to be UTF-8"
  has_control     | "--continued can't have a tab, a line break or another control character"
  blank           | "--continued can't be empty or only spaces"
}

pub fn parse(typed: [u8]) -> Suffix {
  text = typed.utf8() else fail Problem.not_utf8
  if text.has_controls() or text.char_list().any(measure.is_line_break) { fail Problem.has_control }

  pattern = unicode.trim(text)
  if pattern.is_empty() { fail Problem.blank }
  Suffix { pattern }
}

// `place` is the slide's among its old slide's new ones, and starts at 1.
pub fn Suffix.ending(self, place: Int) -> Text { " " + @pattern.replace(`{n}`, "{place}") }

// `shown` is `own` with the ending after its last paragraph, and with no other change.
spec fn has_added(shown: [Paragraph], own: [Paragraph], ending: Str) -> Bool {
  last = own.size - 1
  last >= 0
    and shown.size == own.size
    and shown[..last] == own[..last]
    and shown[last].line == own[last].line
    and shown[last].text.bytes == own[last].text.bytes + ending.bytes
}

// The title gets the ending just when it lacks it, and the slot has room for it.
pub spec fn is_continued(shown: Fill, own: [Paragraph], ending: Str) -> Bool {
  last = own.last() else return shown.paragraphs == own
  if last.text.ends_with(ending) { return shown.paragraphs == own }
  has_added(shown.paragraphs, own, ending)
    or (shown.paragraphs == own and any longer: List<Paragraph> {
      has_added(longer, own, ending) and fill.total_lines(longer, shown.slot) > shown.slot.lines
    })
}

// Each paragraph still begins with all of its own text.
pub spec fn keeps_words(shown: [Paragraph], own: [Paragraph]) -> Bool {
  shown.size == own.size and every at, each in own { shown[at].text.starts_with(each.text) }
}

// Leaves the title as it is if it already has the ending, or if its slot has no room for that.
pub fn with_ending(title: Fill, ending: Str) -> Fill {
  claim result.slot == title.slot and is_continued(result, title.paragraphs, ending)
  claim keeps_words(result.paragraphs, title.paragraphs)

  var paragraphs = copy title.paragraphs
  if edit paragraphs.last() is some(last) and not last.text.ends_with(ending) {
    last.text.add(ending)
  }

  fill.whole(title.slot, paragraphs) else title
}
