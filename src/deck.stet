// A deck of freely placed boxes, and how it's read.
import unicode
import ./geometry { Canvas, Extent, Rect }
import ./syntax { Entry, Mistake, Paragraph }

// The role that the user gave a box, in place of the one that's guessed.
pub type TextMark = title | body | footer

pub data TextBox {
  line: Int,
  rect: Rect,
  font: Extent,
  paragraphs: List<Paragraph>,
  mark: TextMark? = none,
}

pub data Picture { line: Int, rect: Rect, file: Text }
pub data Shape { line: Int, name: Text }

pub data Slide {
  number: Int,
  texts: List<TextBox> = [],
  pictures: List<Picture> = [],
  shapes: List<Shape> = [],
  notes: List<Paragraph> = [],
}

pub data Deck { canvas: Canvas, slides: List<Slide> }

pub fn Slide.has_marked_boxes(self) -> Bool { @texts.any(box => box.mark is not none) }

// An entry, and the marks on the lines after it.
data Item { entry: Entry, marks: List<Entry> = [] }

fn with_their_marks(take entries: List<Entry>) -> List<Item> {
  var items = List<Item>()
  for entry in take entries {
    if entry.keyword == "as" and edit items.last() is some(item) {
      item.marks.push(entry)
    } else {
      items.push(Item { entry })
    }
  }

  items
}

pub fn parse(source: Str) -> Deck {
  var entries = syntax.entries(source), slides = List<Slide>()
  canvas = syntax.take_canvas(edit entries)
  var items = with_their_marks(entries)
  for edit item in items {
    edit entry = item.entry
    if entry.keyword == "slide" {
      entry.end()
      entry.refuse_text()
      refuse_marks(item.marks)
      slides.push(Slide { number: slides.size + 1 })
    } else {
      edit slide = slides.last() else fail entry.mistake("expected `slide`")
      slide.add(edit entry, edit item.marks)
    }
  }

  Deck { canvas, slides }
}

fn Slide.add(edit self, edit entry: Entry, edit marks: [Entry]) {
  line = entry.line
  match entry.keyword {
    "text" => {
      rect = entry.rect()
      entry.label("font")
      font = entry.extent("the type size")
      entry.end()
      var box = TextBox { line, rect, font, paragraphs: without_blanks(entry.paragraphs) }
      check_box_marks(entry, marks)
      if edit marks.first() is some(mark) {
        box.mark = text_mark(edit mark)

        // A marked box's text comes after its mark.
        box.paragraphs = without_blanks(mark.paragraphs)
        if box.paragraphs.is_empty() { fail mark.mistake("an empty box can't have a mark") }
        if box.mark is some(:title) and @texts.any(other => other.mark is some(:title)) {
          fail mark.mistake("a slide can only have one `as title`")
        }
      }

      @texts.push(box)
    }
    "picture" => {
      rect = entry.rect()
      file = entry.rest()
      if file.is_empty() { fail entry.mistake("expected the picture's file") }
      entry.refuse_text()
      refuse_marks(marks)
      @pictures.push(Picture { line, rect, file })
    }
    "shape" => {
      _ = entry.rect()
      entry.refuse_text()
      refuse_marks(marks)
      @shapes.push(Shape { line, name: entry.rest() })
    }
    "notes" => {
      entry.end()
      refuse_marks(marks)
      @notes.extend(entry.paragraphs)
    }
    else => fail entry.mistake(
      "expected `slide`, `text`, `picture`, `shape` or `notes`, but found `{entry.keyword}`"
    )
  }
}

// Blank lines only space a loose box out, and a layout does its own spacing.
fn without_blanks(paragraphs: [Paragraph]) -> List<Paragraph> {
  paragraphs.filter(each => not unicode.trim(each.text).is_empty())
}

fn misplaced(mark: Entry) -> Mistake {
  mark.mistake("`as` has to come directly after a `text` or `picture` line")
}

fn refuse_marks(marks: [Entry]) {
  if marks.first() is some(mark) { fail misplaced(mark) }
}

// A box may have one mark, before any of its text.
fn check_box_marks(box: Entry, marks: [Entry]) {
  for at, mark in marks {
    if not box.paragraphs.is_empty() { fail misplaced(mark) }
    if at > 0 { fail mark.mistake("a box can only have one mark") }
  }
}

fn text_mark(edit entry: Entry) -> TextMark {
  role = entry.word("a role after `as`")
  mark: TextMark = match role {
    "title" => :title
    "body" => :body
    "footer" => :footer
    else =>
      fail entry.mistake("text can be marked as `title`, `body` or `footer`, but not `{role}`")
  }

  entry.end()
  mark
}
