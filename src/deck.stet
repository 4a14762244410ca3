// A deck of freely placed boxes, and how it's read.
import unicode
import ./geometry { Canvas, Extent, Rect }
import ./layouts { Theme }
import ./syntax { Entry, Mistake, Paragraph }

// A name that's given in a mark, and the mark's line.
pub data Named { line: Int, name: Text }

// The role that the user gave a box, in place of the one that's guessed. A caption names its
// picture's file.
pub type TextMark = title | body | footer | caption(Named)
pub type PictureMark = picture | decoration

pub data TextBox {
  line: Int,
  rect: Rect,
  font: Extent,
  paragraphs: List<Paragraph>,
  mark: TextMark? = none,
}

// A heading is one paragraph, in larger type than its text.
pub fn TextBox.could_head(self, text: TextBox) -> Bool {
  @paragraphs.size == 1 and text.font < @font
}

pub data Picture { line: Int, rect: Rect, file: Text, mark: PictureMark? = none }
pub data Shape { line: Int, name: Text }

pub data Slide {
  number: Int,
  texts: List<TextBox> = [],
  pictures: List<Picture> = [],
  shapes: List<Shape> = [],
  notes: List<Paragraph> = [],
  // The layout that it's marked to start on.
  layout: Named? = none,
  is_read_by_rows: Bool = false,
}

pub data Deck { canvas: Canvas, slides: List<Slide> }

// Returns the position of the picture of that file that's nearest to the box, or the first in a
// tie.
pub fn Slide.nearest_picture(self, file: Str, box: TextBox) -> Size? {
  at = try @pictures.find_min_by(picture => (picture.file != file, box.rect.gap_to(picture.rect)))
  if @pictures[at].file == file { at } else { none }
}

// An entry, and the marks on the lines after it.
data Item { entry: Entry, marks: List<Entry> = [] }

fn with_their_marks(take entries: List<Entry>) -> List<Item> {
  var items = List<Item>()
  for entry in take entries {
    if entry.keyword is "as" | "layout" | "read" and edit items.last() is some(item) {
      item.marks.push(entry)
    } else {
      items.push(Item { entry })
    }
  }

  items
}

pub fn parse(source: Str) -> Deck {
  var entries = syntax.entries(source), slides = List<Slide>()
  canvas = syntax.take_canvas(edit entries)
  var items = with_their_marks(entries)
  for edit item in items {
    edit entry = item.entry
    if entry.keyword == "slide" {
      entry.end()
      entry.refuse_text()
      var slide = Slide { number: slides.size + 1 }
      for edit mark in item.marks { slide.add_mark(edit mark) }
      slides.push(slide)
    } else {
      edit slide = slides.last() else fail entry.mistake("expected `slide`")
      slide.add(edit entry, edit item.marks)
    }
  }

  for slide in slides { slide.check_captions() }
  Deck { canvas, slides }
}

// Also refuses a mark that names none of the theme's layouts.
pub fn parse_for(source: Str, theme: Theme) -> Deck {
  parsed = parse(source)
  for slide in parsed.slides {
    Named { line, name } = slide.layout else continue
    if not theme.layouts.any(layout => layout.name == name) {
      fail Mistake { line, message: "there's no layout named `{name}`" }
    }
  }

  parsed
}

fn Slide.add_mark(edit self, edit mark: Entry) {
  match mark.keyword {
    "layout" => {
      if @layout is not none { fail mark.mistake("a slide can only have one `layout`") }
      @layout = rest_as_name("the layout's name", edit mark)
    }
    "read" => {
      mark.label("by")
      mark.label("rows")
      mark.end()
      if @is_read_by_rows {
        fail mark.mistake("a slide can only have one `read by rows`")
      }

      @is_read_by_rows = true
    }
    else => fail misplaced(mark)
  }

  mark.refuse_text()
}

// A caption's picture may come after it in the file, so this waits for the whole slide.
fn Slide.check_captions(self) {
  for box in @texts {
    some(:caption(Named { line, name })) = box.mark else continue
    at = @nearest_picture(name, box)
      else fail Mistake { line, message: "this slide has no picture named `{name}`" }
    if @pictures[at].mark is some(:decoration) {
      fail Mistake { line, message: "`{name}` is marked as decoration, so it can't have a caption" }
    }
  }
}

fn Slide.add(edit self, edit entry: Entry, edit marks: [Entry]) {
  line = entry.line
  match entry.keyword {
    "text" => {
      rect = entry.rect()
      entry.label("font")
      font = entry.extent("the type size")
      entry.end()
      var box = TextBox { line, rect, font, paragraphs: without_blanks(entry.paragraphs) }
      check_box_marks(entry, marks)
      if edit marks.first() is some(mark) {
        box.mark = text_mark(edit mark)

        // A marked box's text comes after its mark.
        box.paragraphs = without_blanks(mark.paragraphs)
        if box.paragraphs.is_empty() { fail mark.mistake("an empty box can't have a mark") }
        if box.mark is some(:title) and @texts.any(other => other.mark is some(:title)) {
          fail mark.mistake("a slide can only have one `as title`")
        }
      }

      @texts.push(box)
    }
    "picture" => {
      rect = entry.rect()
      file = entry.rest()
      if file.is_empty() { fail entry.mistake("expected the picture's file") }
      var picture = Picture { line, rect, file }
      check_box_marks(entry, marks)
      entry.refuse_text()
      if edit marks.first() is some(mark) { picture.mark = picture_mark(edit mark) }
      @pictures.push(picture)
    }
    "shape" => {
      _ = entry.rect()
      entry.refuse_text()
      refuse_marks(marks)
      @shapes.push(Shape { line, name: entry.rest() })
    }
    "notes" => {
      entry.end()
      refuse_marks(marks)
      @notes.extend(entry.paragraphs)
    }
    else => fail entry.mistake(
      "expected `slide`, `text`, `picture`, `shape` or `notes`, but found `{entry.keyword}`"
    )
  }
}

// Blank lines only space a loose box out, and a layout does its own spacing.
fn without_blanks(paragraphs: [Paragraph]) -> List<Paragraph> {
  paragraphs.filter(each => not unicode.trim(each.text).is_empty())
}

fn misplaced(mark: Entry) -> Mistake {
  owner = if mark.keyword == "as" { "a `text` or `picture` line" } else { "`slide`" }
  mark.mistake("`{mark.keyword}` has to come directly after {owner}")
}

fn refuse_marks(marks: [Entry]) {
  if marks.first() is some(mark) { fail misplaced(mark) }
}

// A box may have one mark, before any of its text.
fn check_box_marks(box: Entry, marks: [Entry]) {
  for at, mark in marks {
    if mark.keyword != "as" or not box.paragraphs.is_empty() { fail misplaced(mark) }
    if at > 0 { fail mark.mistake("a box can only have one mark") }
  }
}

fn text_mark(edit entry: Entry) -> TextMark {
  role = entry.word("a role after `as`")
  mark: TextMark = match role {
    "title" => :title
    "body" => :body
    "footer" => :footer
    "caption" => {
      entry.label("of")
      :caption(rest_as_name("the picture's file", edit entry))
    }
    else => fail entry.mistake(
      "text can be marked as `title`, `body`, `footer` or `caption`, but not `{role}`"
    )
  }

  entry.end()
  mark
}

fn picture_mark(edit entry: Entry) -> PictureMark {
  role = entry.word("a role after `as`")
  mark = PictureMark.from_name(role) else fail entry.mistake(
    "a picture can be marked as `picture` or `decoration`, but not `{role}`"
  )
  entry.end()
  entry.refuse_text()
  mark
}

fn rest_as_name(what: Str, edit entry: Entry) -> Named {
  name = entry.rest()
  if name.is_empty() { fail entry.mistake("expected {what}") }
  Named { line: entry.line, name }
}
