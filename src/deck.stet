// A deck of freely placed boxes, and how it's read.
import unicode
import ./geometry { Canvas, Extent, Rect }
import ./syntax { Entry, Paragraph }

pub data TextBox { line: Int, rect: Rect, font: Extent, paragraphs: List<Paragraph> }
pub data Picture { line: Int, rect: Rect, file: Text }
pub data Shape { line: Int, name: Text }

pub data Slide {
  number: Int,
  texts: List<TextBox> = [],
  pictures: List<Picture> = [],
  shapes: List<Shape> = [],
  notes: List<Paragraph> = [],
}

pub data Deck { canvas: Canvas, slides: List<Slide> }

pub fn parse(source: Str) -> Deck {
  var entries = syntax.entries(source), slides = List<Slide>()
  canvas = syntax.take_canvas(edit entries)
  for edit entry in entries {
    if entry.keyword == "slide" {
      entry.end()
      entry.refuse_text()
      slides.push(Slide { number: slides.size + 1 })
    } else {
      edit slide = slides.last() else fail entry.mistake("expected `slide`")
      slide.add(edit entry)
    }
  }

  Deck { canvas, slides }
}

fn Slide.add(edit self, edit entry: Entry) {
  line = entry.line
  match entry.keyword {
    "text" => {
      rect = entry.rect()
      entry.label("font")
      font = entry.extent("the type size")
      entry.end()

      // Blank lines only space a loose box out, and a layout does its own spacing.
      paragraphs = entry.paragraphs.filter(each => not unicode.trim(each.text).is_empty())
      @texts.push(TextBox { line, rect, font, paragraphs })
    }
    "picture" => {
      rect = entry.rect()
      file = entry.rest()
      if file.is_empty() { fail entry.mistake("expected the picture's file") }
      entry.refuse_text()
      @pictures.push(Picture { line, rect, file })
    }
    "shape" => {
      _ = entry.rect()
      entry.refuse_text()
      @shapes.push(Shape { line, name: entry.rest() })
    }
    "notes" => {
      entry.end()
      @notes.extend(entry.paragraphs)
    }
    else => fail entry.mistake(
      "expected `slide`, `text`, `picture`, `shape` or `notes`, but found `{entry.keyword}`"
    )
  }
}
