// Writes a remodeled deck as text.
import ./fill { Fill }
import ./paging { Page }
import ./remodel { Remodeled }
import ./syntax { Paragraph }

pub fn deck_text(slides: [Remodeled]) -> Text {
  var out = "", number = 0
  for slide in slides {
    for at, page in slide.pages {
      number += 1
      if number > 1 { out.add("\n") }
      out.add("slide {number} from {slide.number}{if at > 0 { " continued" } else { "" }}\n")
      add_page(edit out, page, at > 0)
      if at == 0 { add_notes_and_unplaced(edit out, slide) }
    }
  }

  out
}

fn add_page(edit out: Text, page: Page, is_continuation: Bool) {
  out.add("  layout {page.layout}\n")
  if page.title is some(title) {
    add_fill(edit out, if is_continuation { "repeated title" } else { "title" }, title)
  }

  for body in page.bodies { add_fill(edit out, "body", body) }
  for framed in page.pictures {
    out.add("  picture {framed.slot} {framed.figure.picture.file}\n")
    if framed.caption is some(caption) { add_fill(edit out, "caption", caption) }
  }

  for footer in page.footers { add_fill(edit out, "footer", footer) }
}

fn add_notes_and_unplaced(edit out: Text, slide: Remodeled) {
  if not slide.notes.is_empty() {
    out.add("  notes\n")
    add_paragraphs(edit out, slide.notes)
  }

  for item in slide.unplaced {
    out.add("  # {item.reason.message}\n")
    match item.content {
      :text(paragraphs) => {
        out.add("  unplaced text\n")
        add_paragraphs(edit out, paragraphs)
      }
      :figure(figure) => {
        out.add("  unplaced picture {figure.picture.file}\n")
        for box in figure.caption { add_paragraphs(edit out, box.paragraphs) }
      }
    }
  }
}

fn add_fill(edit out: Text, kind: Str, filled: Fill) {
  out.add("  {kind} {filled.slot.name} lines {filled.used} of {filled.slot.lines}\n")
  add_paragraphs(edit out, filled.paragraphs)
}

fn add_paragraphs(edit out: Text, paragraphs: [Paragraph]) {
  for each in paragraphs {
    out.add(if each.text.is_empty() { "    |\n" } else { "    | {each.text}\n" })
  }
}
