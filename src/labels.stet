// Tells labels from running text. Only a label is guessed to be a title, a caption or a footer.
import ./deck { TextBox }
import ./geometry { Canvas, point }
import ./measure
import ./syntax { Paragraph }

// Type that's this small suits a caption or a footer, whatever else is on the slide.
pub const small_type = 14 * point

// A box with more than this is running text.
const max_label_paragraphs = 3
const max_label_characters = 200

// A box that could still be the title or part of a caption, and its position in the slide's list.
pub data Candidate { at: Size, box: read TextBox }

pub spec fn times_in(candidates: [Candidate], at: Size) -> Int {
  candidates.count(each => each.at == at)
}

// A label is a few words, and not a list or a passage.
pub fn is_label(paragraphs: [Paragraph]) -> Bool {
  paragraphs.size <= max_label_paragraphs
    and characters_in(paragraphs) <= max_label_characters
    and paragraphs.count(each => measure.is_list_item(each.text)) <= 1
}

fn characters_in(paragraphs: [Paragraph]) -> Int { paragraphs.sum(each => each.text.char_count()) }

// A footer is small print that starts in the bottom eighth of the slide.
pub fn is_footer(box: TextBox, canvas: Canvas) -> Bool {
  box.font <= small_type and box.rect.top * 8 >= canvas.height * 7 and is_label(box.paragraphs)
}

// Returns the type size that most of the characters have, or the smaller in a tie.
pub fn usual_font(texts: [Candidate]) -> Int? {
  var characters = Map<Int, Int>()
  for each in texts {
    characters.get_or_insert(each.box.font, 0) += characters_in(each.box.paragraphs)
  }

  characters.entry_list().max_by(entry => (entry.value, -entry.key))?.key
}

pub fn positions_where<T: Any>(items: [T], is_wanted: fn(T) -> Bool) -> List<Size> {
  var positions = List<Size>()
  for at, item in items {
    if is_wanted(item) { positions.push(at) }
  }

  positions
}
