// Infers what each box is for, from its position and its type size.
import ./deck { Deck, Picture, Slide, TextBox }
import ./geometry { Canvas, Rect, point }
import ./measure
import ./syntax { Paragraph }

// Type that's this large suits a title, and type that's this small suits a caption or a footer,
// whatever else is on the slide.
const large_type = 24 * point
const small_type = 14 * point

// A box with more than this is running text.
const max_label_paragraphs = 3
const max_label_characters = 200

// A picture travels with its caption, which may be empty.
pub data Figure { picture: Picture, caption: List<Paragraph> = [] }

pub data Discarded { line: Int, what: Text }

pub data Roles {
  title: TextBox? = none,
  bodies: List<TextBox> = [],
  figures: List<Figure> = [],
  footers: List<TextBox> = [],
  slide_numbers: List<TextBox> = [],
  off_slide: List<TextBox> = [],
  discarded: List<Discarded> = [],
}

// How often each text appears in the same place, in the whole deck.
pub type Repeats { texts: Map<(Rect, Text), Int> }

pub fn Repeats.new(deck: Deck) -> Repeats {
  var repeats = Repeats { texts: Map() }
  for slide in deck.slides {
    for box in slide.texts { repeats.texts.increment((box.rect, words_of(box))) }
  }

  repeats
}

fn Repeats.has_text(self, box: TextBox) -> Bool {
  @texts.get((box.rect, words_of(box))) is some(count) and count > 1
}

fn words_of(box: TextBox) -> Text { box.paragraphs.map(each => each.text).join("\n") }

fn characters_in(box: TextBox) -> Int { box.paragraphs.sum(each => each.text.char_count()) }

pub fn infer(slide: Slide, canvas: Canvas, repeats: Repeats) -> Roles {
  var roles = Roles {}, texts = List<TextBox>()
  for shape in slide.shapes {
    roles.discard(shape.line, if shape.name.is_empty() { "shape" } else { "shape ({shape.name})" })
  }

  for box in slide.texts {
    if box.paragraphs.is_empty() {
      roles.discard(box.line, "empty text box")
    } else if not canvas.shows(box.rect) {
      roles.off_slide.push(box)
    } else if is_footer(box, canvas) and words_of(box).trim().to_int() == slide.number {
      roles.slide_numbers.push(box)
    } else if is_footer(box, canvas) and repeats.has_text(box) {
      roles.footers.push(box)
    } else {
      texts.push(box)
    }
  }

  if find_title(texts, canvas) is some(at) { roles.title = texts.remove(at) }
  roles.figures = slide.pictures.map(picture => Figure { picture })
  for box in texts {
    if is_footer(box, canvas) { roles.footers.push(box) } else { roles.bodies.push(box) }
  }

  roles
}

fn Roles.discard(edit self, line: Int, what: Str) { @discarded.push(Discarded { line, what }) }

// A label is a few words, and not a list or a passage.
fn is_label(box: TextBox) -> Bool {
  box.paragraphs.size <= max_label_paragraphs
    and characters_in(box) <= max_label_characters
    and box.paragraphs.count(each => measure.is_list_item(each.text)) <= 1
}

// A footer is small print that starts in the bottom eighth of the slide.
fn is_footer(box: TextBox, canvas: Canvas) -> Bool {
  box.font <= small_type and box.rect.top * 8 >= canvas.height * 7 and is_label(box)
}

// Returns the type size that most of the characters have, or the smaller in a tie.
fn usual_font(texts: [TextBox]) -> Int? {
  var characters = Map<Int, Int>()
  for box in texts { characters.get_or_insert(box.font, 0) += characters_in(box) }
  characters.entry_list().max_by(entry => (entry.value, -entry.key))?.key
}

// Looks in the top fifth of the slide first, so that a huge number further down doesn't take the
// title's place. A cover's title can be anywhere, if it's larger than all the other text.
fn find_title(texts: [TextBox], canvas: Canvas) -> Size? {
  if largest_label(texts, box => box.rect.top * 5 < canvas.height) is some(at) {
    box = texts[at]
    others = texts.filter(other => other.line != box.line)
    stands_out = box.font >= large_type or (usual_font(others) is some(usual) and box.font > usual)

    // Two headings side by side belong to columns.
    has_twin =
      others.any(other => other.font == box.font and other.rect.down().meets(box.rect.down()))
    if stands_out and not has_twin { return at }
  }

  at = try largest_label(texts, _ => true)
  box = texts[at]
  is_largest = texts.all(other => other.line == box.line or other.font < box.font)
  if is_largest and box.font >= large_type { at } else { none }
}

fn largest_label(texts: [TextBox], is_wanted: fn(TextBox) -> Bool) -> Size? {
  var candidates = List<Size>()
  for at, box in texts {
    if is_wanted(box) and is_label(box) { candidates.push(at) }
  }

  candidates.min_by(at => (-texts[at].font, texts[at].rect.top, texts[at].rect.left))
}
