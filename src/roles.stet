// Infers what each box is for, from its position and its type size, and then from its mark.
import ./deck { Deck, Picture, Slide, TextBox }
import ./geometry { Canvas, Rect, point }
import ./marks
import ./measure
import ./order { Doubt }
import ./syntax { Paragraph }
import ./tally { Piece }

// Type that's this large suits a title, and type that's this small suits a caption or a footer,
// whatever else is on the slide.
const large_type = 24 * point
const small_type = 14 * point

// A box with more than this is running text.
const max_label_paragraphs = 3
const max_label_characters = 200

const max_rule_thickness = 8 * point
const max_icon_size = 48 * point

// A picture travels with the boxes of its caption, if it has one. They go from the top.
pub data Figure { picture: Picture, caption: List<TextBox> = [] }

pub spec fn Figure.whole_caption(self) -> [Paragraph] { @caption.flat_map(box => box.paragraphs) }

pub fn Figure.paragraphs(self) -> List<Paragraph> {
  claim result == @whole_caption()

  @caption.flat_map(box => box.paragraphs)
}

pub data Discarded { line: Int, what: Text }

pub data Roles {
  title: TextBox? = none,
  bodies: List<TextBox> = [],
  figures: List<Figure> = [],
  footers: List<TextBox> = [],
  slide_numbers: List<TextBox> = [],
  off_slide: List<TextBox> = [],
  off_slide_pictures: List<Picture> = [],
  discarded: List<Discarded> = [],
  // The captions that might belong to another picture, in the order of their lines.
  close_captions: List<Doubt> = [],
}

// How often each text and each picture appears in the same place, in the whole deck.
pub type Repeats { texts: Map<(Rect, Text), Int>, pictures: Map<(Rect, Text), Int> }

pub fn Repeats.new(deck: Deck) -> Repeats {
  var repeats = Repeats { texts: Map(), pictures: Map() }
  for slide in deck.slides {
    for box in slide.texts { repeats.texts.increment((box.rect, words_of(box))) }
    for picture in slide.pictures { repeats.pictures.increment((picture.rect, picture.file)) }
  }

  repeats
}

fn Repeats.has_text(self, box: TextBox) -> Bool {
  @texts.get((box.rect, words_of(box))) is some(count) and count > 1
}

fn Repeats.has_picture(self, picture: Picture) -> Bool {
  @pictures.get((picture.rect, picture.file)) is some(count) and count > 1
}

fn words_of(box: TextBox) -> Text { box.paragraphs.map(each => each.text).join("\n") }

fn characters_in(paragraphs: [Paragraph]) -> Int { paragraphs.sum(each => each.text.char_count()) }

// Whether the box could be another picture's caption, and is no farther from that one.
spec fn is_as_near(label: TextBox, own: Picture, other: Picture) -> Bool {
  other.line != own.line
    and caption_gap(label, other.rect) is not none
    and label.rect.gap_to(other.rect) <= label.rect.gap_to(own.rect)
}

spec fn names_all(doubt: Doubt, label: TextBox, own: Picture, other: Picture) -> Bool {
  doubt.puzzle is :caption
    and doubt.lines.has(label.line)
    and doubt.lines.has(own.line)
    and doubt.lines.has(other.line)
}

// A picture that's kept can, and so can one that's only discarded because it has no caption.
spec fn can_have_caption(
  picture: Picture,
  kept: [Figure],
  canvas: Canvas,
  repeats: Repeats,
) -> Bool {
  (picture.mark is not some(:decoration)
      and canvas.shows(picture.rect)
      and backdrop_kind(picture, canvas, repeats, is_bare: false) is none)
    or kept.any(figure => figure.picture == picture)
}

// Each caption starts with one of the slide's boxes. If that's unmarked, and as near to another
// picture that it could belong to, there's an entry that names the box and both pictures.
pub spec fn Roles.tells_of_close_captions(
  self,
  slide: Slide,
  canvas: Canvas,
  repeats: Repeats,
) -> Bool {
  every figure in @figures {
    if figure.caption.first() is some(label) {
      slide.texts.has(label) and not label.paragraphs.is_empty() and every other in slide.pictures {
        if label.mark is none
            and can_have_caption(other, @figures, canvas, repeats)
            and is_as_near(label, figure.picture, other) {
          any doubt in @close_captions { names_all(doubt, label, figure.picture, other) }
        }
      }
    }
  }
}

pub fn infer(slide: Slide, canvas: Canvas, repeats: Repeats) -> Roles {
  // Every paragraph, picture and shape gets one role.
  claim every piece: Piece { piece.in_roles(result) == piece.in_slide(slide) }
  claim marks.are_obeyed(slide, result)
  claim result.tells_of_close_captions(slide, canvas, repeats)
  claim terminates

  var roles = guess(slide, canvas, repeats)
  if slide.has_marked_boxes() {
    roles = marks.obey(slide, roles)

    // The footers that repeat come first, as they do on a slide with no marks.
    roles.footers.sort_by(box => not repeats.has_text(box))
  }

  roles.close_captions =
    close_captions(roles.figures, possible_owners(slide.pictures, roles.figures, canvas, repeats))

  roles
}

// Takes no notice of marks.
fn guess(slide: Slide, canvas: Canvas, repeats: Repeats) -> Roles {
  claim every piece: Piece { piece.in_roles(result) == piece.in_slide(slide) }

  var roles = Roles.of_shapes(slide)
  var texts = roles.sift_texts(slide, canvas, repeats)
  if find_title(texts, canvas) is some(at) { roles.title = texts.remove(at) }
  is_bare = slide.pictures.count(picture => canvas.shows(picture.rect)) == 1
    and texts.is_empty()
    and roles.title is none
  pictures = roles.sift_pictures(slide.pictures, canvas, repeats, is_bare)
  labeled = take_labels(pictures, edit texts)
  kept = roles.sift_ornaments(labeled, canvas, repeats)
  roles.figures.append(take_captions(kept, edit texts, canvas))
  spec before = roles
  for at, box in texts {
    invariant every piece: Piece {
      piece.in_roles(roles) == piece.in_roles(before) + piece.in_boxes(texts[..at])
    }

    if is_footer(box, canvas) { roles.footers.push(box) } else { roles.bodies.push(box) }
  }

  roles.discarded.sort_by(item => item.line)
  roles
}

// Starts a slide's roles by discarding its shapes.
pub fn Roles.of_shapes(slide: Slide) -> Roles {
  claim result.title is none
  claim every piece: Piece {
    piece.in_roles(result) == slide.shapes.sum(shape => piece.at_line(shape.line))
  }

  var roles = Roles {}
  for shape in slide.shapes {
    roles.discard(shape.line, if shape.name.is_empty() { "shape" } else { "shape ({shape.name})" })
  }

  roles
}

// Gives a role to each box whose role doesn't depend on the others, and returns the rest.
fn Roles.sift_texts(edit self, slide: Slide, canvas: Canvas, repeats: Repeats) -> List<TextBox> {
  claim @title == old @title and @figures == old @figures
  claim every box in result { slide.texts.has(box) and not box.paragraphs.is_empty() }
  claim every piece: Piece {
    piece.in_roles(self) + piece.in_boxes(result)
      == piece.in_roles(old self) + slide.texts.sum(box => piece.in_old_box(box))
  }

  var texts = List<TextBox>()
  for at, box in slide.texts {
    invariant every piece: Piece {
      piece.in_roles(self) + piece.in_boxes(texts)
        == piece.in_roles(old self) + slide.texts[..at].sum(each => piece.in_old_box(each))
    }

    if box.paragraphs.is_empty() {
      @discard_empty(box)
    } else if not canvas.shows(box.rect) {
      @off_slide.push(box)
    } else if is_footer(box, canvas) and words_of(box).trim().to_int() == slide.number {
      @slide_numbers.push(box)
    } else if is_footer(box, canvas) and repeats.has_text(box) {
      @footers.push(box)
    } else {
      texts.push(box)
    }
  }

  texts
}

// Returns the pictures that could have a caption, and gives the others their roles.
fn Roles.sift_pictures(
  edit self,
  all: [Picture],
  canvas: Canvas,
  repeats: Repeats,
  is_bare: Bool,
) -> List<Picture> {
  claim every piece: Piece {
    piece.in_roles(self) + piece.in_pictures(result)
      == piece.in_roles(old self) + piece.in_pictures(all)
  }

  var pictures = List<Picture>()
  for at, picture in all {
    invariant every piece: Piece {
      piece.in_roles(self) + piece.in_pictures(pictures)
        == piece.in_roles(old self) + piece.in_pictures(all[..at])
    }

    if not canvas.shows(picture.rect) {
      @off_slide_pictures.push(picture)
    } else if backdrop_kind(picture, canvas, repeats, is_bare) is some(kind) {
      @discard(picture.line, "{kind} ({picture.file})")
    } else {
      pictures.push(picture)
    }
  }

  pictures
}

// Discards the logos and icons, and returns the other pictures.
fn Roles.sift_ornaments(
  edit self,
  all: [Labeled],
  canvas: Canvas,
  repeats: Repeats,
) -> List<Labeled> {
  claim every labeled in result { all.has(labeled) }
  claim every piece: Piece {
    piece.in_roles(self) + in_labeled(piece, result)
      == piece.in_roles(old self) + in_labeled(piece, all)
  }

  var kept = List<Labeled>()
  for at, labeled in all {
    invariant every piece: Piece {
      piece.in_roles(self) + in_labeled(piece, kept)
        == piece.in_roles(old self) + in_labeled(piece, all[..at])
    }

    if ornament_kind(labeled, canvas, repeats) is some(kind) {
      @discard(labeled.picture.line, "{kind} ({labeled.picture.file})")
    } else {
      kept.push(labeled)
    }
  }

  kept
}

pub fn Roles.discard(edit self, line: Int, what: Str) { @discarded.push(Discarded { line, what }) }

pub fn Roles.discard_empty(edit self, box: TextBox) { @discard(box.line, "empty text box") }

// A label is a few words, and not a list or a passage.
fn is_label(paragraphs: [Paragraph]) -> Bool {
  paragraphs.size <= max_label_paragraphs
    and characters_in(paragraphs) <= max_label_characters
    and paragraphs.count(each => measure.is_list_item(each.text)) <= 1
}

// A footer is small print that starts in the bottom eighth of the slide.
fn is_footer(box: TextBox, canvas: Canvas) -> Bool {
  box.font <= small_type and box.rect.top * 8 >= canvas.height * 7 and is_label(box.paragraphs)
}

// Returns the type size that most of the characters have, or the smaller in a tie.
fn usual_font(texts: [TextBox]) -> Int? {
  var characters = Map<Int, Int>()
  for box in texts {
    characters.get_or_insert(box.font, 0) += characters_in(box.paragraphs)
  }

  characters.entry_list().max_by(entry => (entry.value, -entry.key))?.key
}

// Looks in the top fifth of the slide first, so that a huge number further down doesn't take the
// title's place. A cover's title can be anywhere, if it's larger than all the other text.
fn find_title(texts: [TextBox], canvas: Canvas) -> Size? {
  if largest_label(texts, box => box.rect.top * 5 < canvas.height) is some(at) {
    box = texts[at]
    others = texts.filter(other => other.line != box.line)
    stands_out = box.font >= large_type or (usual_font(others) is some(usual) and box.font > usual)

    // Two headings side by side belong to columns.
    has_twin =
      others.any(other => other.font == box.font and other.rect.down().meets(box.rect.down()))
    if stands_out and not has_twin { return at }
  }

  at = try largest_label(texts, _ => true)
  box = texts[at]
  is_largest = texts.all(other => other.line == box.line or other.font < box.font)
  if is_largest and box.font >= large_type { at } else { none }
}

fn positions_where(texts: [TextBox], is_wanted: fn(TextBox) -> Bool) -> List<Size> {
  var positions = List<Size>()
  for at, box in texts {
    if is_wanted(box) { positions.push(at) }
  }

  positions
}

fn largest_label(texts: [TextBox], is_wanted: fn(TextBox) -> Bool) -> Size? {
  positions_where(texts, box => is_wanted(box) and is_label(box.paragraphs))
    .min_by(at => (-texts[at].font, texts[at].rect.top, texts[at].rect.left))
}

// Names the pictures that are decoration whatever text is near them. A picture that fills the slide
// is only a background if it's used again and has something in front of it.
fn backdrop_kind(picture: Picture, canvas: Canvas, repeats: Repeats, is_bare: Bool) -> Str? {
  rect = picture.rect
  if min(rect.width, rect.height) <= max_rule_thickness { return "rule" }
  fills_slide = rect.width * 20 >= canvas.width * 19 and rect.height * 20 >= canvas.height * 19
  if fills_slide and repeats.has_picture(picture) and not is_bare { "background" } else { none }
}

// Names the pictures that are decoration unless they have a caption.
fn ornament_kind(labeled: Labeled, canvas: Canvas, repeats: Repeats) -> Str? {
  if labeled.label is not none { return none }
  rect = labeled.picture.rect
  is_small = rect.width * rect.height * 30 <= canvas.width * canvas.height
  if is_small and repeats.has_picture(labeled.picture) { return "logo" }
  if max(rect.width, rect.height) <= max_icon_size { "icon" } else { none }
}

// Whether the box lines up with the picture from side to side, as a caption has to.
fn lines_up(rect: Rect, picture: Rect) -> Bool {
  rect.shares_half_width(picture) and rect.width <= picture.width * 2 + 2 * max_icon_size
}

// How far a caption's box may be from its picture, or from the box before it: two of its own lines.
fn reach_of(box: TextBox) -> Int { 2 * box.font }

// Whether the box starts just below the picture, or over its lowest fifth.
fn is_at_foot(box: TextBox, picture: Rect) -> Bool {
  -picture.height / 5 <= box.rect.top - picture.bottom() <= reach_of(box)
}

// A box that's above the picture may overlap it by half of a line.
fn is_above(box: TextBox, picture: Rect) -> Bool {
  not is_at_foot(box, picture) and picture.top - box.rect.bottom() >= -box.font / 2
}

// Returns how far the box is from the picture, if it's where a caption would be.
fn caption_gap(box: TextBox, picture: Rect) -> Int? {
  if not lines_up(box.rect, picture) { return none }
  if is_at_foot(box, picture) { return max(box.rect.top - picture.bottom(), 0) }
  above = picture.top - box.rect.bottom()
  if is_above(box, picture) and above <= reach_of(box) { max(above, 0) } else { none }
}

// Whether the box lies where it could begin the picture's caption, or continue one that ends with
// `last`, whatever its type size and length.
pub fn lies_as_caption(box: TextBox, picture: Rect, last: TextBox?) -> Bool {
  if caption_gap(box, picture) is not none { return true }
  last is some(end)
    and not is_above(end, picture)
    and is_close_beneath(box, end)
    and lines_up(box.rect, picture)
}

// A picture and the first box of its caption.
data Labeled { picture: Picture, label: TextBox? = none }

spec fn in_labeled(piece: Piece, pictures: [Labeled]) -> Int {
  pictures.sum(each => piece.at_line(each.picture.line))
    + pictures.sum(each => piece.in_box(each.label))
}

data Pairing { gap: Int, picture: Size, text: Size, is_at_foot: Bool }

// Pairs each picture with a label in small type, and removes those from `texts`. The pairs of the
// better trial are made first, and then the rest, nearest first.
fn take_labels(pictures: [Picture], edit texts: List<TextBox>) -> List<Labeled> {
  claim result.size == pictures.size and every at, each in result { each.picture == pictures[at] }
  claim every each in result { each.label is not some(box) or (old texts).has(box) }
  claim every piece: Piece {
    in_labeled(piece, result) + piece.in_boxes(texts)
      == piece.in_pictures(pictures) + piece.in_boxes(old texts)
  }

  var labeled = pictures.map(picture => Labeled { picture }), unpaired = texts.map(box => some(box))
  pairings = nearest_pairings(pictures, texts)
  for pairing in better_trial(pairings) + pairings {
    invariant every piece: Piece {
      in_labeled(piece, labeled) + unpaired.sum(box => piece.in_box(box))
        == piece.in_pictures(pictures) + piece.in_boxes(texts)
    }

    edit owner = labeled[pairing.picture]
    if owner.label is none { owner.label = unpaired[pairing.text].take() }
  }

  texts.clear()
  for at, box in unpaired {
    invariant every piece: Piece {
      piece.in_boxes(texts) == unpaired[..at].sum(each => piece.in_box(each))
    }

    if box is some(left) { texts.push(left) }
  }

  labeled
}

fn nearest_pairings(pictures: [Picture], texts: [TextBox]) -> List<Pairing> {
  usual = usual_font(texts)
  var pairings = List<Pairing>()
  for text, box in texts {
    is_small = box.font <= small_type or (usual is some(font) and box.font < font)
    if not is_small or not is_label(box.paragraphs) { continue }
    for picture, each in pictures {
      gap = caption_gap(box, each.rect) else continue
      pairings.push(Pairing { gap, picture, text, is_at_foot: is_at_foot(box, each.rect) })
    }
  }

  // A label that's midway between two pictures belongs to the upper one. Of two labels, the upper
  // is taken, since a caption only grows downward.
  pairings.sort_by(each => {
    picture = pictures[each.picture].rect
    label = texts[each.text].rect
    (each.gap, picture.top, picture.left, label.top, label.left)
  })

  pairings
}

// A slide's captions tend to be on one side of their pictures, even if some are nearer to the next
// picture. Returns the pairs of the side that gives more pictures a caption, or none in a tie.
fn better_trial(pairings: [Pairing]) -> List<Pairing> {
  beneath = trial(pairings.filter(each => each.is_at_foot))
  above = trial(pairings.filter(each => not each.is_at_foot))
  if beneath.size > above.size { beneath } else if above.size > beneath.size { above } else { [] }
}

// Keeps each pairing whose picture and label are both still free.
fn trial(pairings: [Pairing]) -> List<Pairing> {
  var pairs = List<Pairing>(), pictures = Set<Size>(), texts = Set<Size>()
  for each in pairings {
    if pictures.has(each.picture) or texts.has(each.text) { continue }
    pictures.add(each.picture)
    texts.add(each.text)
    pairs.push(each)
  }

  pairs
}

// Leaves out the pictures that no caption would have saved.
fn possible_owners(
  all: [Picture],
  kept: [Figure],
  canvas: Canvas,
  repeats: Repeats,
) -> List<Picture> {
  claim every picture in all {
    if can_have_caption(picture, kept, canvas, repeats) { result.has(picture) }
  }

  all.filter(picture => {
    is_ruled_out = picture.mark is some(:decoration)
      or not canvas.shows(picture.rect)
      or backdrop_kind(picture, canvas, repeats, is_bare: false) is not none
    not is_ruled_out or kept.any(figure => figure.picture == picture)
  })
}

// Finds the captions that start no farther from another picture that they could belong to. That may
// be a logo or an icon, which is only discarded because it got no caption.
fn close_captions(figures: [Figure], pictures: [Picture]) -> List<Doubt> {
  claim every own in figures {
    every other in pictures {
      if own.caption.first() is some(label)
          and label.mark is none
          and is_as_near(label, own.picture, other) {
        any doubt in result { names_all(doubt, label, own.picture, other) }
      }
    }
  }

  figures
    .sorted_by(each => each.caption.first()?.line else 0)
    .filter_map(own => doubt_about(own, pictures))
}

// A caption whose first box is marked is in no doubt.
fn doubt_about(own: Figure, pictures: [Picture]) -> Doubt? {
  claim every other in pictures {
    if own.caption.first() is some(label)
        and label.mark is none
        and is_as_near(label, own.picture, other) {
      result is some(doubt) and names_all(doubt, label, own.picture, other)
    }
  }

  label = try own.caption.first()
  if label.mark is not none { return none }
  rivals = pictures.filter(other => is_rival(other, own.picture, label))
  if rivals.is_empty() { return none }
  lines = rivals.map(rival => rival.line) + [own.picture.line, label.line]
  Doubt { puzzle: :caption, lines: lines.sorted() }
}

fn is_rival(other: Picture, own: Picture, label: TextBox) -> Bool {
  other.line != own.line
    and caption_gap(label, other.rect) is some(gap)
    and gap <= label.rect.gap_to(own.rect)
}

// Gives each picture its whole caption. They take boxes in the order that they're looked at.
fn take_captions(pictures: [Labeled], edit texts: List<TextBox>, canvas: Canvas) -> List<Figure> {
  claim result.size == pictures.size and every at, figure in result {
    figure.picture == pictures[at].picture and figure.caption.first() == pictures[at].label
  }

  claim every piece: Piece {
    piece.in_figures(result) + piece.in_boxes(texts)
      == in_labeled(piece, pictures) + piece.in_boxes(old texts)
  }

  var figures = pictures.map(each => Figure { picture: each.picture })
  turns = order.by_rows(pictures.map(each => each.picture.rect))
  for turn, at in turns {
    invariant every piece: Piece {
      piece.in_figures(figures) + piece.in_boxes(texts)
        == pictures.sum(each => piece.at_line(each.picture.line))
          + turns[..turn].sum(
            done => order.weight_at(pictures, done, each => piece.in_box(each.label))
          )
          + piece.in_boxes(old texts)
    }

    label = pictures[at].label else continue
    figures[at].caption.append(take_caption(label, pictures[at].picture.rect, edit texts, canvas))
  }

  prove every piece: Piece {
    turns.sum(done => order.weight_at(pictures, done, each => piece.in_box(each.label)))
      == pictures.sum(each => piece.in_box(each.label))
  } by {
    order.visits_each_once(turns, pictures, each => piece.in_box(each.label))
  }

  figures
}

// Returns the label and the boxes that continue it, which leave `texts`.
fn take_caption(
  label: TextBox,
  picture: Rect,
  edit texts: List<TextBox>,
  canvas: Canvas,
) -> List<TextBox> {
  claim result.first() == label
  claim every piece: Piece {
    piece.in_boxes(result) + piece.in_boxes(texts)
      == piece.in_text(label.paragraphs) + piece.in_boxes(old texts)
  }

  if not is_at_foot(label, picture) { return [label] }
  var caption: List<TextBox> = [label], paragraphs = copy label.paragraphs
  loop {
    // Each box that the caption gains is one that `texts` loses.
    invariant every piece: Piece {
      piece.in_boxes(caption) + piece.in_boxes(texts)
        == piece.in_text(label.paragraphs) + piece.in_boxes(old texts)
    }

    decreases texts.size

    last = caption[caption.size - 1]
    candidates = positions_where(texts, box => {
      is_close_beneath(box, last)
        and box.font <= last.font
        and lines_up(box.rect, picture)
        and not is_footer(box, canvas)
        and is_label(paragraphs[..] + box.paragraphs)
    })

    next = candidates.min_by(at => (texts[at].rect.top, texts[at].rect.left)) else return caption
    paragraphs.extend(texts[next].paragraphs)
    caption.push(texts.remove(next))
  }
}

fn is_close_beneath(box: TextBox, last: TextBox) -> Bool {
  last.rect.top < box.rect.top <= last.rect.bottom() + reach_of(box)
}
