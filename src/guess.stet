// Guesses what each box is for, from its position and its type size. It takes no notice of marks.
import ./captions
import ./deck { Picture, Slide, TextBox }
import ./decoration { backdrop_kind, ornament_kind }
import ./geometry { Canvas, point }
import ./labels { Candidate, is_footer, is_label, positions_where, usual_font }
import ./order
import ./pairing
import ./repeats { Repeats, words_of }
import ./roles { PictureRole, TextRole }

// Type that's this large suits a title, whatever else is on the slide.
const large_type = 24 * point

// A role for each box, in the order of the slide's lists. An empty box is discarded whatever it
// has.
pub data Guesses { texts: List<TextRole>, pictures: List<PictureRole> }

pub fn each_role(slide: Slide, canvas: Canvas, repeats: Repeats) -> Guesses {
  var texts = List<TextRole>(), candidates = List<Candidate>()
  for at, box in slide.texts {
    fixed = fixed_role(box, slide.number, canvas, repeats)
    texts.push(fixed else if is_footer(box, canvas) { :footer } else { :body })
    if fixed is none and not box.paragraphs.is_empty() { candidates.push(Candidate { at, box }) }
  }

  is_bare =
    candidates.is_empty() and slide.pictures.count(picture => canvas.shows(picture.rect)) == 1
  if find_title(candidates, canvas) is some(title) { texts[candidates.remove(title).at] = :title }

  pictures = slide.pictures.map(picture => role_of_picture(picture, canvas, repeats, is_bare))
  var guesses = Guesses { texts, pictures }
  guesses.add_captions(slide.pictures, candidates, canvas, repeats)
  guesses
}

// Returns the box's role, if that doesn't depend on the slide's other boxes.
fn fixed_role(box: TextBox, slide_number: Int, canvas: Canvas, repeats: Repeats) -> TextRole? {
  if not canvas.shows(box.rect) { return :off_slide }
  if not is_footer(box, canvas) { return none }
  if words_of(box).trim().to_int() == slide_number { return :slide_number }
  if repeats.has_text(box) { :footer } else { none }
}

// Looks in the top fifth of the slide first, so that a huge number further down doesn't take the
// title's place. A cover's title can be anywhere, if it's larger than all the other text.
fn find_title(texts: [Candidate], canvas: Canvas) -> Size? {
  if largest_label(texts, box => box.rect.top * 5 < canvas.height) is some(at) {
    box = texts[at].box
    others = texts.filter(other => other.box.line != box.line)
    stands_out = box.font >= large_type or (usual_font(others) is some(usual) and box.font > usual)

    // Two headings side by side belong to columns.
    has_twin = others.any(
      other => other.box.font == box.font and other.box.rect.down().meets(box.rect.down())
    )
    if stands_out and not has_twin { return at }
  }

  at = try largest_label(texts, _ => true)
  box = texts[at].box
  is_largest = texts.all(other => other.box.line == box.line or other.box.font < box.font)
  if is_largest and box.font >= large_type { at } else { none }
}

fn largest_label(texts: [Candidate], is_wanted: fn(TextBox) -> Bool) -> Size? {
  positions_where(texts, each => is_wanted(each.box) and is_label(each.box.paragraphs))
    .min_by(at => {
      box = texts[at].box
      (-box.font, box.rect.top, box.rect.left)
    })
}

// A logo or an icon is kept for now, since it may have a caption.
fn role_of_picture(
  picture: Picture,
  canvas: Canvas,
  repeats: Repeats,
  is_bare: Bool,
) -> PictureRole {
  if not canvas.shows(picture.rect) { return :off_slide }
  kind = backdrop_kind(picture, canvas, repeats, is_bare) else return :kept
  discarded_as(kind, picture)
}

fn discarded_as(kind: Str, picture: Picture) -> PictureRole {
  :discarded("{kind} ({picture.file})")
}

// Finds the captions of the pictures that are kept, and discards the logos and icons that get none.
fn Guesses.add_captions(
  edit self,
  pictures: [Picture],
  take candidates: List<Candidate>,
  canvas: Canvas,
  repeats: Repeats,
) {
  owners = positions_where(@pictures, role => role is :kept)
  labels = pairing.take_labels(owners.map(at => pictures[at].rect), edit candidates)
  var kept = List<(Size, Candidate?)>()
  for owner, at in owners {
    if labels[owner] is none and ornament_kind(pictures[at], canvas, repeats) is some(kind) {
      @pictures[at] = discarded_as(kind, pictures[at])
    } else {
      kept.push((at, labels[owner]))
    }
  }

  // The captions take in more boxes in the order that their pictures are looked at.
  for turn in order.of_pictures(kept.map(((at, _)) => pictures[at].rect)) {
    (at, some(label)) = kept[turn] else continue
    for each in captions.grow(label, pictures[at].rect, edit candidates, canvas) {
      @texts[each.at] = :caption(at)
    }
  }
}
