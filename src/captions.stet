// Where a caption may lie, and how it grows from its first box. pairing.stet chooses that box.
import ./deck { Picture, TextBox }
import ./geometry { Canvas, Rect, point }
import ./labels { Candidate, is_footer, is_label, positions_where, times_in }

// A picture travels with the boxes of its caption, if it has one. They go from the top.
pub data Figure { picture: Picture, caption: List<TextBox> = [] }

// A caption may be twice as wide as its picture, and this much more. Otherwise a small picture,
// such as an icon, would leave no room for even a few words.
const extra_width = 96 * point

// Whether the box lines up with the picture from side to side, as a caption has to.
pub fn lines_up(rect: Rect, picture: Rect) -> Bool {
  rect.shares_half_width(picture) and rect.width <= picture.width * 2 + extra_width
}

// How far a caption's box may be from its picture, or from the box before it: two of its own lines.
fn reach_of(box: TextBox) -> Int { 2 * box.font }

// Whether the box starts just below the picture, or over its lowest fifth.
pub fn is_at_foot(box: TextBox, picture: Rect) -> Bool {
  -picture.height / 5 <= box.rect.top - picture.bottom() <= reach_of(box)
}

// A box that's above the picture may overlap it by half of a line.
pub fn is_above(box: TextBox, picture: Rect) -> Bool {
  not is_at_foot(box, picture) and picture.top - box.rect.bottom() >= -box.font / 2
}

// Returns how far the box is from the picture, if it's where a caption would be.
pub fn caption_gap(box: TextBox, picture: Rect) -> Int? {
  if not lines_up(box.rect, picture) { return none }
  if is_at_foot(box, picture) { return max(box.rect.top - picture.bottom(), 0) }
  above = picture.top - box.rect.bottom()
  if is_above(box, picture) and above <= reach_of(box) { max(above, 0) } else { none }
}

pub fn is_close_beneath(box: TextBox, last: TextBox) -> Bool {
  last.rect.top < box.rect.top <= last.rect.bottom() + reach_of(box)
}

// Returns the label and the boxes that continue it, which leave `texts`.
pub fn grow(
  label: Candidate,
  picture: Rect,
  edit texts: List<Candidate>,
  canvas: Canvas,
) -> List<Candidate> {
  claim result.size > 0 and result[0].at == label.at
  claim every at: Size {
    times_in(result, at) + times_in(texts, at) == Int(label.at == at) + times_in(old texts, at)
  }

  var caption: List<Candidate> = [label]
  if not is_at_foot(label.box, picture) { return caption }
  var paragraphs = copy label.box.paragraphs
  loop {
    // Each box that the caption gains is one that `texts` loses.
    invariant every at: Size {
      times_in(caption, at) + times_in(texts, at) == Int(label.at == at) + times_in(old texts, at)
    }

    decreases texts.size

    last = caption[caption.size - 1].box
    qualified = positions_where(texts, each => {
      is_close_beneath(each.box, last)
        and each.box.font <= last.font
        and lines_up(each.box.rect, picture)
        and not is_footer(each.box, canvas)
        and is_label(paragraphs[..] + each.box.paragraphs)
    })

    next =
      qualified.min_by(at => (texts[at].box.rect.top, texts[at].box.rect.left)) else return caption
    paragraphs.extend(texts[next].box.paragraphs)
    caption.push(texts.remove(next))
  }
}
