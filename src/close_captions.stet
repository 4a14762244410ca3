// Finds the captions that might belong to another picture, so that the user can check them.
import ./captions { Figure, caption_gap }
import ./deck { Picture, Slide, TextBox }
import ./decoration { backdrop_kind }
import ./doubts { Doubt }
import ./geometry { Canvas }
import ./repeats { Repeats }
import ./roles { Roles }

// Whether the box could be another picture's caption, and is no farther from that one.
spec fn is_as_near(label: TextBox, own: Picture, other: Picture) -> Bool {
  other.line != own.line
    and caption_gap(label, other.rect) is not none
    and label.rect.gap_to(other.rect) <= label.rect.gap_to(own.rect)
}

spec fn names_all(doubt: Doubt, label: TextBox, own: Picture, other: Picture) -> Bool {
  doubt.puzzle is :caption
    and doubt.lines.has(label.line)
    and doubt.lines.has(own.line)
    and doubt.lines.has(other.line)
}

// A picture that's kept can, and so can one that's only discarded because it has no caption.
spec fn can_have_caption(
  picture: Picture,
  kept: [Figure],
  canvas: Canvas,
  repeats: Repeats,
) -> Bool {
  (picture.mark is not some(:decoration)
      and canvas.shows(picture.rect)
      and backdrop_kind(picture, canvas, repeats, is_bare: false) is none)
    or kept.any(figure => figure.picture == picture)
}

// Each caption starts with one of the slide's boxes. If that's unmarked, and as near to another
// picture that it could belong to, there's an entry that names the box and both pictures.
pub spec fn are_told(found: Roles, slide: Slide, canvas: Canvas, repeats: Repeats) -> Bool {
  every figure in found.figures {
    if figure.caption.first() is some(label) {
      slide.texts.has(label) and not label.paragraphs.is_empty() and every other in slide.pictures {
        if label.mark is none
            and can_have_caption(other, found.figures, canvas, repeats)
            and is_as_near(label, figure.picture, other) {
          any doubt in found.close_captions { names_all(doubt, label, figure.picture, other) }
        }
      }
    }
  }
}

// Finds the captions that start no farther from another picture that they could belong to. That may
// be a logo or an icon, which is only discarded because it got no caption.
pub fn find(figures: [Figure], pictures: [Picture]) -> List<Doubt> {
  claim every own in figures {
    every other in pictures {
      if own.caption.first() is some(label)
          and label.mark is none
          and is_as_near(label, own.picture, other) {
        any doubt in result { names_all(doubt, label, own.picture, other) }
      }
    }
  }

  figures
    .sorted_by(each => each.caption.first()?.line else 0)
    .filter_map(own => doubt_about(own, pictures))
}

// Leaves out the pictures that no caption would have saved.
pub fn possible_owners(
  all: [Picture],
  kept: [Figure],
  canvas: Canvas,
  repeats: Repeats,
) -> List<Picture> {
  claim every picture in all {
    if can_have_caption(picture, kept, canvas, repeats) { result.has(picture) }
  }

  all.filter(picture => {
    is_ruled_out = picture.mark is some(:decoration)
      or not canvas.shows(picture.rect)
      or backdrop_kind(picture, canvas, repeats, is_bare: false) is not none
    not is_ruled_out or kept.any(figure => figure.picture == picture)
  })
}

// A caption whose first box is marked is in no doubt.
fn doubt_about(own: Figure, pictures: [Picture]) -> Doubt? {
  claim every other in pictures {
    if own.caption.first() is some(label)
        and label.mark is none
        and is_as_near(label, own.picture, other) {
      result is some(doubt) and names_all(doubt, label, own.picture, other)
    }
  }

  label = try own.caption.first()
  if label.mark is not none { return none }
  rivals = pictures.filter(other => is_rival(other, own.picture, label))
  if rivals.is_empty() { return none }
  lines = rivals.map(rival => rival.line) + [own.picture.line, label.line]
  Doubt { puzzle: :caption, lines: lines.sorted() }
}

fn is_rival(other: Picture, own: Picture, label: TextBox) -> Bool {
  other.line != own.line
    and caption_gap(label, other.rect) is some(gap)
    and gap <= label.rect.gap_to(own.rect)
}
