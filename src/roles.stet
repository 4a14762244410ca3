// Infers what each box is for, from its position and its type size, and then from its mark.
import ./captions { Figure, caption_gap }
import ./deck { Deck, Picture, Slide, TextBox }
import ./decoration { backdrop_kind }
import ./geometry { Canvas, Rect, point }
import ./guess
import ./marks
import ./order { Doubt }
import ./repeats { Repeats }
import ./tally { Piece }

// What one box is for. A caption holds its picture's position in the slide's list.
pub type TextRole = title | body | footer | caption(Size) | slide_number | off_slide
pub type PictureRole = kept | off_slide | discarded(Text)

pub data Discarded { line: Int, what: Text }

// A slide's boxes, gathered by their roles.
pub data Roles {
  title: TextBox? = none,
  bodies: List<TextBox> = [],
  figures: List<Figure> = [],
  // The ones that repeat come first.
  footers: List<TextBox> = [],
  slide_numbers: List<TextBox> = [],
  off_slide: List<TextBox> = [],
  off_slide_pictures: List<Picture> = [],
  discarded: List<Discarded> = [],
  // The captions that might belong to another picture, in the order of their lines.
  close_captions: List<Doubt> = [],
}

// Whether the box could be another picture's caption, and is no farther from that one.
spec fn is_as_near(label: TextBox, own: Picture, other: Picture) -> Bool {
  other.line != own.line
    and caption_gap(label, other.rect) is not none
    and label.rect.gap_to(other.rect) <= label.rect.gap_to(own.rect)
}

spec fn names_all(doubt: Doubt, label: TextBox, own: Picture, other: Picture) -> Bool {
  doubt.puzzle is :caption
    and doubt.lines.has(label.line)
    and doubt.lines.has(own.line)
    and doubt.lines.has(other.line)
}

// A picture that's kept can, and so can one that's only discarded because it has no caption.
spec fn can_have_caption(
  picture: Picture,
  kept: [Figure],
  canvas: Canvas,
  repeats: Repeats,
) -> Bool {
  (picture.mark is not some(:decoration)
      and canvas.shows(picture.rect)
      and backdrop_kind(picture, canvas, repeats, is_bare: false) is none)
    or kept.any(figure => figure.picture == picture)
}

// Each caption starts with one of the slide's boxes. If that's unmarked, and as near to another
// picture that it could belong to, there's an entry that names the box and both pictures.
pub spec fn Roles.tells_of_close_captions(
  self,
  slide: Slide,
  canvas: Canvas,
  repeats: Repeats,
) -> Bool {
  every figure in @figures {
    if figure.caption.first() is some(label) {
      slide.texts.has(label) and not label.paragraphs.is_empty() and every other in slide.pictures {
        if label.mark is none
            and can_have_caption(other, @figures, canvas, repeats)
            and is_as_near(label, figure.picture, other) {
          any doubt in @close_captions { names_all(doubt, label, figure.picture, other) }
        }
      }
    }
  }
}

pub fn infer(slide: Slide, canvas: Canvas, repeats: Repeats) -> Roles {
  // Every paragraph, picture and shape gets one role.
  claim every piece: Piece { piece.in_roles(result) == piece.in_slide(slide) }
  claim marks.are_obeyed(slide, result)
  claim result.tells_of_close_captions(slide, canvas, repeats)
  claim terminates

  guesses = guess.each_role(slide, canvas, repeats)
  var found = Roles.of_shapes(slide)
  caption_boxes = deal_texts(slide, guesses.texts, repeats, edit found)
  deal_pictures(slide, guesses.pictures, caption_boxes, edit found)
  found.discarded.sort_by(item => item.line)
  owners = possible_owners(slide.pictures, found.figures, canvas, repeats)
  found.close_captions = close_captions(found.figures, owners)
  found
}

// Starts a slide's roles by discarding its shapes.
fn Roles.of_shapes(slide: Slide) -> Roles {
  claim result.title is none and result.figures.is_empty()
  claim every piece: Piece {
    piece.in_roles(result) == slide.shapes.sum(shape => piece.at_line(shape.line))
  }

  var roles = Roles {}
  for shape in slide.shapes {
    roles.discard(shape.line, if shape.name.is_empty() { "shape" } else { "shape ({shape.name})" })
  }

  roles
}

fn Roles.discard(edit self, line: Int, what: Str) { @discarded.push(Discarded { line, what }) }

spec fn are_from(slide: Slide, boxes: [TextBox]) -> Bool {
  every box in boxes { slide.texts.has(box) and not box.paragraphs.is_empty() }
}

// The box is among those for a picture of the file that its mark names.
spec fn is_dealt_as_caption(box: TextBox, pictures: [Picture], captions: [List<TextBox>]) -> Bool {
  box.mark is not some(:caption(file)) or any at, picture in pictures {
    picture.file == file.name and at < captions.size and captions[at].has(box)
  }
}

// Returns the boxes of each picture's caption, and gives the other boxes their roles.
fn deal_texts(
  slide: Slide,
  guesses: [TextRole],
  repeats: Repeats,
  edit found: Roles,
) -> List<List<TextBox>> {
  claim result.size == slide.pictures.size
  claim every box in slide.texts {
    box.paragraphs.is_empty()
      or (marks.has_plain_role(box, found) and is_dealt_as_caption(box, slide.pictures, result))
  }

  claim found.figures == (old found).figures
  claim every boxes in result { are_from(slide, boxes) }
  claim every piece: Piece {
    piece.in_roles(found) + piece.in_groups(result)
      == piece.in_roles(old found) + slide.texts.sum(box => piece.in_old_box(box))
  }

  var captions = slide.pictures.map(_ => List<TextBox>()), own_footers = List<TextBox>()
  for at, box in slide.texts {
    invariant captions.size == slide.pictures.size
    invariant every boxes in captions { are_from(slide, boxes) }
    invariant every done in slide.texts[..at] {
      done.paragraphs.is_empty()
        or marks.has_plain_role(done, found)
        or (done.mark is some(:footer) and own_footers.has(done))
    }

    invariant every done in slide.texts[..at] {
      done.paragraphs.is_empty() or is_dealt_as_caption(done, slide.pictures, captions)
    }

    invariant every piece: Piece {
      piece.in_roles(found) + piece.in_groups(captions) + piece.in_boxes(own_footers)
        == piece.in_roles(old found) + slide.texts[..at].sum(each => piece.in_old_box(each))
    }

    if box.paragraphs.is_empty() {
      found.discard(box.line, "empty text box")
      continue
    }

    match marks.text_role(box, guesses[at], slide) {
      :title => {
        if found.title is not none { panic("a second `as title` is refused") }
        found.title = box
      }
      :body => found.bodies.push(box)
      :footer if repeats.has_text(box) => found.footers.push(box)
      :footer => own_footers.push(box)
      :caption(picture) => captions[picture].push(box)
      :slide_number => found.slide_numbers.push(box)
      :off_slide => found.off_slide.push(box)
    }
  }

  found.footers.append(own_footers)
  captions
}

spec fn has_figure(picture: Picture, boxes: [TextBox], figures: [Figure]) -> Bool {
  every box in boxes {
    box.paragraphs.is_empty()
      or any figure in figures { figure.picture == picture and figure.caption.has(box) }
  }
}

fn deal_pictures(
  slide: Slide,
  guesses: [PictureRole],
  captions: [List<TextBox>],
  edit found: Roles,
) {
  proved require captions.size == slide.pictures.size
  proved require every boxes in captions { are_from(slide, boxes) }
  proved require found.figures.is_empty()
  claim found.title == (old found).title
    and found.bodies == (old found).bodies
    and found.footers == (old found).footers
  claim every picture in slide.pictures { marks.has_picture_role(picture, found) }
  claim every at, picture in slide.pictures { has_figure(picture, captions[at], found.figures) }
  claim every figure in found.figures { are_from(slide, figure.caption) }
  claim every piece: Piece {
    piece.in_roles(found)
      == piece.in_roles(old found) + piece.in_pictures(slide.pictures) + piece.in_groups(captions)
  }

  for at, picture in slide.pictures {
    invariant every done in slide.pictures[..at] { marks.has_picture_role(done, found) }
    invariant every done in 0..at {
      has_figure(slide.pictures[done], captions[done], found.figures)
    }

    invariant every figure in found.figures { are_from(slide, figure.caption) }
    invariant every piece: Piece {
      piece.in_roles(found)
        == piece.in_roles(old found)
          + piece.in_pictures(slide.pictures[..at])
          + piece.in_groups(captions[..at])
    }

    caption = captions[at].sorted_by(box => (box.rect.top, box.rect.left))
    match marks.picture_role(picture, guesses[at], has_caption: not caption.is_empty()) {
      :kept => found.figures.push(Figure { picture, caption })
      :off_slide => found.off_slide_pictures.push(picture)
      :discarded(what) => found.discard(picture.line, what)
    }
  }
}

// Leaves out the pictures that no caption would have saved.
fn possible_owners(
  all: [Picture],
  kept: [Figure],
  canvas: Canvas,
  repeats: Repeats,
) -> List<Picture> {
  claim every picture in all {
    if can_have_caption(picture, kept, canvas, repeats) { result.has(picture) }
  }

  all.filter(picture => {
    is_ruled_out = picture.mark is some(:decoration)
      or not canvas.shows(picture.rect)
      or backdrop_kind(picture, canvas, repeats, is_bare: false) is not none
    not is_ruled_out or kept.any(figure => figure.picture == picture)
  })
}

// Finds the captions that start no farther from another picture that they could belong to. That may
// be a logo or an icon, which is only discarded because it got no caption.
fn close_captions(figures: [Figure], pictures: [Picture]) -> List<Doubt> {
  claim every own in figures {
    every other in pictures {
      if own.caption.first() is some(label)
          and label.mark is none
          and is_as_near(label, own.picture, other) {
        any doubt in result { names_all(doubt, label, own.picture, other) }
      }
    }
  }

  figures
    .sorted_by(each => each.caption.first()?.line else 0)
    .filter_map(own => doubt_about(own, pictures))
}

// A caption whose first box is marked is in no doubt.
fn doubt_about(own: Figure, pictures: [Picture]) -> Doubt? {
  claim every other in pictures {
    if own.caption.first() is some(label)
        and label.mark is none
        and is_as_near(label, own.picture, other) {
      result is some(doubt) and names_all(doubt, label, own.picture, other)
    }
  }

  label = try own.caption.first()
  if label.mark is not none { return none }
  rivals = pictures.filter(other => is_rival(other, own.picture, label))
  if rivals.is_empty() { return none }
  lines = rivals.map(rival => rival.line) + [own.picture.line, label.line]
  Doubt { puzzle: :caption, lines: lines.sorted() }
}

fn is_rival(other: Picture, own: Picture, label: TextBox) -> Bool {
  other.line != own.line
    and caption_gap(label, other.rect) is some(gap)
    and gap <= label.rect.gap_to(own.rect)
}
