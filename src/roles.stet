// Gives each box its role, by its mark if it has one, and otherwise as it's guessed.
import ./captions { Figure }
import ./close_captions
import ./deck { Picture, Slide, TextBox }
import ./doubts { Doubt }
import ./geometry { Canvas }
import ./guess
import ./marks
import ./repeats { Repeats }
import ./tally { Piece }

// What one box is for. A caption holds its picture's position in the slide's list.
pub type TextRole = title | body | footer | caption(Size) | slide_number | off_slide
pub type PictureRole = kept | off_slide | discarded(Text)

pub data Discarded { line: Int, what: Text }

// A slide's boxes, gathered by their roles.
pub data Roles {
  title: TextBox? = none,
  bodies: List<TextBox> = [],
  figures: List<Figure> = [],
  // The ones that repeat come first.
  footers: List<TextBox> = [],
  slide_numbers: List<TextBox> = [],
  off_slide: List<TextBox> = [],
  off_slide_pictures: List<Picture> = [],
  discarded: List<Discarded> = [],
  // The captions that might belong to another picture, in the order of their lines.
  close_captions: List<Doubt> = [],
}

pub fn infer(slide: Slide, canvas: Canvas, repeats: Repeats) -> Roles {
  // Every paragraph, picture and shape gets one role.
  claim every piece: Piece { piece.in_roles(result) == piece.in_slide(slide) }
  claim marks.are_obeyed(slide, result)
  claim close_captions.are_told(result, slide, canvas, repeats)
  claim terminates

  guesses = guess.each_role(slide, canvas, repeats)
  var found = Roles.of_shapes(slide)
  caption_boxes = deal_texts(slide, guesses.texts, repeats, edit found)
  deal_pictures(slide, guesses.pictures, caption_boxes, edit found)
  found.discarded.sort_by(item => item.line)
  owners = close_captions.possible_owners(slide.pictures, found.figures, canvas, repeats)
  found.close_captions = close_captions.find(found.figures, owners)
  found
}

// Starts a slide's roles by discarding its shapes.
fn Roles.of_shapes(slide: Slide) -> Roles {
  claim result.title is none and result.figures.is_empty()
  claim every piece: Piece {
    piece.in_roles(result) == slide.shapes.sum(shape => piece.at_line(shape.line))
  }

  var roles = Roles {}
  for shape in slide.shapes {
    roles.discard(shape.line, if shape.name.is_empty() { "shape" } else { "shape ({shape.name})" })
  }

  roles
}

fn Roles.discard(edit self, line: Int, what: Str) { @discarded.push(Discarded { line, what }) }

spec fn are_from(slide: Slide, boxes: [TextBox]) -> Bool {
  every box in boxes { slide.texts.has(box) and not box.paragraphs.is_empty() }
}

// The box is among those for a picture of the file that its mark names.
spec fn is_dealt_as_caption(box: TextBox, pictures: [Picture], captions: [List<TextBox>]) -> Bool {
  box.mark is not some(:caption(file)) or any at, picture in pictures {
    picture.file == file.name and at < captions.size and captions[at].has(box)
  }
}

// Returns the boxes of each picture's caption, and gives the other boxes their roles.
fn deal_texts(
  slide: Slide,
  guesses: [TextRole],
  repeats: Repeats,
  edit found: Roles,
) -> List<List<TextBox>> {
  claim result.size == slide.pictures.size
  claim every box in slide.texts {
    box.paragraphs.is_empty()
      or (marks.has_plain_role(box, found) and is_dealt_as_caption(box, slide.pictures, result))
  }

  claim found.figures == (old found).figures
  claim every boxes in result { are_from(slide, boxes) }
  claim every piece: Piece {
    piece.in_roles(found) + piece.in_groups(result)
      == piece.in_roles(old found) + slide.texts.sum(box => piece.in_old_box(box))
  }

  var captions = slide.pictures.map(_ => List<TextBox>()), own_footers = List<TextBox>()
  for at, box in slide.texts {
    invariant captions.size == slide.pictures.size
    invariant every boxes in captions { are_from(slide, boxes) }
    invariant every done in slide.texts[..at] {
      done.paragraphs.is_empty()
        or marks.has_plain_role(done, found)
        or (done.mark is some(:footer) and own_footers.has(done))
    }

    invariant every done in slide.texts[..at] {
      done.paragraphs.is_empty() or is_dealt_as_caption(done, slide.pictures, captions)
    }

    invariant every piece: Piece {
      piece.in_roles(found) + piece.in_groups(captions) + piece.in_boxes(own_footers)
        == piece.in_roles(old found) + slide.texts[..at].sum(each => piece.in_old_box(each))
    }

    if box.paragraphs.is_empty() {
      found.discard(box.line, "empty text box")
      continue
    }

    match marks.text_role(box, guesses[at], slide) {
      :title => {
        if found.title is not none { panic("a second `as title` is refused") }
        found.title = box
      }
      :body => found.bodies.push(box)
      :footer if repeats.has_text(box) => found.footers.push(box)
      :footer => own_footers.push(box)
      :caption(picture) => captions[picture].push(box)
      :slide_number => found.slide_numbers.push(box)
      :off_slide => found.off_slide.push(box)
    }
  }

  found.footers.append(own_footers)
  captions
}

spec fn has_figure(picture: Picture, boxes: [TextBox], figures: [Figure]) -> Bool {
  every box in boxes {
    box.paragraphs.is_empty()
      or any figure in figures { figure.picture == picture and figure.caption.has(box) }
  }
}

fn deal_pictures(
  slide: Slide,
  guesses: [PictureRole],
  captions: [List<TextBox>],
  edit found: Roles,
) {
  proved require captions.size == slide.pictures.size
  proved require every boxes in captions { are_from(slide, boxes) }
  proved require found.figures.is_empty()
  claim found.title == (old found).title
    and found.bodies == (old found).bodies
    and found.footers == (old found).footers
  claim every picture in slide.pictures { marks.has_picture_role(picture, found) }
  claim every at, picture in slide.pictures { has_figure(picture, captions[at], found.figures) }
  claim every figure in found.figures { are_from(slide, figure.caption) }
  claim every piece: Piece {
    piece.in_roles(found)
      == piece.in_roles(old found) + piece.in_pictures(slide.pictures) + piece.in_groups(captions)
  }

  for at, picture in slide.pictures {
    invariant every done in slide.pictures[..at] { marks.has_picture_role(done, found) }

    // Each picture so far has taken all of the boxes that were dealt to it.
    invariant every done in 0..at {
      has_figure(slide.pictures[done], captions[done], found.figures)
    }

    invariant every piece: Piece {
      piece.in_roles(found)
        == piece.in_roles(old found)
          + piece.in_pictures(slide.pictures[..at])
          + piece.in_groups(captions[..at])
    }

    caption = captions[at].sorted_by(box => (box.rect.top, box.rect.left))
    match marks.picture_role(picture, guesses[at], has_caption: not caption.is_empty()) {
      :kept => found.figures.push(Figure { picture, caption })
      :off_slide => found.off_slide_pictures.push(picture)
      :discarded(what) => found.discard(picture.line, what)
    }
  }
}
