// Corrects the roles that were guessed, as the user's marks say.
import ./deck { Picture, Slide, TextBox }
import ./roles { Figure, Roles }
import ./tally { Piece }

// A caption holds its picture's position in the slide's list.
type TextRole = title | body | footer | caption(Size) | slide_number | off_slide
type PictureRole = kept | off_slide | discarded(Text)

// Every marked box has its mark's role. An empty one is refused when the deck is read.
pub spec fn are_obeyed(slide: Slide, found: Roles) -> Bool {
  (every box in slide.texts {
    box.paragraphs.is_empty()
      or (has_plain_role(box, found) and has_caption_role(box, found.figures))
  }) and every picture in slide.pictures { has_picture_role(picture, found) }
}

spec fn has_plain_role(box: TextBox, found: Roles) -> Bool {
  (box.mark is not some(:title) or found.title == box)
    and (box.mark is not some(:body) or found.bodies.has(box))
    and (box.mark is not some(:footer) or found.footers.has(box))
}

spec fn has_caption_role(box: TextBox, figures: [Figure]) -> Bool {
  box.mark is not some(:caption(file))
    or any figure in figures { figure.picture.file == file.name and figure.caption.has(box) }
}

spec fn has_picture_role(picture: Picture, found: Roles) -> Bool {
  (picture.mark is not some(:picture) or any figure in found.figures { figure.picture == picture })
    and (picture.mark is not some(:decoration)
      or any item in found.discarded { item.line == picture.line })
}

// The box is among those for a picture of the file that its mark names.
spec fn is_dealt_as_caption(box: TextBox, pictures: [Picture], captions: [List<TextBox>]) -> Bool {
  box.mark is not some(:caption(file)) or any at, picture in pictures {
    picture.file == file.name and at < captions.size and captions[at].has(box)
  }
}

// Deals the boxes out again, each by its mark if it has one, and otherwise as it was guessed.
pub fn obey(slide: Slide, guessed: Roles) -> Roles {
  claim every piece: Piece { piece.in_roles(result) == piece.in_slide(slide) }
  claim are_obeyed(slide, result)

  var found = Roles.of_shapes(slide)
  captions = deal_texts(slide, text_guesses(slide, guessed), edit found)
  deal_pictures(slide.pictures, picture_guesses(guessed), captions, edit found)
  found.discarded.sort_by(item => item.line)
  found
}

// Returns the boxes of each picture's caption, and gives the other boxes their roles.
fn deal_texts(slide: Slide, guesses: Map<Int, TextRole>, edit found: Roles) -> List<List<TextBox>> {
  claim result.size == slide.pictures.size
  claim every box in slide.texts {
    box.paragraphs.is_empty()
      or (has_plain_role(box, found) and is_dealt_as_caption(box, slide.pictures, result))
  }

  claim every piece: Piece {
    piece.in_roles(found) + piece.in_groups(result)
      == piece.in_roles(old found) + slide.texts.sum(box => piece.in_old_box(box))
  }

  var captions = slide.pictures.map(_ => List<TextBox>())
  for at, box in slide.texts {
    invariant captions.size == slide.pictures.size
    invariant every done in slide.texts[..at] {
      done.paragraphs.is_empty() or has_plain_role(done, found)
    }

    invariant every done in slide.texts[..at] {
      done.paragraphs.is_empty() or is_dealt_as_caption(done, slide.pictures, captions)
    }

    invariant every piece: Piece {
      piece.in_roles(found) + piece.in_groups(captions)
        == piece.in_roles(old found) + slide.texts[..at].sum(each => piece.in_old_box(each))
    }

    if box.paragraphs.is_empty() {
      found.discard_empty(box)
      continue
    }

    match text_role(box, slide, guesses) {
      :title => {
        if found.title is not none { panic("a second `as title` is refused") }
        found.title = box
      }
      :body => found.bodies.push(box)
      :footer => found.footers.push(box)
      :caption(picture) => captions[picture].push(box)
      :slide_number => found.slide_numbers.push(box)
      :off_slide => found.off_slide.push(box)
    }
  }

  captions
}

spec fn has_figure(picture: Picture, boxes: [TextBox], figures: [Figure]) -> Bool {
  every box in boxes {
    box.paragraphs.is_empty()
      or any figure in figures { figure.picture == picture and figure.caption.has(box) }
  }
}

fn deal_pictures(
  pictures: [Picture],
  guesses: Map<Int, PictureRole>,
  captions: [List<TextBox>],
  edit found: Roles,
) {
  proved require captions.size == pictures.size
  claim found.title == (old found).title
    and found.bodies == (old found).bodies
    and found.footers == (old found).footers
  claim every picture in pictures { has_picture_role(picture, found) }
  claim every at, picture in pictures { has_figure(picture, captions[at], found.figures) }
  claim every piece: Piece {
    piece.in_roles(found)
      == piece.in_roles(old found) + piece.in_pictures(pictures) + piece.in_groups(captions)
  }

  for at, picture in pictures {
    invariant every done in pictures[..at] { has_picture_role(done, found) }
    invariant every done in 0..at { has_figure(pictures[done], captions[done], found.figures) }
    invariant every piece: Piece {
      piece.in_roles(found)
        == piece.in_roles(old found)
          + piece.in_pictures(pictures[..at])
          + piece.in_groups(captions[..at])
    }

    caption = captions[at].sorted_by(box => (box.rect.top, box.rect.left))
    match picture_role(picture, not caption.is_empty(), guesses) {
      :kept => found.figures.push(Figure { picture, caption })
      :off_slide => found.off_slide_pictures.push(picture)
      :discarded(what) => found.discard(picture.line, what)
    }
  }
}

fn text_role(box: TextBox, slide: Slide, guesses: Map<Int, TextRole>) -> TextRole {
  mark = box.mark else return guesses.get(box.line) else panic("every box was given a role")
  match mark {
    :title => :title
    :body => :body
    :footer => :footer
    :caption(named) =>
      :caption(slide.nearest_picture(named.name, box) else panic("an unknown file is refused"))
  }
}

fn picture_role(
  picture: Picture,
  has_caption: Bool,
  guesses: Map<Int, PictureRole>,
) -> PictureRole {
  if picture.mark is some(:decoration) {
    if has_caption { panic("a caption for decoration is refused") }
    return :discarded("marked ({picture.file})")
  }

  if has_caption or picture.mark is some(:picture) { return :kept }
  guesses.get(picture.line) else panic("every picture was given a role")
}

// Returns the role that each box of text has unless it's marked itself.
fn text_guesses(slide: Slide, guessed: Roles) -> Map<Int, TextRole> {
  var guesses = Map<Int, TextRole>()
  if guessed.title is some(box) {
    is_replaced = slide.texts.any(other => other.mark is some(:title))
    guesses[box.line] = if is_replaced { :body } else { :title }
  }

  for box in guessed.bodies { guesses[box.line] = :body }
  for box in guessed.footers { guesses[box.line] = :footer }
  for box in guessed.slide_numbers { guesses[box.line] = :slide_number }
  for box in guessed.off_slide { guesses[box.line] = :off_slide }
  for figure in guessed.figures {
    at = slide.pictures.find(figure.picture) else panic("it came from this slide")
    role: TextRole = if figure.picture.mark is some(:decoration) { :body } else { :caption(at) }
    for box in figure.caption { guesses[box.line] = role }
  }

  guesses
}

// Returns the role that was guessed for each picture, by its line.
fn picture_guesses(guessed: Roles) -> Map<Int, PictureRole> {
  var guesses = Map<Int, PictureRole>()
  for figure in guessed.figures { guesses[figure.picture.line] = :kept }
  for picture in guessed.off_slide_pictures { guesses[picture.line] = :off_slide }
  for item in guessed.discarded { guesses[item.line] = :discarded(item.what) }
  guesses
}
