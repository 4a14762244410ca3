// Corrects the roles that were guessed, as the user's marks say.
import ./captions { Figure }
import ./deck { Picture, Slide, TextBox }
import ./roles { PictureRole, Roles, TextRole }

// Every marked box has its mark's role. An empty one is refused when the deck is read.
pub spec fn are_obeyed(slide: Slide, found: Roles) -> Bool {
  (every box in slide.texts {
    box.paragraphs.is_empty()
      or (has_plain_role(box, found) and has_caption_role(box, found.figures))
  }) and every picture in slide.pictures { has_picture_role(picture, found) }
}

pub spec fn has_plain_role(box: TextBox, found: Roles) -> Bool {
  (box.mark is not some(:title) or found.title == box)
    and (box.mark is not some(:body) or found.bodies.has(box))
    and (box.mark is not some(:footer) or found.footers.has(box))
}

spec fn has_caption_role(box: TextBox, figures: [Figure]) -> Bool {
  box.mark is not some(:caption(file))
    or any figure in figures { figure.picture.file == file.name and figure.caption.has(box) }
}

pub spec fn has_picture_role(picture: Picture, found: Roles) -> Bool {
  (picture.mark is not some(:picture) or any figure in found.figures { figure.picture == picture })
    and (picture.mark is not some(:decoration)
      or any item in found.discarded { item.line == picture.line })
}

// A mark moves only its own box, unless it replaces the title or discards a caption's picture.
pub fn text_role(box: TextBox, guess: TextRole, slide: Slide) -> TextRole {
  mark = box.mark else return if is_taken_away(guess, slide) { :body } else { guess }
  match mark {
    :title => :title
    :body => :body
    :footer => :footer
    :caption(named) =>
      :caption(slide.nearest_picture(named.name, box) else panic("an unknown file is refused"))
  }
}

fn is_taken_away(guess: TextRole, slide: Slide) -> Bool {
  match guess {
    :title => slide.texts.any(other => other.mark is some(:title))
    :caption(picture) => slide.pictures[picture].mark is some(:decoration)
    :body | :footer | :slide_number | :off_slide => false
  }
}

pub fn picture_role(picture: Picture, guess: PictureRole, has_caption: Bool) -> PictureRole {
  if picture.mark is some(:decoration) {
    if has_caption { panic("a caption for decoration is refused") }
    return :discarded("marked ({picture.file})")
  }

  if has_caption or picture.mark is some(:picture) { :kept } else { guess }
}
