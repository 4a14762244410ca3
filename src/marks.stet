// Corrects the roles that were guessed, as the user's marks say.
import ./deck { Slide, TextBox }
import ./roles { Figure, Roles }
import ./syntax { Paragraph }
import ./tally { Piece }

// A caption's picture is known by its line.
type Role = title | body | footer | caption(Int) | slide_number | off_slide

// Deals the boxes out again, each by its mark if it has one, and otherwise as it was guessed.
pub fn obey(slide: Slide, guessed: Roles) -> Roles {
  claim every piece: Piece { piece.in_roles(result) == piece.in_slide(slide) }

  standing = standing_guesses(slide, guessed)
  var found = Roles {
    discarded: copy guessed.discarded,
    off_slide_pictures: copy guessed.off_slide_pictures,
  }

  var captions = Map<Int, List<TextBox>>()
  for box in slide.texts {
    if box.paragraphs.is_empty() { continue }
    match role_of(box, standing) {
      :title => {
        if found.title is not none { panic("a second `as title` is refused") }
        found.title = box
      }
      :body => found.bodies.push(box)
      :footer => found.footers.push(box)
      :caption(picture) => captions.get_or_insert(picture, []).push(box)
      :slide_number => found.slide_numbers.push(box)
      :off_slide => found.off_slide.push(box)
    }
  }

  for figure in guessed.figures {
    caption = captions.get(figure.picture.line).map(boxes => caption_of(boxes)) else []
    found.figures.push(Figure { picture: figure.picture, caption })
  }

  found
}

// Returns the role that each box has unless it's marked, by the line of its first paragraph.
fn standing_guesses(slide: Slide, guessed: Roles) -> Map<Int, Role> {
  var standing = Map<Int, Role>()
  if guessed.title is some(box) {
    is_replaced = slide.texts.any(other => other.mark is some(:title))
    standing[key_of(box)] = if is_replaced { :body } else { :title }
  }

  for box in guessed.bodies { standing[key_of(box)] = :body }
  for box in guessed.footers { standing[key_of(box)] = :footer }
  for box in guessed.slide_numbers { standing[key_of(box)] = :slide_number }
  for box in guessed.off_slide { standing[key_of(box)] = :off_slide }
  for figure in guessed.figures {
    for each in figure.caption { standing[each.line] = :caption(figure.picture.line) }
  }

  standing
}

fn key_of(box: TextBox) -> Int { box.paragraphs[0].line }

fn role_of(box: TextBox, standing: Map<Int, Role>) -> Role {
  mark = box.mark else return standing.get(key_of(box)) else panic("every box was given a role")
  match mark {
    :title => :title
    :body => :body
    :footer => :footer
  }
}

fn caption_of(boxes: [TextBox]) -> List<Paragraph> {
  boxes.sorted_by(box => (box.rect.top, box.rect.left)).flat_map(box => box.paragraphs)
}
