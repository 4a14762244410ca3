// A caption that fits no caption slot borrows a body slot, so that it can stay with its picture.
import ./captions { Figure }
import ./geometry { Canvases }
import ./layouts { Layout }
import ./page { can_frame }

// Returns the positions of the figures that borrow, among the ones that could be on the next slide.
pub fn find_borrowers(figures: Deque<Figure>, layouts: [Layout]) -> List<Size> {
  var borrowers = List<Size>()
  for at, figure in figures {
    if layouts.all(layout => layout.pictures.size <= at) { break }
    if not layouts.any(layout => can_frame(layout, figure)) { borrowers.push(at) }
  }

  borrowers
}

// Turns body slots into captions, but only for the picture slots that the borrowers will go to.
pub fn lend_bodies(
  layout: Layout,
  figures: Deque<Figure>,
  borrowers: [Size],
  canvases: Canvases,
) -> Layout {
  claim result.is_form_of(layout)

  if borrowers.is_empty() { return layout }
  lent = layout.with_bodies_as_captions(_ => true)
  chosen = page.choose_frames(figures, layout.pictures, canvases, (at, slot) => {
    form = if borrowers.has(at) { lent } else { layout }
    page.frame(figures[at], form.pictures[slot]) is not none
  })

  layout.with_bodies_as_captions(slot => borrowers.any(at => chosen.get(at) == slot))
}
