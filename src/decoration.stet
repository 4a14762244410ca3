// Tells which pictures only decorate a slide.
import ./deck { Picture }
import ./geometry { Canvas, point }
import ./repeats { Repeats }

const max_rule_thickness = 8 * point
const max_icon_size = 48 * point

// Names the pictures that are decoration whatever text is near them. A picture that fills the slide
// is only a background if it's used again and has something in front of it.
pub fn backdrop_kind(picture: Picture, canvas: Canvas, repeats: Repeats, is_bare: Bool) -> Str? {
  rect = picture.rect
  if min(rect.width, rect.height) <= max_rule_thickness { return "rule" }
  fills_slide = rect.width * 20 >= canvas.width * 19 and rect.height * 20 >= canvas.height * 19
  if fills_slide and repeats.has_picture(picture) and not is_bare { "background" } else { none }
}

// Names the pictures that are decoration unless they have a caption.
pub fn ornament_kind(picture: Picture, canvas: Canvas, repeats: Repeats) -> Str? {
  rect = picture.rect
  is_small = rect.width * rect.height * 30 <= canvas.width * canvas.height
  if is_small and repeats.has_picture(picture) { return "logo" }
  if max(rect.width, rect.height) <= max_icon_size { "icon" } else { none }
}
