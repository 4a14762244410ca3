// Positions and sizes. They're kept in hundredths of a point, so comparisons are exact.

pub const point = 100
pub const max_points = 1_000_000

pub type Position = Int where -max_points * point <= it <= max_points * point
pub type Extent = Int where 0 < it <= max_points * point

// A box that covers others can reach from the least position to the far edge of the last box.
pub type Length = Int where 0 <= it <= 3 * max_points * point

// The size of a slide.
pub data Canvas { width: Extent = 960 * point, height: Extent = 540 * point }

// Measured from the slide's top left corner.
pub data Rect { left: Position, top: Position, width: Length, height: Length }

pub fn Rect.right(self) -> Int { @left + @width }
pub fn Rect.bottom(self) -> Int { @top + @height }

pub fn Rect.covering(self, other: Rect) -> Rect {
  left = min(@left, other.left)
  top = min(@top, other.top)
  Rect {
    left,
    top,
    width: max(@right(), other.right()) - left,
    height: max(@bottom(), other.bottom()) - top,
  }
}

pub fn Rect.gap_to(self, other: Rect) -> Int {
  sideways = max(@left - other.right(), other.left - @right())
  vertical = max(@top - other.bottom(), other.top - @bottom())
  max(sideways, 0) + max(vertical, 0)
}

// Whether the two overlap from side to side by at least half of the narrower one's width.
pub fn Rect.shares_half_width(self, other: Rect) -> Bool {
  shared_width = min(@right(), other.right()) - max(@left, other.left)
  shared_width * 2 >= min(@width, other.width)
}

// A stretch of one axis.
pub data Span { start: Int, end: Int }

pub fn Span.meets(self, other: Span) -> Bool { @start < other.end and other.start < @end }

// Boxes that are placed by hand often overlap a little, so their edges are drawn in by this much.
const slack = 6 * point

fn inner_span(start: Position, size: Length) -> Span {
  margin = min(slack, size / 4)
  Span { start: start + margin, end: start + max(size - margin, 1) }
}

pub fn Rect.across(self) -> Span { inner_span(@left, @width) }
pub fn Rect.down(self) -> Span { inner_span(@top, @height) }

pub fn Rect.is_beneath(self, other: Rect) -> Bool {
  @top > other.top and @across().meets(other.across())
}

// Whether a box covers any of the slide along one axis. One with no thickness is a hairline.
spec fn covers_some(start: Position, size: Length, extent: Extent) -> Bool {
  max(start, 0) < min(start + max(size, 1), extent)
}

pub fn Canvas.shows(self, rect: Rect) -> Bool {
  claim result
    == (covers_some(rect.left, rect.width, @width) and covers_some(rect.top, rect.height, @height))

  rect.left < @width
    and rect.top < @height
    and (rect.left >= 0 or rect.right() > 0)
    and (rect.top >= 0 or rect.bottom() > 0)
}

// The slide that boxes come from and the one that slots are on, which may differ in size.
pub data Canvases { source: Canvas, target: Canvas }

// Returns how far a box moves to reach a slot, in thousandths of a slide. Height only counts if
// the box has to shrink, since a slot is usually taller than the text in it.
pub fn Canvases.distance(self, box: Rect, slot: Rect) -> Int {
  left = box.left * 1000 / @source.width - slot.left * 1000 / @target.width
  right = box.right() * 1000 / @source.width - slot.right() * 1000 / @target.width
  top = box.top * 1000 / @source.height - slot.top * 1000 / @target.height
  shrinking = box.height * 1000 / @source.height - slot.height * 1000 / @target.height
  (left.abs() + right.abs()) / 2 + top.abs() + max(shrinking, 0)
}
