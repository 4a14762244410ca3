// Positions and sizes. They're kept in hundredths of a point, so comparisons are exact.

pub const point = 100
pub const max_points = 1_000_000

pub type Position = Int where -max_points * point <= it <= max_points * point
pub type Length = Int where 0 <= it <= max_points * point
pub type Extent = Length where it > 0

// The size of a slide.
pub data Canvas { width: Extent = 960 * point, height: Extent = 540 * point }

// Measured from the slide's top left corner.
pub data Rect { left: Position, top: Position, width: Length, height: Length }
