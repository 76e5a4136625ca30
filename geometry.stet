// Points and rectangles, in the caller's pixels. x grows to the right and y grows downward.

// Touch drivers and displays report 32-bit coordinates.
pub const max_coordinate = 1 << 31

pub type Coordinate = Int where -max_coordinate <= it <= max_coordinate
pub type Length = Int where 1 <= it <= 2 * max_coordinate

pub data Point { x: Coordinate, y: Coordinate }

// Covers the pixels from x up to but not including x + width, and likewise for y.
pub data Rect { x: Coordinate, y: Coordinate, width: Length, height: Length }
  where x + width <= max_coordinate and y + height <= max_coordinate

pub fn Rect.right(self) -> Coordinate { @x + @width }
pub fn Rect.bottom(self) -> Coordinate { @y + @height }
pub fn Rect.middle(self) -> Point { Point { x: @x + @width / 2, y: @y + @height / 2 } }

pub fn Rect.has(self, point: Point) -> Bool {
  @x <= point.x < @right() and @y <= point.y < @bottom()
}

pub fn Rect.encloses(self, other: Rect) -> Bool {
  @x <= other.x and other.right() <= @right() and @y <= other.y and other.bottom() <= @bottom()
}

pub fn Rect.overlaps(self, other: Rect) -> Bool {
  @x < other.right() and other.x < @right() and @y < other.bottom() and other.y < @bottom()
}

pub fn Rect.shorter_side(self) -> Length { min(@width, @height) }

// Counts the pixels across plus the pixels down from the rectangle to a point. It's 0 inside.
pub fn Rect.distance_to(self, point: Point) -> Int {
  across = max(max(@x - point.x, point.x - (@right() - 1)), 0)
  down = max(max(@y - point.y, point.y - (@bottom() - 1)), 0)
  across + down
}

// The central area is the middle half of the width and of the height. A pixel is judged by its own
// middle, so the area is symmetric and never empty.
pub fn Rect.has_in_center(self, point: Point) -> Bool {
  claim result
    == (@width <= 4 * (point.x - @x) + 2 <= 3 * @width
      and @height <= 4 * (point.y - @y) + 2 <= 3 * @height)
  claim if result { @has(point) }

  2 * doubled_offset(point.x, @x, @width) <= @width
    and 2 * doubled_offset(point.y, @y, @height) <= @height
}

// Says how far a point is from the central area, on a scale where the rectangle's edge is 1.
pub fn Rect.remoteness(self, point: Point) -> F64 {
  across = F64(doubled_offset(point.x, @x, @width)) / F64(@width)
  down = F64(doubled_offset(point.y, @y, @height)) / F64(@height)
  max(2.0 * max(across, down) - 1.0, 0.0)
}

// Returns twice the distance between the middle of a pixel and the middle of a span.
fn doubled_offset(pixel: Coordinate, start: Coordinate, length: Length) -> Int {
  (2 * (pixel - start) + 1 - length).abs()
}
