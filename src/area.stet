// Rectangles of whole pixels. x grows to the right, and y grows down the page.

pub data Point { x: Int, y: Int }

// The right and bottom edges are outside the area, so two areas that only meet don't overlap.
pub data Area { left: Int, top: Int, right: Int, bottom: Int } where left < right and top < bottom

pub fn Area.has(self, point: Point) -> Bool {
  @left <= point.x < @right and @top <= point.y < @bottom
}

pub fn Area.width(self) -> Int { @right - @left }

pub fn Area.height(self) -> Int { @bottom - @top }

pub fn Area.corner(self) -> Point { Point { x: @left, y: @top } }

pub fn Area.overlaps(self, other: Area) -> Bool {
  @left < other.right and other.left < @right and @top < other.bottom and other.top < @bottom
}

pub fn Area.contains(self, other: Area) -> Bool {
  @left <= other.left and other.right <= @right and @top <= other.top and other.bottom <= @bottom
}

// Returns the smallest area that contains both.
pub fn Area.around(self, other: Area) -> Area {
  Area {
    left: min(@left, other.left),
    top: min(@top, other.top),
    right: max(@right, other.right),
    bottom: max(@bottom, other.bottom),
  }
}

// Returns the area that the two make, if `next` lies exactly along this one's right or bottom edge.
pub fn Area.joined_with(self, next: Area) -> Area? {
  claim if result is some(both) {
    every point: Point { both.has(point) == (@has(point) or next.has(point)) }
  }

  is_beside = next.left == @right and next.top == @top and next.bottom == @bottom
  is_below = next.top == @bottom and next.left == @left and next.right == @right
  if is_beside or is_below { Area { ..self, right: next.right, bottom: next.bottom } } else { none }
}

test "areas that only meet at an edge don't overlap" {
  square = Area { left: 0, top: 0, right: 2, bottom: 2 }
  expect square.overlaps(Area { left: 1, top: 1, right: 3, bottom: 3 })
  expect not square.overlaps(Area { left: 2, top: 0, right: 3, bottom: 2 })
  expect not square.overlaps(Area { left: 0, top: 2, right: 2, bottom: 3 })
  expect square.contains(square) and not square.has(Point { x: 2, y: 1 })
}
