// Rectangles of pixels, and the shortest way to slide one clear of others.

pub data Rectangle { left: Int, top: Int, width: Int, height: Int }

pub fn Rectangle.right(self) -> Int { @left + @width }
pub fn Rectangle.bottom(self) -> Int { @top + @height }

pub fn Rectangle.overlaps(self, other: Rectangle) -> Bool {
  max(@left, other.left) < min(@right(), other.right())
    and max(@top, other.top) < min(@bottom(), other.bottom())
}

pub fn Rectangle.cut_to(self, bounds: Rectangle) -> Rectangle {
  (left, top) = (max(@left, bounds.left), max(@top, bounds.top))
  (right, bottom) = (min(@right(), bounds.right()), min(@bottom(), bounds.bottom()))
  Rectangle { left, top, width: right - left, height: bottom - top }
}

pub fn Rectangle.moved_by(self, dx: Int, dy: Int) -> Rectangle {
  Rectangle { ..self, left: @left + dx, top: @top + dy }
}

fn Rectangle.transposed(self) -> Rectangle {
  Rectangle { left: @top, top: @left, width: @height, height: @width }
}

// Slides along a lane that's just as high as this, or else just as wide, to the nearest place that
// overlaps no obstacle. On a tie, it goes left or up.
pub fn Rectangle.nearest_place(self, lane: Rectangle, obstacles: [Rectangle]) -> Rectangle? {
  if lane.height == @height { return @moved_by(try @way_across(lane, obstacles), 0) }

  turned = obstacles.map(obstacle => obstacle.transposed())
  @moved_by(0, try @transposed().way_across(lane.transposed(), turned))
}

fn Rectangle.way_across(self, lane: Rectangle, obstacles: [Rectangle]) -> Int? {
  require @width > 0, lane.left <= @left, @right() <= lane.right()
  require lane.top == @top, lane.height == @height

  // These are the places for its left edge, from the start of the lane.
  var is_free = List.filled(lane.width - @width + 1, true)
  for obstacle in obstacles {
    if not obstacle.overlaps(lane) { continue }
    first = max(obstacle.left - @width + 1 - lane.left, 0)
    is_free[first..min(obstacle.right() - lane.left, is_free.size)].fill(false)
  }

  home = @left - lane.left
  for distance in 0..is_free.size {
    if distance <= home and is_free[home - distance] { return -distance }
    if home + distance < is_free.size and is_free[home + distance] { return distance }
  }

  none
}
