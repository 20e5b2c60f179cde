// Rectangles of pixels, and the shortest way to slide one clear of others.

pub data Rectangle { left: Int, top: Int, width: Int, height: Int }

pub fn Rectangle.right(self) -> Int { @left + @width }
pub fn Rectangle.bottom(self) -> Int { @top + @height }

pub fn Rectangle.has_row(self, y: Int) -> Bool { @top <= y < @bottom() }

pub fn Rectangle.overlaps(self, other: Rectangle) -> Bool {
  max(@left, other.left) < min(@right(), other.right())
    and max(@top, other.top) < min(@bottom(), other.bottom())
}

pub fn Rectangle.cut_to(self, bounds: Rectangle) -> Rectangle {
  (left, top) = (max(@left, bounds.left), max(@top, bounds.top))
  (right, bottom) = (min(@right(), bounds.right()), min(@bottom(), bounds.bottom()))
  Rectangle { left, top, width: right - left, height: bottom - top }
}

pub fn Rectangle.moved_by(self, dx: Int, dy: Int) -> Rectangle {
  Rectangle { ..self, left: @left + dx, top: @top + dy }
}

fn Rectangle.transposed(self) -> Rectangle {
  Rectangle { left: @top, top: @left, width: @height, height: @width }
}

// Says whether this would be within the lane and share no pixel with any obstacle, once it's moved.
spec fn Rectangle.is_clear_at(
  self,
  dx: Int,
  dy: Int,
  lane: Rectangle,
  obstacles: [Rectangle],
) -> Bool {
  (left, top) = (@left + dx, @top + dy)
  lane.left <= left
    and left + @width <= lane.left + lane.width
    and lane.top <= top
    and top + @height <= lane.top + lane.height
    and every other in obstacles {
      max(left, other.left) >= min(left + @width, other.left + other.width)
        or max(top, other.top) >= min(top + @height, other.top + other.height)
    }
}

// The shorter of two ways is the better, or else the one that goes left or up.
spec fn is_as_good(way: Int, other: Int) -> Bool {
  way.abs() < other.abs() or (way.abs() == other.abs() and way <= other)
}

// Slides along a lane that's just as high as this, or else just as wide, to the nearest place that
// overlaps no obstacle. On a tie, it goes left or up.
pub fn Rectangle.nearest_place(self, lane: Rectangle, obstacles: [Rectangle]) -> Rectangle? {
  require @width > 0, @height > 0, lane.width == @width or lane.height == @height
  require lane.left <= @left, @right() <= lane.right(), lane.top <= @top, @bottom() <= lane.bottom()

  claim if result is some(place) {
    place.width == @width
      and place.height == @height
      and @is_clear_at(place.left - @left, place.top - @top, lane, obstacles)
  }

  // If there's any clear place, it finds the best.
  claim every dx: Int, dy: Int {
    if @is_clear_at(dx, dy, lane, obstacles) {
      result is some(place) and is_as_good(place.left - @left + place.top - @top, dx + dy)
    }
  }

  if lane.height == @height { return @moved_by(try @way_across(lane, obstacles), 0) }

  turned = obstacles.map(obstacle => obstacle.transposed())
  @moved_by(0, try @transposed().way_across(lane.transposed(), turned))
}

fn Rectangle.way_across(self, lane: Rectangle, obstacles: [Rectangle]) -> Int? {
  require @width > 0, lane.left <= @left, @right() <= lane.right()
  require lane.top == @top, lane.height == @height

  claim if result is some(way) { @is_clear_at(way, 0, lane, obstacles) }
  claim every dx: Int {
    if @is_clear_at(dx, 0, lane, obstacles) { result is some(way) and is_as_good(way, dx) }
  }

  // These are the places for its left edge, from the start of the lane.
  var is_free = List.filled(lane.width - @width + 1, true)
  for at, obstacle in obstacles {
    invariant every i in 0..is_free.size {
      is_free[i] == @is_clear_at(lane.left + i - @left, 0, lane, obstacles[..at])
    }

    if not obstacle.overlaps(lane) { continue }
    first = max(obstacle.left - @width + 1 - lane.left, 0)
    is_free[first..min(obstacle.right() - lane.left, is_free.size)].fill(false)
  }

  home = @left - lane.left
  prove every dx: Int {
    if @is_clear_at(dx, 0, lane, obstacles) { 0 <= home + dx < is_free.size and is_free[home + dx] }
  }

  for distance in 0..is_free.size {
    if distance <= home and is_free[home - distance] { return -distance }
    if home + distance < is_free.size and is_free[home + distance] { return distance }
  }

  none
}
