// Slides the numbers in the plot aside from whatever would be behind them.
import ./frame { Frame, Label, Number }
import ./rectangle { Rectangle }

// Moves each one to the nearest place that's clear, if it has one. No lane comes near the name of
// an axis.
pub fn numbers_aside(frame: Frame, ink_within: fn(Rectangle) -> List<Rectangle>) -> Frame {
  var numbers = copy frame.numbers

  // A number that moves may make room for another. None ever moves to a worse place, so this ends.
  loop {
    before = copy numbers
    for at, home in frame.numbers {
      if not home.patch.overlaps(frame.plot) { continue }

      var obstacles = ink_within(home.lane)
      obstacles.extend(frame.axes)
      obstacles.extend((numbers[..at] + numbers[at + 1..]).map(other => other.patch))
      place = home.patch.nearest_place(home.lane, obstacles) else continue
      numbers[at] = moved_to(home, place)
    }

    if numbers == before { return Frame { ..frame, numbers } }
  }
}

fn moved_to(number: Number, place: Rectangle) -> Number {
  cell = number.label.cell.moved_by(place.left - number.patch.left, place.top - number.patch.top)
  Number { ..number, label: Label { ..number.label, cell }, patch: place }
}
