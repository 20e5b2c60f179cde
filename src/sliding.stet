// Slides the numbers in the plot aside from whatever would be behind them.
import ./frame { Frame, Label, Number }
import ./inking { Inking }
import ./rectangle { Rectangle }

// Moves each one to the nearest place that's clear, if it has one.
pub fn numbers_aside(frame: Frame, inkings: [Inking]) -> Frame {
  // The numbers at the ends of the axes would flee to the margins, and leave the others on ink.
  if inkings.any(drawn => drawn.floods(frame.plot)) { return frame }

  var numbers = copy frame.numbers

  // A number that moves may make room for another. None ever moves to a worse place, so this ends.
  loop {
    before = copy numbers
    for at, home in frame.numbers {
      if not home.patch.overlaps(frame.plot) { continue }

      others = (numbers[..at] + numbers[at + 1..]).map(other => other.patch)
      obstacles = in_the_way(home.lane, frame, inkings) + others
      place = home.patch.nearest_place(home.lane, obstacles) else continue
      numbers[at] = moved_to(home, place)
    }

    if numbers == before { return Frame { ..frame, numbers } }
  }
}

// Lists the ink, the axes and their ticks. No lane comes near the name of an axis.
fn in_the_way(lane: Rectangle, frame: Frame, inkings: [Inking]) -> List<Rectangle> {
  inkings.flat_map(drawn => drawn.strokes_within(lane)) + frame.axes
}

fn moved_to(number: Number, place: Rectangle) -> Number {
  cell = number.label.cell.moved_by(place.left - number.patch.left, place.top - number.patch.top)
  Number { ..number, label: Label { ..number.label, cell }, patch: place }
}
