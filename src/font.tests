fn sketch(font: Font, text: Str) -> List<Text> {
  List.filled_by(font.height, y => {
    var row = List.filled(font.width_of(text), color.white)
    font.draw(text, 0, y, edit row)
    row.map(pixel => if pixel < 0x808080 { "#" } else { "." }).join("")
  })
}

test "text is drawn upright, from left to right" {
  expect sketch(Font.new(10), "-7.4")[..13].join("\n") == """
    ............................
    .........#######.........#..
    ..............#.........##..
    ..............#.........##..
    .............##........###..
    .............#........##.#..
    .######......#........#..#..
    .######.....#........##..#..
    ............#........#######
    ...........##............#..
    ...........#.....#.......#..
    ...........#.....##......#..
    ............................
    """
}

test "each character has its own shape" {
  expect sketch(Font.new(10), "01234")[..13].join("\n") == """
    ........................................
    ...###......#.....####....####.......#..
    ..#..##...###....##..##..##..##.....##..
    .#....#...#.#....#....##......#.....##..
    .#....##....#.........##......#....###..
    .#.....#....#.........#......##...##.#..
    .#.....#....#........##.....##....#..#..
    .#.....#....#.......##........#..##..#..
    .#....##....#......##.........##.#######
    .#....#.....#.....##.....#....##.....#..
    ..#..##.....#....##......##...#......#..
    ...###......#....#######..####.......#..
    ........................................
    """
  expect sketch(Font.new(10), "56789exy").join("\n") == """
    ................................................................
    ..#####.....###..#######..####....####..........................
    ..#........#..........#..##..##..##..##.........................
    .##.......#...........#..#....#..#....##..........#....#..#....#
    .##......##..........##..#....#..#.....#..####....##..##..#...##
    .#####...#####.......#....#####..#....##..#..##....#.##...#...#.
    .#....#..##...#......#....#####..##...##.#....#....###....##.##.
    ......##.#....##....#....#....##..#####..#######....#......#.#..
    ......##.#.....#....#....#.....#......#..#.........###.....#.#..
    .#....##.#....##...##....#....##.....##..#........#..#.....##...
    .##..##..##..##....#.....##...#.....##....#..##..##..##....##...
    ..####....####.....#......####....###.....####..##....#....#....
    ...........................................................#....
    .........................................................##.....
    .........................................................#......
    """
}

test "the middle row is halfway up a digit" {
  font = Font.new(each(10, 12, 37, 125))
  rows = sketch(font, "8")
  (some(top), some(bottom)) = (
    rows.find_where(row => row.has('#')),
    rows.find_last_where(row => row.has('#')),
  ) else panic("it's blank")
  expect (top + bottom - 2 * font.middle).abs() <= 2
}

test "every character shows, and no two look alike" {
  font = Font.new(each(10, 11, 40))
  pictures = characters.char_list().map(character => sketch(font, "{character}").join(""))
  expect pictures.all(picture => picture.has('#'))
  expect Set.of(pictures).size == characters.size
}
