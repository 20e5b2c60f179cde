fn sketch(font: Font, text: Str) -> List<Text> {
  List.filled_by(font.height, y => {
    var row = List.filled(font.width_of(text), color.white)
    font.draw(text, 0, y, edit row)
    row.map(pixel => if pixel < 0x808080 { "#" } else { "." }).join("")
  })
}

test "text is drawn upright, from left to right" {
  expect sketch(Font.new(10), "-7.4")[..13].join("\n") == """
    ............................
    .........#######.........#..
    ..............#.........##..
    ..............#.........##..
    .............##........###..
    .............#........##.#..
    .######......#........#..#..
    .######.....#........##..#..
    ............#........#######
    ...........##............#..
    ...........#.....#.......#..
    ...........#.....##......#..
    ............................
    """
}

test "every character shows, and no two look alike" {
  font = Font.new(each(10, 11, 40))
  pictures = characters.char_list().map(character => sketch(font, "{character}").join(""))
  expect pictures.all(picture => picture.has('#'))
  expect Set.of(pictures).size == characters.size
}
