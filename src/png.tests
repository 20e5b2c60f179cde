import ./png_reader

fn expect_round_trip(width: Side, height: Side, color_at: pure fn(Int, Int) -> Color) {
  file = encode(width, height, (y, edit row) => {
    for x, edit pixel in row { pixel = color_at(x, y) }
  })

  expect png_reader.decode(file)
    == List.filled_by(height, y => List.filled_by(width, x => Int(color_at(x, y))))
}

type Small = Int where 1 <= it <= 20

test "any colors read back the same" (
  first: Color,
  others: List<Color>,
  width: Small,
  height: Small,
) {
  colors = others + [first]
  expect_round_trip(width, height, (x, y) => colors[(x / 2 + x * y) % colors.size])
}

test "runs of every length read back the same, across several bands" {
  expect_round_trip(200, 200, (x, y) => if x <= y {
    Color(y * 0x01_0f07 % 0xff_ffff)
  } else {
    0xff_00ff
  })
}

test "a run that's longer than the checksum's modulus reads back the same" {
  expect_round_trip(70_000, 1, (_, _) => 0xff_ffff)
}

test "the file has PNG's signature, header and end" {
  file = encode(3, 2, (_, edit row) => row.fill(0))
  expect file[..8] == [137, 80, 78, 71, 13, 10, 26, 10]
  expect file[12..29] == ['I', 'H', 'D', 'R', 0, 0, 0, 3, 0, 0, 0, 2, 8, 2, 0, 0, 0]
  expect file.ends_with([0, 0, 0, 0, 'I', 'E', 'N', 'D', 0xae, 0x42, 0x60, 0x82])
}
