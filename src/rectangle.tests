fn box(left: Int, top: Int, width: Int, height: Int) -> Rectangle {
  Rectangle { left, top, width, height }
}

test "a rectangle goes the shorter way, and left or up on a tie" {
  (start, length, way) =
    each((0, 0, 0), (3, 7, 0), (13, 9, 0), (11, 1, -2), (10, 1, 1), (9, 5, -4), (8, 6, 4))
  square = box(10, 10, 3, 3)
  expect square.nearest_place(box(0, 10, 30, 3), [box(start, 12, length, 9)])
    == box(10 + way, 10, 3, 3)
  expect square.nearest_place(box(10, 0, 3, 30), [box(12, start, 9, length)])
    == box(10, 10 + way, 3, 3)
}

test "it may go to either end of its lane, but no further" {
  (square, post) = (box(10, 10, 3, 3), box(11, 0, 1, 30))
  expect square.nearest_place(box(8, 10, 6, 3), [post]) == box(8, 10, 3, 3)
  expect square.nearest_place(box(9, 10, 6, 3), [post]) == box(12, 10, 3, 3)
  expect square.nearest_place(box(9, 10, 5, 3), [post]) is none
}
