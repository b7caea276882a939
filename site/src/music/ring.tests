const triad = Ring([4, 7])

expect triad.places() == [0, 4, 7]
expect triad.between(-8, 12) == [-8, -5, 0, 4, 7, 12]
expect Ring([]).size() == 1

test "a peg can be put in and taken out, except at home" {
  expect triad.toggled(10).places() == [0, 4, 7, 10]
  expect triad.toggled(4).places() == [0, 7]
  expect triad.toggled(0) == triad
}

test "a peg moves only to an empty place, and home doesn't move" {
  expect triad.moved(4, 3) == Ring([3, 7])
  expect triad.moved(4, 9) == Ring([7, 9])
  expect triad.moved(4, 7) is none and triad.moved(4, 0) is none
  expect triad.moved(0, 1) is none and triad.moved(5, 6) is none
}
