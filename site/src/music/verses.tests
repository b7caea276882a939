import ./scales { Scale }

const major = Scale.major.ring

test "each verse takes its own ring" {
  rings = [major, Scale.minor.ring, Scale.phrygian.ring]
  expect refit_verses([4, 2, 0], major, rings, :look_ahead) == [[4, 2, 0], [3, 2, 0], [3, 1, 0]]
  expect refit_verses([], major, rings, :look_ahead) == [[], [], []]
}

// The tune ends on D and rises to E to start again. Alone, the high ring would end on F.
test "a rise from one verse into the next doesn't become a fall" {
  high = Ring([5, 6, 7, 8, 9, 11])
  expect refit_verses([4, 7, 2], major, [high], :look_ahead) == [[6, 8, 5]]
  expect refit_verses([4, 7, 2], major, [high, major], :look_ahead) == [[6, 8, 0], [4, 7, 2]]
}

// The tune ends on F and falls to E to start again. Alone, the high ring would start on F♯.
test "a fall from one verse into the next doesn't become a rise" {
  high = Ring([3, 6, 7, 8, 9, 11])
  expect refit_verses([4, 5], major, [major, high], :look_ahead) == [[4, 5], [3, 7]]
}
