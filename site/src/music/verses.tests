import ./scales { Scale }

const major = Scale.major.ring

test "each verse takes its own ring" {
  rings = [major, Scale.minor.ring, Scale.phrygian.ring]
  expect refit_verses([4, 2, 0], major, 4, rings, :look_ahead) == [[4, 2, 0], [3, 2, 0], [3, 1, 0]]
  expect refit_verses([], major, 4, rings, :look_ahead) == [[], [], []]
}

// The tune ends on D and rises to E to start again. Alone, the high ring would end on F.
test "a rise from one verse into the next doesn't become a fall" {
  high = Ring([5, 6, 8, 9, 10, 11])
  expect refit_verses([4, 7, 2], major, 4, [high], :look_ahead) == [[6, 9, 5]]
  expect refit_verses([4, 7, 2], major, 4, [high, major], :look_ahead) == [[6, 9, 0], [4, 7, 2]]
}

// The tune ends on F and falls to E to start again. Alone, the high ring would start on F♯.
test "a fall from one verse into the next doesn't become a rise" {
  high = Ring([2, 6, 8, 9, 10, 11])
  expect refit_verses([4, 5], major, 4, [major, high], :look_ahead) == [[4, 5], [2, 8]]
}

// The tune ends on F and falls to E♭ to start again. The ring with no F ends on E♭, below E.
test "a third is held back from its peg only if a verse would lead into it the wrong way" {
  minor = Scale.minor.ring
  expect refit_verses([3, 7, 5], minor, 3, [minor, major], :look_ahead) == [[3, 7, 5], [4, 7, 5]]
  expect refit_verses([3, 7, 5], minor, 3, [Ring([3, 7]), major], :look_ahead)
    == [[3, 7, 3], [2, 7, 5]]
}

// Alone, the high ring would start on F♯, above the F that the major verse ends on. So the high
// ring has to be held back, but every verse already ends above the major verse's E.
test "a third isn't held back for a wrong step that it has no part in" {
  (minor, high) = (Scale.minor.ring, Ring([5, 6, 8, 9, 10, 11]))
  expect refit_verses([3, 7, 5], minor, 3, [major, high], :look_ahead) == [[4, 7, 5], [0, 9, 8]]
  expect refit_verses([5, 7, 3], minor, 3, [high, minor, major], :nearest)
    == [[8, 9, 0], [5, 7, 3], [5, 7, 4]]
}
