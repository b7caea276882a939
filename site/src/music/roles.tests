import ./scales { Scale }

// Where each of the first scale's pegs goes, as "3" for a peg of its own, or "0|3" for a choice.
fn mapping(original: Scale, scale: Scale) -> Text {
  roles = Roles(original.ring, scale.ring)
  targets = original.ring.places().map(place => roles.target(place))
  targets.map(it => if it.is_shared() { "{it.below}|{it.above}" } else { "{it.below}" }).join(" ")
}

expect mapping(:major, :minor) == "0 2 3 5 7 8 10"
expect mapping(:major, :minor_pentatonic) == "0 0|3 3 5 7 7|10 10"
expect mapping(:major, :major_pentatonic) == "0 2 4 4|7 7 9 9|12"
expect mapping(:major, :bugle) == "0 0|4 4 4|7 7 7|12 7|12"
expect mapping(:major, :blues) == "0 3 5 6 7 7|10 10"
expect mapping(:major_pentatonic, :minor) == "0 2 3 7 8"

test "the fifth stays the fifth between any two named scales that have one" {
  with_fifths = Scale.all.filter(scale => scale.ring.has(7))
  for a in with_fifths {
    for b in with_fifths {
      expect (a, b, Roles(a.ring, b.ring).target(7).nearest) == (a, b, 7)
    }
  }
}

test "a role holds in every octave" {
  roles = Roles(Scale.major.ring, Scale.minor_pentatonic.ring)
  expect roles.target(-3) == Target { below: -5, above: -2, nearest: -2 }
  expect roles.target(16) == Target { below: 15, above: 15, nearest: 15 }
}

test "the smaller ring's pegs all get partners, and no two pegs cross" (
  original: Ring,
  ring: Ring,
) {
  roles = Roles(original, ring)
  targets = original.between(0, octave).map(pitch => roles.target(pitch))
  expect targets.all(it => ring.has(it.below) and ring.has(it.above))
  expect targets.all(it => it.nearest == it.below or it.nearest == it.above)
  expect targets.map(it => it.nearest) == targets.map(it => it.nearest).sorted()

  owned = targets.filter(it => not it.is_shared()).map(it => it.nearest)
  expect Set.of(owned).size == owned.size
  expect owned.size == min(original.size(), ring.size()) + 1
}
