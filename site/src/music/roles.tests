import ./scales { Scale }

fn third_of(scale: Scale) -> Third {
  if scale.ring.has(3) { 3 } else { 4 }
}

// Where each of the first scale's pegs goes, as "3" for a peg of its own, or "0|3" for a choice.
fn mapping(original: Scale, scale: Scale) -> Text {
  roles = Roles(original.ring, third_of(original), scale.ring)
  targets = original.ring.places().map(place => roles.target(place))
  targets.map(it => if it.is_shared() { "{it.below}|{it.above}" } else { "{it.below}" }).join(" ")
}

expect mapping(:major, :minor) == "0 2 3 5 7 8 10"
expect mapping(:major, :minor_pentatonic) == "0 0|3 3 5 7 7|10 10"
expect mapping(:major, :major_pentatonic) == "0 2 4 4|7 7 9 9|12"
expect mapping(:major, :bugle) == "0 0|4 4 4|7 7 7|12 7|12"
expect mapping(:major, :blues) == "0 0|3 3 5 7 7|10 10"
expect mapping(:major_pentatonic, :minor) == "0 2 3 7 8"
expect mapping(:locrian, :major) == "0 2 4 5 7 9 11"

test "the fifth stays the fifth between any two named scales that have one" {
  with_fifths = Scale.all.filter(scale => scale.ring.has(7))
  for a in with_fifths {
    for b in with_fifths {
      expect (a, b, Roles(a.ring, third_of(a), b.ring).target(7).nearest) == (a, b, 7)
    }
  }
}

test "a role holds in every octave" {
  roles = Roles(Scale.major.ring, 4, Scale.minor_pentatonic.ring)
  expect roles.target(-3) == Target { below: -5, above: -2, nearest: -2 }
  expect roles.target(16) == Target { below: 15, above: 15, nearest: 15 }
}

// The fifth and the tune's third, each with the peg that it has to take, if the ring has one.
fn due_pairs(original: Ring, third: Third, ring: Ring) -> List<Pair> {
  var pairs = List<Pair>()
  if [third, 3, 4].first_where(place => ring.has(place)) is some(to) {
    pairs.push(Pair { from: third, to })
  }

  if ring.has(7) { pairs.push(Pair { from: 7, to: 7 }) }
  pairs.filter(pair => original.has(pair.from))
}

test "the third and the fifth have their own pegs, on every ring that has them" (
  original: Ring,
  third: Third,
  ring: Ring,
) {
  roles = Roles(original, third, ring)
  for pair in due_pairs(original, third, ring) {
    expect roles.target(pair.from) == Target { below: pair.to, above: pair.to, nearest: pair.to }
  }
}

test "where pairing the whole rings by role keeps the third and the fifth, that's the pairing" (
  original: Ring,
  third: Third,
  ring: Ring,
) {
  whole = pair_up(original.places()[1..], ring.places()[1..])
  if not due_pairs(original, third, ring).all(pair => whole.has(pair)) { return }
  pairs = [Pair { from: 0, to: 0 }] + whole + [Pair { from: octave, to: octave }]
  expect Roles(original, third, ring).targets
    == List.filled_by(octave, place => target_among(pairs, place))
}

test "around the third and the fifth, pegs are shared only if they must be, and none cross" (
  original: Ring,
  third: Third,
  ring: Ring,
) {
  roles = Roles(original, third, ring)
  targets = original.between(0, octave).map(pitch => roles.target(pitch))
  expect targets.all(it => ring.has(it.below) and ring.has(it.above))
  expect targets.all(it => it.nearest == it.below or it.nearest == it.above)
  expect targets.map(it => it.nearest) == targets.map(it => it.nearest).sorted()

  owned = targets.filter(it => not it.is_shared()).map(it => it.nearest)
  expect Set.of(owned).size == owned.size

  // From each settled pair up to the next, the side with fewer pegs has a partner for them all.
  var start = Pair { from: 0, to: 0 }, partners = 1
  for end in due_pairs(original, third, ring) + [Pair { from: octave, to: octave }] {
    old_pegs = original.places().count(place => start.from <= place < end.from)
    partners += min(old_pegs, ring.places().count(place => start.to <= place < end.to))
    start = end
  }

  expect owned.size == partners
}
