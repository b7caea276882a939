// Which new peg takes over the role of each old one, so that a third stays a third, and a fifth a
// fifth. Where pegs run short, some old ones are left without a peg of their own.
import ./ring { Place, Ring, octave, place_of }

pub const fifth = 7

// The place of a minor or a major third.
pub type Third = Int where 3 <= it <= 4

// The notes whose pegs are settled before any other: home, and the tune's third and the fifth where
// the ring has pegs for them.
pub data Anchors { original: Ring, third: Third, ring: Ring }

pub fn Anchors.peg_for(self, anchor: Int) -> Int? {
  if not @original.has(anchor) { return none }
  if @ring.has(anchor) { return anchor }
  other_third = if @third == 3 { 4 } else { 3 }
  if anchor == @third and @ring.has(other_third) { other_third } else { none }
}

// The peg of the nearest anchor at or below a place.
pub fn Anchors.below(self, place: Place) -> Int {
  if place >= fifth and @peg_for(fifth) is some(peg) { return peg }
  if place >= @third and @peg_for(@third) is some(peg) { return peg }
  0
}

// The peg of the nearest anchor at or above a place.
pub fn Anchors.above(self, place: Place) -> Int {
  if place == 0 { return 0 }
  if place <= @third and @peg_for(@third) is some(peg) { return peg }
  if place <= fifth and @peg_for(fifth) is some(peg) { return peg }
  octave
}

// Where an old pitch belongs in the new scale. If it has a peg of its own, all three are that peg.
// If not, it has to share the one below or the one above.
pub data Target { below: Int, above: Int, nearest: Int }

pub fn Target.is_shared(self) -> Bool { @below != @above }

// A target for each place of the old ring.
pub type Roles { targets: List<Target> }

// How far each place is from home by role, at ten to a degree. The minor and the major third are
// nearly the same role, while the major third and the fourth, also a semitone apart, aren't. The
// tritone leans toward the fourth.
const role_heights = [0, 9, 11, 19, 21, 30, 34, 40, 49, 51, 59, 61, 70]

fn role_distance(a: Int, b: Int) -> Int { (role_heights[a] - role_heights[b]).abs() }

// The pegs between one anchor and the next are paired only with each other, so some old ones may
// have to share while a peg elsewhere goes unused.
pub fn Roles.new(original: Ring, third: Third, ring: Ring) -> Roles {
  anchors = Anchors { original, third, ring }
  var pairs: List<Pair> = [Pair { from: 0, to: 0 }]
  for from in [Int(third), fifth, octave] {
    to = anchors.peg_for(from) else continue
    previous = pairs[pairs.size - 1]
    old_places = original.between(previous.from + 1, from - 1)
    pairs += pair_up(old_places, ring.between(previous.to + 1, to - 1))
    pairs.push(Pair { from, to })
  }

  Roles { targets: List.filled_by(octave, place => target_among(pairs, place)) }
}

pub fn Roles.target(self, pitch: Int) -> Target {
  target = @targets[place_of(pitch)]
  home = pitch - place_of(pitch)
  Target { below: home + target.below, above: home + target.above, nearest: home + target.nearest }
}

data Pair { from: Int, to: Int }

// Gives every place of the shorter list a partner in the longer, in order, so that their roles
// differ as little as they can. Lists of one size can only pair off one way: first with first, and
// so on.
fn pair_up(old_places: [Int], new_places: [Int]) -> List<Pair> {
  from = old_places.first() else return []
  to = new_places.first() else return []
  paired = [Pair { from, to }] + pair_up(old_places[1..], new_places[1..])
  if old_places.size == new_places.size { return paired }

  skipped = if old_places.size > new_places.size {
    pair_up(old_places[1..], new_places)
  } else {
    pair_up(old_places, new_places[1..])
  }

  if mismatch(skipped) < mismatch(paired) { skipped } else { paired }
}

fn mismatch(pairs: [Pair]) -> Int {
  pairs.sum(pair => importance(pair.from) * role_distance(pair.from, pair.to))
}

// A tune leans most on its fifth, and then on its third, so even with no peg to anchor them to,
// those stay nearest to their roles.
table importance(place: Int) -> Int {
  7      => 6
  3 or 4 => 2
  else   => 1
}

fn target_among(pairs: [Pair], place: Int) -> Target {
  below = (pairs.last_where(pair => pair.from <= place) else panic("home is always paired")).to
  above = (pairs.first_where(pair => pair.from >= place) else panic("so is its octave")).to
  is_nearer_above = role_distance(place, above) < role_distance(place, below)
  Target { below, above, nearest: if is_nearer_above { above } else { below } }
}
