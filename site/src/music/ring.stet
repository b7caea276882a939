// A scale, as pegs on a ring of twelve places. Pitches here count semitones from the home note, so
// 0 and 12 are both home, and -1 is just below it.
import json { Json }

pub const octave = 12

pub type Place = Int where 0 <= it < octave

// The home peg can't be taken out, so every ring has the home note.
pub data Ring { pegs: [Bool; 12] } where pegs[0]
pub Ring is Json

pub fn place_of(pitch: Int) -> Place { pitch.floor_mod(octave) }

pub fn is_home(pitch: Int) -> Bool { place_of(pitch) == 0 }

// The ring with a peg at home, and at each of these places.
pub fn Ring.new(places: [Place]) -> Ring {
  claim every place in 0..octave { result.pegs[place] == (place == 0 or places.has(place)) }

  var pegs = [false; 12]
  for place in 0..octave { pegs[place] = place == 0 or places.has(place) }
  Ring { pegs }
}

pub fn Ring.has(self, pitch: Int) -> Bool { @pegs[place_of(pitch)] }

// The places that have pegs, going up from home.
pub fn Ring.places(self) -> List<Int> { @between(0, octave - 1) }

pub fn Ring.size(self) -> Int { @places().size }

// The scale's pitches from low to high, including both.
pub fn Ring.between(self, low: Int, high: Int) -> List<Int> {
  claim every pitch in result { low <= pitch <= high and @has(pitch) }
  claim every pitch in low..=high {
    if @has(pitch) { result.has(pitch) }
  }

  var pitches = List<Int>()
  for pitch in low..=high {
    if @has(pitch) { pitches.push(pitch) }
  }

  pitches
}

pub table Direction | sign: Int {
  up                | 1
  down              | -1
}

// The scale's nearest pitch above or below this one.
pub fn Ring.next_peg(self, pitch: Int, direction: Direction) -> Int {
  claim @has(result) and (if direction == :up { result > pitch } else { result < pitch })
  claim every passed in min(pitch, result) + 1..max(pitch, result) {
    not @pegs[passed.floor_mod(octave)]
  }

  var next = pitch + direction.sign
  while not @has(next) { next += direction.sign }

  next
}

// Whether there's a peg at a place that's above `low` and below `high`.
pub fn Ring.has_between(self, low: Int, high: Int) -> Bool {
  claim result == any place in 0..octave { low < place < high and @pegs[place] }

  for place, has_peg in @pegs {
    if has_peg and low < place < high { return true }
  }

  false
}

// Puts a peg in an empty place, or takes out the one that's there. Home keeps its peg.
pub fn Ring.toggled(self, place: Place) -> Ring {
  claim every other in 1..octave { result.pegs[other] == (@pegs[other] != (other == place)) }

  var pegs = @pegs
  if place != 0 { pegs[place] = not pegs[place] }
  Ring { pegs }
}

// Moves a peg. It's none unless there's a peg that can move at `from`, and room for it at `to`.
pub fn Ring.moved(self, from: Place, to: Place) -> Ring? {
  claim (result is not none) == (from != 0 and @has(from) and not @has(to))
  claim if result is some(ring) {
    every place in 0..octave {
      ring.has(place) == (place == to or (@has(place) and place != from))
    }
  }

  if from == 0 or not @has(from) or @has(to) { return none }
  @toggled(from).toggled(to)
}
