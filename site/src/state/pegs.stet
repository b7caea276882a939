// Pressing and dragging the pegs of the shown verse.
import ../music/melody { middle_c }
import ../music/ring { Place, Ring, octave }
import ./edits
import ./player
import ./studio

// A peg that's held. `start` is the ring when it was picked up, and `ring` is how it looks now.
data Grip { pointer: Int, verse_id: u8, from: Place, start: Ring, ring: Ring }

var grip: Grip? = none

// A drag ends with a click on the place where it began, which mustn't put a peg back there.
var was_dragged = false

pub live is_held = @grip is not none

pub fn pick_up(place: Place, pointer: Int) {
  if @is_held { return }
  @was_dragged = false

  // The song waits on a held peg's verse, so that has to be the one whose tones are on their way.
  player.finish_turn()
  ring = studio.key.ring
  @grip = Grip { pointer, verse_id: studio.verse_id, from: place, start: ring, ring }
}

// The peg passes over places that are taken, and waits at the last free one that it came to.
pub fn drag_to(place: Place, pointer: Int) {
  held = @grip else return
  if held.pointer != pointer { return }
  if place != held.from { @was_dragged = true }
  ring = if place == held.from {
    held.start
  } else {
    held.start.moved(held.from, place) else return
  }

  if ring == held.ring { return }
  studio.preview(song => song.set_ring(held.verse_id, ring))
  @grip = Grip { ..held, ring }
  audition(place)
}

pub fn drop(pointer: Int) {
  held = @grip else return
  if held.pointer != pointer { return }
  let_go()
  if held.ring != held.start {
    edits.change(song => song.set_ring(held.verse_id, held.ring))
  }
}

// Puts the peg back where it came from.
pub fn cancel() {
  if not @is_held { return }
  @was_dragged = true
  let_go()
}

fn let_go() {
  @grip = none
  studio.end_preview()
}

pub fn press(place: Place, is_by_key: Bool) {
  if @is_held or (@was_dragged and not is_by_key) { return }
  edits.set_ring(studio.key.ring.toggled(place))
  if studio.key.ring.has(place) { audition(place) }
}

fn audition(place: Place) { player.audition([middle_c + studio.key.home + place]) }

// Moves a peg to the next free place in a direction, short of home, and gives that place.
pub fn shift(from: Place, direction: Int) -> Place? {
  if @is_held { return none }
  for distance in 1..octave {
    to = try Place.of(from + direction * distance)
    if studio.key.ring.moved(from, to) is some(ring) {
      edits.set_ring(ring)
      audition(to)
      return to
    }
  }

  none
}

// Sets a ring at random. Its pegs are one to three places apart, so that it's still a scale to
// sing.
pub fn scatter() {
  loop {
    var places = List<Place>(), next = 1 + Random.below(3)
    while Place.of(next) is some(place) {
      places.push(place)
      next += 1 + Random.below(3)
    }

    ring = Ring(places)
    if 5 <= ring.size() <= 7 and ring != studio.key.ring { return edits.set_ring(ring) }
  }
}
