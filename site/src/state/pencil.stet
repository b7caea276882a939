// Drawing, moving and stretching the notes of the written melody, and picking a beat for a chord.
import widgets/toasts
import ../music/melody {
  Note, half_beat, max_notes, max_ticks, quarter_beat, third_beat, ticks_per_beat,
}
import ./edits
import ./player
import ./studio

// A point on the roll. Its time is in ticks, and may fall between two.
pub data Spot { time: F64, pitch: Int }

fn Spot.tick(self) -> Int { @time.floor().to_int_clamped(0, max_ticks - 1) }

// How long the next note that's drawn will be.
pub var new_length = ticks_per_beat

// Where the next chord will go.
pub var picked_beat = 0

var chosen: Note? = none

// A note that's held by its body or its end. It was `from` when it was picked up at `spot`.
data Grip { pointer: Int, spot: Spot, is_by_end: Bool, from: Note, note: Note }

var grip: Grip? = none

// A press on a note ends with a click, which mustn't draw another note.
var began_on_note = false

var was_just_drawn = false

pub live is_held = @grip is not none

// A note stops being selected when it's gone, as after Undo.
pub live selected: Note? = if @chosen is some(note) and studio.tune.melody.notes.has(note) {
  note
} else {
  none
}

pub fn set_new_length(ticks: Int) { @new_length = ticks }

pub fn pick_beat(beat: Int) { @picked_beat = beat }

fn note_under(spot: Spot) -> Note? {
  note = try studio.tune.melody.note_at(spot.tick())
  if note.pitch == spot.pitch { note } else { none }
}

// The note that a click would draw. It starts on a grid that suits its length, or straight after a
// note that ends between there and the pointer.
pub fn note_for(spot: Spot) -> Note? {
  if note_under(spot) is not none { return none }
  grid = [ticks_per_beat, half_beat, third_beat].first_where(size => @new_length % size == 0)
    else quarter_beat
  free_from = studio.tune.melody.notes.last_where(note => note.end() <= spot.tick())?.end() else 0
  start = max(spot.tick() / grid * grid, free_from)
  Note { start, length: min(@new_length, max_ticks - start), pitch: spot.pitch }
}

pub fn draw(spot: Spot, is_first_click: Bool) {
  if is_first_click { @was_just_drawn = not @began_on_note }
  if @began_on_note or @is_held { return }
  note = note_for(spot) else return
  edits.change(song => { song.tune.melody.put(note) })
  if studio.tune.melody.notes.has(note) {
    select(note)
  } else {
    toasts.show("That's one note too many. A melody can have {max_notes}.", kind: :error)
  }
}

// A note is stretched by quarters of a beat or by thirds, whichever it's on, and otherwise by
// twelfths. If it's on both, the length that's chosen for new notes decides.
fn step_for(note: Note) -> Int {
  steps = if @new_length % quarter_beat == 0 {
    [quarter_beat, third_beat]
  } else {
    [third_beat, quarter_beat]
  }

  steps.first_where(step => note.start % step == 0 and note.length % step == 0) else 1
}

pub fn pick_up(spot: Spot, pointer: Int) {
  if @is_held { return }
  @began_on_note = note_under(spot) is not none
  note = note_under(spot) else return
  is_by_end = F64(note.end()) - spot.time < min(F64(note.length) / 3.0, F64(quarter_beat))
  @grip = Grip { pointer, spot, is_by_end, from: note, note }
  select(note)
}

pub fn drag_to(spot: Spot, pointer: Int) {
  held = @grip else return
  note = held.carried_to(spot)
  if held.pointer != pointer or note == held.note or not note.fits() { return }
  if note.pitch != held.note.pitch { player.audition([note.pitch]) }
  studio.preview(song => song.tune.melody.replace(held.from, note))
  @chosen = note
  @grip = Grip { ..held, note }
}

// A note moves by half beats, or a triplet by thirds, so that a hand that wavers while changing its
// pitch keeps its time.
fn Grip.carried_to(self, spot: Spot) -> Note {
  step = if @is_by_end or step_for(@from) == third_beat { step_for(@from) } else { half_beat }
  shift =
    step * ((spot.time - @spot.time) / F64(step)).round().to_int_clamped(-max_ticks, max_ticks)
  if @is_by_end {
    return Note { ..@from, length: max(@from.length + shift, step) }
  }

  Note { ..@from, start: max(@from.start + shift, 0), pitch: spot.pitch }
}

pub fn drop(pointer: Int) {
  held = @grip else return
  if held.pointer != pointer { return }
  @grip = none
  edits.change(song => song.tune.melody.replace(held.from, held.note))
}

pub fn cancel() {
  held = @grip else return
  @grip = none
  @chosen = held.from
  studio.end_preview()
}

fn select(note: Note) {
  @chosen = note
  player.audition([note.pitch])
}

// Selects the next note or the one before, or else the first.
pub fn select_neighbor(direction: Int) {
  notes = studio.tune.melody.notes
  position = @selected.map(note => (notes.find(note) else 0) + direction) else 0
  if not @is_held and notes.get(position) is some(note) { select(note) }
}

pub fn adjust(semitones: Int = 0, steps: Int = 0) {
  from = @selected else return
  note = Note {
    ..from,
    pitch: from.pitch + semitones,
    length: from.length + steps * step_for(from),
  }

  if @is_held or not note.fits() { return }
  edits.change(song => song.tune.melody.replace(from, note))
  select(note)
}

// A double click deletes a note, unless its first click has only just drawn that note.
pub fn erase() {
  if not @was_just_drawn { delete_selected() }
}

pub fn delete_selected() {
  note = @selected else return
  if not @is_held { edits.change(song => song.tune.melody.remove(note)) }
}
