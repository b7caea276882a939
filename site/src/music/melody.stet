// A line of notes in time. Pitches are MIDI's, in which middle C is 60, and time is in ticks.
import json { Json }

// Twelfths make up both quarters and thirds of a beat.
pub const ticks_per_beat = 12
pub const quarter_beat = ticks_per_beat / 4
pub const third_beat = ticks_per_beat / 3
pub const half_beat = ticks_per_beat / 2

// This is a whole number of bars in every meter that the page has.
pub const max_beats = 240
pub const max_ticks = max_beats * ticks_per_beat
pub const max_notes = 960

// The tick at which a line's closing rest ends, or 0 if it was typed without one.
pub type RestEnd = Int where 0 <= it <= max_ticks

pub const middle_c = 60

// C3 to C7.
pub const lowest_pitch = 48
pub const highest_pitch = 96

pub data Note { start: Int, length: Int, pitch: Int }
pub Note is Json

pub fn Note.end(self) -> Int { @start + @length }

pub fn Note.sounds_at(self, tick: Int) -> Bool { @start <= tick < @end() }

pub fn Note.fits(self) -> Bool {
  0 <= @start < max_ticks
    and 1 <= @length <= max_ticks - @start
    and lowest_pitch <= @pitch <= highest_pitch
}

// Whether each note takes some time, and ends by the time that any later one starts.
pub spec fn is_in_order(notes: [Note]) -> Bool {
  (every note in notes { note.start >= 0 and note.length > 0 })
    and (every later in 0..notes.size {
      every earlier in 0..later {
        notes[earlier].start + notes[earlier].length <= notes[later].start
      }
    })
}

// One note at a time, in order, so each step is from a note to the next in the list.
pub type Melody { pub readonly notes: List<Note>, pub rest_end: RestEnd = 0 }
  claim @notes.size <= max_notes
  claim every note in @notes { note.fits() }
  // allow(slow-guard): at most max_notes notes fit end to end, and the test stops at the first clash.
  claim every later in 0..@notes.size {
    every earlier in 0..later { @notes[earlier].end() <= @notes[later].start }
  }

pub Melody is Json {
  version = 2

  fn upgrade(take old: MelodyV1) -> Melody {
    notes = old.notes.map(note => {
      Note { ..note, start: note.start * quarter_beat, length: note.length * quarter_beat }
    })

    Melody { notes, rest_end: old.rest_end * quarter_beat }
  }
}

// Before there were triplets, what was saved or linked had its times in quarters of a beat.
pub type RestEndV1 = Int where 0 <= it <= 960

type MelodyV1 { notes: List<Note>, rest_end: RestEndV1 = 0 }
  claim @notes.size <= 960
  claim every note in @notes {
    0 <= note.start < 960 and 1 <= note.length <= 960 - note.start and 48 <= note.pitch <= 96
  }
  // allow(slow-guard): at most 960 notes fit end to end, and the test stops at the first clash.
  claim every later in 0..@notes.size {
    every earlier in 0..later { @notes[earlier].end() <= @notes[later].start }
  }

pub MelodyV1 is Json

pub fn Melody.new() -> Melody { Melody { notes: [] } }

pub fn Melody.of(notes: [Note], rest_end: RestEnd) -> Melody {
  proved require notes.size <= max_notes and is_in_order(notes) and notes.all(note => note.fits())
  claim result.notes == notes and result.rest_end == rest_end

  Melody { notes, rest_end }
}

pub fn Melody.end(self) -> Int { @notes.last()?.end() else 0 }

// Whether two melodies differ at most by a closing rest that their notes have covered.
pub fn Melody.looks_like(self, other: Melody) -> Bool {
  @notes == other.notes and max(@rest_end, @end()) == max(other.rest_end, other.end())
}

pub fn Melody.note_at(self, tick: Int) -> Note? { @notes.first_where(note => note.sounds_at(tick)) }

// Adds a note, which takes its time from any that are in its way. Returns false, and does nothing,
// if the note is out of range, or would be one too many.
pub fn Melody.put(edit self, note: Note) -> ignorable Bool {
  spec earlier = (old @notes).count(it => it.start < note.start)
  spec later =
    (old @notes).count(it => it.start >= note.start and it.end() > note.start + note.length)
  claim result == (note.fits() and earlier + later < max_notes)
  claim @rest_end == old @rest_end
  claim if result { @notes.has(note) } else { identical(self, old self) }
  claim every other in old @notes {
    if other.end() <= note.start or other.start >= note.end() { @notes.has(other) }
  }

  if not note.fits() { return false }
  before = @notes.filter(it => it.start < note.start).map(it => cut_off(it, note.start))
  after = @notes.filter(it => it.start >= note.start and it.end() > note.end())
  if before.size + after.size >= max_notes { return false }
  @notes = before + [note] + after.map(it => delayed(it, note.end()))
  true
}

pub fn Melody.remove(edit self, note: Note) {
  claim @notes == (old @notes).filter(other => other != note)
  claim @rest_end == old @rest_end

  @notes.retain(other => other != note)
}

// Does nothing unless the melody has the first note, and the second is in range.
pub fn Melody.replace(edit self, from: Note, to: Note) {
  claim @rest_end == old @rest_end

  if not @notes.has(from) or not to.fits() { return }
  @remove(from)
  @put(to)
}

fn cut_off(note: Note, end: Int) -> Note {
  Note { ..note, length: min(note.end(), end) - note.start }
}

fn delayed(note: Note, earliest: Int) -> Note {
  start = max(note.start, earliest)
  Note { ..note, start, length: note.end() - start }
}
