// Who plays what, on each tick of a verse.
import ../music/arrangement { Arrangement, Part }
import ../music/melody { Note, ticks_per_beat }
import ./speaker { Instrument, Tone }

pub fn tick_length(tempo: Int) -> Duration { 1m / (tempo * ticks_per_beat) }

// The tones that start on a tick of a verse, or of the written tune if `verse` is none. The bass
// holds its notes, and the voices above it are struck on every beat, so that a moved peg is soon
// heard in the chords.
pub fn tones_at(arrangement: Arrangement, verse: Int?, tick: Int, tempo: Int) -> List<Tone> {
  var tones = List<Tone>()
  if tone_at(notes_of(arrangement.melody, verse), :lead, tick, tempo) is some(tone) {
    tones.push(tone)
  }

  for i, voice in arrangement.voices {
    instrument = if i == 0 { Instrument.bass } else { :chord }
    if tone_at(notes_of(voice, verse), instrument, tick, tempo) is some(tone) { tones.push(tone) }
  }

  tones
}

fn tone_at(notes: [Note], instrument: Instrument, tick: Int, tempo: Int) -> Tone? {
  note = try notes.first_where(it => it.sounds_at(tick))
  length = if instrument == :chord { ticks_per_beat } else { note.length }
  if (tick - note.start) % length != 0 { return none }
  Tone { instrument, pitch: note.pitch, length: tick_length(tempo) * length }
}

pub fn notes_of(part: Part, verse: Int?) -> [Note] {
  if verse is some(position) { part.verses[position] } else { part.written }
}
