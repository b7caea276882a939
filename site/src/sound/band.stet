// Who plays what, on each tick of a verse. The claims here carry the page's rules to the speaker.
import ../music/arrangement { Arrangement, arrange }
import ../music/melody { Note, is_in_order, ticks_per_beat }
import ../music/part { Part }
import ../music/ring { Ring }
import ../music/rules { is_in_scale, keeps_home }
import ../music/song { Song, Tempo }
import ./speaker { Instrument, Speaker, Tone }

// A tick is seldom a whole number of microseconds, so this rounds only the total.
pub fn time_of(ticks: Int, tempo: Tempo) -> Duration { 1m * ticks / (tempo * ticks_per_beat) }

// Sends a tick's tones to the speaker, to start together at a time.
pub fn strike(arrangement: Arrangement, verse: Int?, tick: Int, tempo: Tempo, at_micros: Int) {
  claim Speaker.play.calls.map(call => call.args.tone) == all_due(arrangement, verse, tick, tempo)
  claim before Speaker.play(_, time) { time == at_micros }

  for tone in tones_at(arrangement, verse, tick, tempo) { Speaker.play(tone, at_micros) }
}

// The tones that start on a tick of a verse, or of the written tune if `verse` is none. The bass
// holds its notes, and the voices above it are struck on every beat, so that a moved peg is soon
// heard in the chords.
fn tones_at(arrangement: Arrangement, verse: Int?, tick: Int, tempo: Tempo) -> List<Tone> {
  claim result == all_due(arrangement, verse, tick, tempo)

  var tones = List<Tone>()
  if tone_at(notes_of(arrangement.melody, verse), :lead, tick, tempo) is some(tone) {
    tones.push(tone)
  }

  for i, voice in arrangement.voices {
    invariant tones
      == due(arrangement.melody, verse, :lead, tick, tempo)
        + (if i > 0 { due(arrangement.voices[0], verse, :bass, tick, tempo) } else { [] })
        + (if i > 1 { due(arrangement.voices[1], verse, :chord, tick, tempo) } else { [] })
        + (if i > 2 { due(arrangement.voices[2], verse, :chord, tick, tempo) } else { [] })
        + (if i > 3 { due(arrangement.voices[3], verse, :chord, tick, tempo) } else { [] })

    instrument = if i == 0 { Instrument.bass } else { :chord }
    if tone_at(notes_of(voice, verse), instrument, tick, tempo) is some(tone) { tones.push(tone) }
  }

  tones
}

spec fn all_due(arrangement: Arrangement, verse: Int?, tick: Int, tempo: Tempo) -> [Tone] {
  due(arrangement.melody, verse, :lead, tick, tempo)
    + due(arrangement.voices[0], verse, :bass, tick, tempo)
    + due(arrangement.voices[1], verse, :chord, tick, tempo)
    + due(arrangement.voices[2], verse, :chord, tick, tempo)
    + due(arrangement.voices[3], verse, :chord, tick, tempo)
}

// A tone for every note of a part that's struck on a tick, with the note's pitch in that verse.
spec fn due(part: Part, verse: Int?, instrument: Instrument, tick: Int, tempo: Tempo) -> [Tone] {
  notes = if verse is some(position) { part.verses[position] } else { part.written }
  struck(notes, instrument, tick, tempo)
}

spec fn struck(notes: [Note], instrument: Instrument, tick: Int, tempo: Tempo) -> [Tone] {
  notes
    .filter(note => is_struck(note, instrument, tick))
    .map(note => tone_for(note, instrument, tempo))
}

spec fn is_struck(note: Note, instrument: Instrument, tick: Int) -> Bool {
  if instrument != :chord { return tick == note.start }
  note.start <= tick < note.start + note.length and (tick - note.start) % 12 == 0
}

spec fn tone_for(note: Note, instrument: Instrument, tempo: Tempo) -> Tone {
  ticks = if instrument == :chord { 12 } else { note.length }
  Tone { instrument, pitch: note.pitch, length: time_of(ticks, tempo) }
}

fn tone_at(notes: [Note], instrument: Instrument, tick: Int, tempo: Tempo) -> Tone? {
  proved require is_in_order(notes)
  claim struck(notes, instrument, tick, tempo) == if result is some(tone) { [tone][..] } else { [] }

  note = try notes.first_where(it => it.sounds_at(tick))
  length = if instrument == :chord { ticks_per_beat } else { note.length }
  if (tick - note.start) % length != 0 { return none }
  Tone { instrument, pitch: note.pitch, length: time_of(length, tempo) }
}

pub fn notes_of(part: Part, verse: Int?) -> [Note] {
  if verse is some(position) { part.verses[position] } else { part.written }
}

// What a listener is sure to hear on every tick of every verse, next to the tune as it's written.
pub proof fn is_heard_in_scale_and_in_time(song: Song, verse: Int, tick: Int) {
  require 0 <= verse < song.verses.size

  spec (home, ring, tempo) = (song.tune.key.home, song.rings()[verse], song.tune.tempo)
  claim if arrange(song) returns parts {
    (written, heard) = (all_due(parts, none, tick, tempo), all_due(parts, verse, tick, tempo))
    sounds_refitted(written, heard, home, ring)
      and (ring != song.tune.original().ring or heard == written)
  }

  if arrange(song) returns parts {
    part_is_heard(parts.melody, verse, :lead, tick, tempo, home, ring)
    part_is_heard(parts.voices[0], verse, :bass, tick, tempo, home, ring)
    part_is_heard(parts.voices[1], verse, :chord, tick, tempo, home, ring)
    part_is_heard(parts.voices[2], verse, :chord, tick, tempo, home, ring)
    part_is_heard(parts.voices[3], verse, :chord, tick, tempo, home, ring)
  }
}

// The same instruments play for as long, every tone is in the scale, and home stays home.
spec fn sounds_refitted(written: [Tone], heard: [Tone], home: Int, ring: Ring) -> Bool {
  heard.size == written.size
    and (every i in 0..heard.size {
      heard[i].instrument == written[i].instrument
        and heard[i].length == written[i].length
        and is_refitted(written[i].pitch, heard[i].pitch, home, ring)
    })
}

spec fn is_refitted(written: Int, heard: Int, home: Int, ring: Ring) -> Bool {
  ring.pegs[(heard - home).floor_mod(12)]
    and ((written - home).floor_mod(12) != 0 or heard == written)
}

proof fn part_is_heard(
  part: Part,
  verse: Int,
  instrument: Instrument,
  tick: Int,
  tempo: Tempo,
  home: Int,
  ring: Ring,
) {
  require 0 <= verse < part.verses.size
  require is_in_scale(part.verses[verse], home, ring)
  require keeps_home(part.written, part.verses[verse], home)

  claim sounds_refitted(
    struck(part.written, instrument, tick, tempo),
    struck(part.verses[verse], instrument, tick, tempo),
    home,
    ring,
  )

  line_is_heard(part.written, part.verses[verse], instrument, tick, tempo, home, ring)
}

proof fn line_is_heard(
  written: [Note],
  played: [Note],
  instrument: Instrument,
  tick: Int,
  tempo: Tempo,
  home: Int,
  ring: Ring,
) {
  require played.size == written.size
  require every i in 0..written.size {
    played[i].start == written[i].start
      and played[i].length == written[i].length
      and is_refitted(written[i].pitch, played[i].pitch, home, ring)
  }

  claim sounds_refitted(
    struck(written, instrument, tick, tempo),
    struck(played, instrument, tick, tempo),
    home,
    ring,
  )

  if written.size > 0 {
    last = written.size - 1
    line_is_heard(written[..last], played[..last], instrument, tick, tempo, home, ring)
  }
}
