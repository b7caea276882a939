// The refitted song as a Standard MIDI File, with every verse in turn.
import ./arrangement { arrange }
import ./melody { Note, ticks_per_beat }
import ./part { Part }
import ./song { Song, Tune }

// Some programs expect a finer clock than the page's.
const pulses_per_tick = 8

const note_off: u8 = 0x80
const note_on: u8 = 0x90

pub fn midi_file(song: Song) -> List<u8> {
  arrangement = arrange(song)
  verse_ticks = song.tune.ticks()
  end = verse_ticks * song.verses.size
  tracks = [
    timing_track(song.tune, end),
    note_track(in_sequence([arrangement.melody], verse_ticks), end, channel: 0, velocity: 100),
    note_track(in_sequence(arrangement.voices, verse_ticks), end, channel: 1, velocity: 64),
  ]

  var file = concat(["MThd"])
  file.put_be32(6)
  file.put_be16(1)  // The tracks play together.
  file.put_be16(u16(tracks.size))
  file.put_be16(ticks_per_beat * pulses_per_tick)
  for track in tracks {
    file.extend("MTrk")
    file.put_be32(u32(track.size))
    file.extend(track)
  }

  file
}

// The tempo, in microseconds to a beat, and the meter, in quarter notes to a bar.
fn timing_track(tune: Tune, end: Int) -> List<u8> {
  micros = 60_000_000 / tune.tempo
  tempo: List<u8> = [0, 0xFF, 0x51, 3, u8.wrap(micros >> 16), u8.wrap(micros >> 8), u8.wrap(micros)]
  meter: List<u8> = [0, 0xFF, 0x58, 4, u8(tune.beats_per_bar), 2, 24, 8]
  tempo + meter + end_of_track(end)
}

// A note that two voices share is listed once, since a MIDI channel can't double it.
fn in_sequence(parts: [Part], verse_ticks: Int) -> Set<Note> {
  claim every part in parts {
    every v in 0..part.verses.size {
      every note in part.verses[v] {
        any listed in result { is_delayed(note, listed, v * verse_ticks) }
      }
    }
  }

  claim every listed in result {
    any part in parts {
      any v in 0..part.verses.size {
        any note in part.verses[v] { is_delayed(note, listed, v * verse_ticks) }
      }
    }
  }

  var notes = Set<Note>()
  for part in parts {
    for position, verse in part.verses {
      for note in verse {
        notes.add(Note { ..note, start: note.start + position * verse_ticks })
      }
    }
  }

  notes
}

spec fn is_delayed(note: Note, later: Note, ticks: Int) -> Bool {
  later.start == note.start + ticks and later.length == note.length and later.pitch == note.pitch
}

// A tick, `note_on` or `note_off`, and a pitch.
type Event = (Int, u8, Int)

fn events_of(notes: Set<Note>) -> List<Event> {
  claim result.size == 2 * notes.size
  claim every note in notes {
    result.has((note.start, note_on, note.pitch)) and result.has((note.end(), note_off, note.pitch))
  }

  claim every event in result {
    any note in notes {
      event == (note.start, note_on, note.pitch) or event == (note.end(), note_off, note.pitch)
    }
  }

  // Time never goes back, and a note's end never silences the start of its repeat.
  claim every i in 1..result.size {
    (before, after) = (result[i - 1], result[i])
    before.0 < after.0
      or (before.0 == after.0 and not (before.1 == note_on and after.1 == note_off))
  }

  var events = List<Event>()
  for note in notes {
    events.push((note.start, note_on, note.pitch))
    events.push((note.end(), note_off, note.pitch))
  }

  events.sort()
  events
}

fn note_track(notes: Set<Note>, end: Int, channel: u8 = 0, velocity: u8 = 64) -> List<u8> {
  var track = List<u8>(), now = 0
  for (tick, kind, pitch) in events_of(notes) {
    track.extend(variable_length((tick - now) * pulses_per_tick))
    track.extend([kind | channel, u8(pitch), velocity])
    now = tick
  }

  track + end_of_track(end - now)
}

// A track waits for the end of the last verse, or that verse would lose its closing rest.
fn end_of_track(ticks_left: Int) -> List<u8> {
  variable_length(ticks_left * pulses_per_tick) + [0xFF, 0x2F, 0]
}

// Seven bits to a byte, highest first, with the top bit set on all but the last.
fn variable_length(number: Int) -> List<u8> {
  var bytes: List<u8> = [u8(number & 0x7F)], rest = number >> 7
  while rest > 0 {
    bytes.insert(0, u8(rest & 0x7F) | 0x80)
    rest = rest >> 7
  }

  bytes
}
