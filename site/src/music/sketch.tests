// Generated songs, made by the same edits that the page has.
import random
import ./harmony { Chord, Quality }
import ./key { Key }
import ./lookahead { Method }
import ./melody { Note, highest_pitch, lowest_pitch, max_beats, max_notes, ticks_per_beat }
import ./ring { Place, Ring }
import ./scales { Scale }
import ./song { Meter, Song, Tempo, Tune, Verse, max_verses }

// A note or a chord follows the one before it, after a rest. A note's times are in ticks, and a
// chord's in beats.
pub data SketchedNote { rest: u16?, length: u16, pitch: u8 }
pub data SketchedChord { rest: u8?, length: u8, chord: Chord }

pub data Sketch {
  home: Place,
  scale: Scale,
  beats_per_bar: Meter,
  tempo: Tempo,
  notes: List<SketchedNote>,
  chords: List<SketchedChord>,
  first_ring: Ring?,
  later_rings: List<Ring?>,
  method: Method,
}

// No rest, note or chord is over a quarter of `most_beats`, and what comes after those is left out.
pub fn Sketch.song(self, most_beats: Int = max_beats) -> Song {
  key = Key { home: @home, ring: @scale.ring }
  var tune = Tune { title: "Sketch", key, beats_per_bar: @beats_per_bar, tempo: @tempo }
  longest = most_beats * ticks_per_beat / 4
  for note in @notes {
    start = tune.melody.end() + Int(note.rest else 0) % longest
    length = min(Int(note.length) % longest + 1, most_beats * ticks_per_beat - start)
    pitch = lowest_pitch + Int(note.pitch) % (highest_pitch - lowest_pitch + 1)
    tune.melody.put(Note { start, length, pitch })
  }

  for each_chord in @chords {
    start = tune.harmony.beats.size + Int(each_chord.rest else 0) % (most_beats / 4)
    end = min(start + Int(each_chord.length) % (most_beats / 4) + 1, most_beats)
    tune.harmony.set(start, end, each_chord.chord)
  }

  rings = [@first_ring] + @later_rings
  verses = List.filled_by(min(rings.size, max_verses), i => Verse { id: u8(i), ring: rings[i] })
  Song { tune, verses, method: @method }
}

// Generated sketches are short, and leap about. These are long and move by small steps, as tunes
// do, so their notes compete for pegs.
pub fn tuneful_sketch(seed: Int) -> Sketch {
  var rng = random.new(seed), notes = List<SketchedNote>(), chords = List<SketchedChord>()
  var pitch = rng.below(49)
  for _ in 0..rng.below(400) {
    pitch = (pitch + rng.below(7) - 3).clamp(0, 48)
    rest = if rng.below(6) == 0 { rng.below(24) } else { 0 }
    notes.push(SketchedNote { rest: u16(rest), length: u16(rng.below(12)), pitch: u8(pitch) })
  }

  for _ in 0..rng.below(120) {
    chord = Chord { root: rng.below(12), quality: Quality.all[rng.below(Quality.all.size)] }
    chords.push(SketchedChord { rest: u8(rng.below(5) / 4), length: u8(rng.below(4)), chord })
  }

  var rings = List<Ring?>()
  for _ in 0..1 + rng.below(max_verses) {
    var ring = Ring([])
    for _ in 0..rng.below(12) { ring = ring.toggled(rng.below(12)) }
    rings.push(if rng.below(6) == 0 { none } else { ring })
  }

  Sketch {
    home: rng.below(12),
    scale: Scale.all[rng.below(Scale.all.size)],
    beats_per_bar: 2 + rng.below(5),
    tempo: 50 + rng.below(151),
    notes,
    chords,
    first_ring: rings[0],
    later_rings: rings[1..],
    method: Method.all[rng.below(Method.all.size)],
  }
}

// The most that a song can hold: four notes and a chord on every beat, in eight verses.
pub fn fullest_song() -> Song {
  Sketch {
    home: 1,
    scale: :minor,
    beats_per_bar: 5,
    tempo: 200,
    notes: List.filled_by(max_notes, i => SketchedNote {
      rest: none,
      length: 2,
      pitch: u8(i * i % 49),
    }),
    chords: List.filled_by(max_beats, i => SketchedChord {
      rest: none,
      length: 0,
      chord: Chord { root: i * 7 % 12, quality: Quality.all[i % 10] },
    }),
    first_ring: Ring([]),
    later_rings: [none] + Scale.all[10..].map(scale => some(scale.ring)),
    method: :bend,
  }.song()
}

test "the fullest song is full" {
  song = fullest_song()
  expect song.tune.melody.notes.size == 960
    and song.tune.voices()[0].size == 240
    and song.verses.size == 8
}
