import ./key { Key }
import ./scales { Scale }
import ./song { Meter }

fn notes_of(text: Str) -> List<(Int, Int, Int)> {
  read_melody(text).notes.map(note => (note.start, note.length, note.pitch))
}

expect notes_of("") == []
expect notes_of("C4 F#4:2 | -:1/2 B♭3:0.25") == [(0, 12, 60), (12, 24, 66), (42, 3, 58)]
expect notes_of("Cb4,\n b#4 bb4:.5") == [(0, 12, 59), (12, 12, 72), (24, 6, 70)]
expect notes_of("C4:1/3 -:1/12 D:5/3 E:1/6") == [(0, 4, 60), (5, 20, 62), (25, 2, 64)]

test "a note with no octave takes the nearest" {
  expect notes_of("c b c g a c e").map(note => note.2) == [60, 59, 60, 55, 57, 60, 64]
  expect notes_of("B C").map(note => note.2) == [71, 72]
}

test "a mistake names its word" {
  expect read_melody("C4 H4") fails Mistake { word: "H4", problem: :not_a_note }
  expect read_melody("C44") fails Mistake { word: "C44", problem: :not_a_note }
  expect read_melody("é") fails Mistake { word: "é", problem: :not_a_note }
  expect read_melody("B2") fails Mistake { word: "B2", problem: :out_of_range }
  expect read_melody("C:240 D") fails Mistake { word: "D", problem: :too_long }
  expect read_melody("C4:1/12 ".repeat(960)).notes.size == 960
  expect read_melody("C4:1/12 ".repeat(960) + "D") fails Mistake { word: "D", problem: :too_many }
  for length in ["", "0", "-1", "1/5", "1/24", "0.33", "1/0", "nan", "two", "1e99"] {
    expect read_melody("C:{length}") fails Mistake { problem: :odd_length, .. }
  }

  expect read_harmony("C Cfoo", 4) fails Mistake { word: "Cfoo", problem: :not_a_chord }
  expect read_harmony("C:1.5", 4) fails Mistake { word: "C:1.5", problem: :partial_beat }
  expect read_harmony("C:4/3", 4) fails Mistake { word: "C:4/3", problem: :partial_beat }
}

test "a chord lasts a bar unless it says otherwise" {
  (a_minor, b_flat) = (Chord { root: 9, quality: :minor }, Chord { root: 10, quality: :seventh })
  expect read_harmony("Am -:1 Bb7:2", 3).beats == [a_minor, a_minor, a_minor, none, b_flat, b_flat]
}

fn bars_of(melody: Str, chords: Str) -> Int {
  key = Key { home: 0, ring: Scale.major.ring }
  Tune { title: "", key, melody: read_melody(melody), harmony: read_harmony(chords, 4) }.bars()
}

test bars_of {
  "C4 D E -", ""             => 1
  "C4 D E F -", ""           => 2
  "C4 D E F | -:4", ""       => 2
  "C4 D E F | -:4 -:1/4", "" => 3
  "C4 D E F", "C -"          => 2
  "C4 -", "C F G"            => 3
  "-:8", ""                  => 2
  "C4 -:239", "-:240"        => 60
}

expect read_melody("C4 -:240") fails Mistake { word: "-:240", problem: :too_long }

test "a tune is written with its bar lines" {
  (melody, chords) =
    ("-:2 F#4 | A4:1.5 D5:0.25 -:1.25 | D4:5/3 E4:1/6 F#4:7/12", "- | D:2 A7:1 | D")
  tune = Tune {
    title: "",
    key: Key { home: 2, ring: Scale.major.ring },
    beats_per_bar: 3,
    melody: read_melody(melody),
    harmony: read_harmony(chords, 3),
  }

  expect write_melody(tune) == melody and write_harmony(tune) == chords
}

test "what's written reads back the same" (
  key: Key,
  beats_per_bar: Meter,
  notes: List<(u8, u8, u8)>,
  chords: List<(u8, u8, Chord)>,
  rests: (u8, u8),
) {
  var tune = Tune { title: "", key, beats_per_bar }
  for (start, length, pitch) in notes {
    tune.melody.put(Note { start, length: Int(length) % 60 + 1, pitch: 48 + Int(pitch) % 49 })
  }

  for (beat, length, chord) in chords { tune.harmony.set(beat, Int(beat) + length % 9, chord) }
  if rests.0 > tune.melody.end() { tune.melody.rest_end = Int(rests.0) }
  if tune.harmony.beats.size < rests.1 <= max_beats {
    tune.harmony = Harmony { ..tune.harmony, rest_end: Int(rests.1) * ticks_per_beat }
  }

  expect read_melody(write_melody(tune)) == tune.melody
  expect read_harmony(write_harmony(tune), beats_per_bar) == tune.harmony
}

test "no text makes a reader panic" (text: Text) {
  _ = read_melody(text) catch _ { Melody() }
  _ = read_harmony(text, 4) catch _ { Harmony {} }
}
