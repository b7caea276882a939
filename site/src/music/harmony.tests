const c = Chord { root: 0, quality: :major }
const g7 = Chord { root: 7, quality: :seventh }

expect c.pitches() == [48, 55, 60, 64]
expect g7.pitches() == [43, 53, 59, 62]

test "a chord is held to a change, a silence or a bar line" {
  harmony = Harmony { beats: [c, c, c, c, g7, g7, g7, none, g7] }
  expect harmony.spans(3).map(span => (span.start, span.length, span.chord))
    == [(0, 36, c), (36, 12, c), (48, 24, g7), (72, 12, g7), (96, 12, g7)]
}

test "each voice has a note for each chord" {
  voices = Harmony { beats: [c, c, g7] }.voices(4)
  expect voices.map(voice => voice.map(note => note.pitch))
    == [[48, 43], [55, 53], [60, 59], [64, 62]]
  expect voices.all(voice => voice.map(note => (note.start, note.length)) == [(0, 24), (24, 12)])
}

test "setting chords leaves the other beats, and no silence at the end" {
  var harmony = Harmony {}
  harmony.set(1, 4, c)
  harmony.set(2, 3, g7)
  expect harmony.beats == [none, c, g7, c]
  harmony.set(2, 4, none)
  expect harmony.beats == [none, c]
}
