import ./harmony { Chord, Harmony }
import ./melody { Melody }
import ./scales { Scale }
import ./song { Tune, Verse }

// A song in D major, with a note and then a chord on each beat.
fn song_of(pitches: [Int], chords: List<Chord?>, scales: [Scale]) -> Song {
  var melody = Melody()
  for i, pitch in pitches { melody.put(Note { start: i * 4, length: 4, pitch }) }
  key = Key { home: 2, ring: Scale.major.ring }
  tune = Tune { title: "", key, melody, harmony: Harmony { beats: chords } }
  Song { tune, verses: List.filled_by(scales.size, i => Verse { id: u8(i), ring: scales[i].ring }) }
}

fn pitches_of(notes: [Note]) -> List<Int> { notes.map(note => note.pitch) }

test "melody and chords are refitted around the song's own home note" {
  chords: List<Chord?> = [Chord { root: 2, quality: :major }, Chord { root: 9, quality: :seventh }]
  arrangement = arrange(song_of([62, 66, 71, 73, 74], chords, [:major, :minor]))
  expect arrangement.melody.verses.map(pitches_of) == [[62, 66, 71, 73, 74], [62, 65, 70, 72, 74]]
  expect arrangement.voices.map(voice => pitches_of(voice.verses[1]))
    == [[50, 45], [53, 55], [57, 60], [62, 64]]
  expect arrangement.melody.moved_count(0) == 0 and arrangement.melody.moved_count(1) == 3
}

test "chords take the nearest pegs, whichever way the melody is fitted" (method: Method) {
  chords: List<Chord?> = [Chord { root: 4, quality: :minor }, Chord { root: 6, quality: :minor }]
  arrangement = arrange(Song { ..song_of([], chords, [:minor_pentatonic]), method })
  expect arrangement.voices.map(voice => pitches_of(voice.verses[0]))
    == [[41, 41], [55, 53], [60, 57], [65, 60]]
}

test "a step that flattens is marked, and a written repeat isn't" {
  melody = arrange(song_of([62, 62, 64, 66, 62], [], [:major, :minor_pentatonic])).melody
  expect pitches_of(melody.verses[1]) == [62, 62, 65, 65, 62]
  expect melody.flattened(0) == [] and melody.flattened(1) == [3]
}

test "a step that flattens between verses is marked in the later one" {
  melody = arrange(song_of([64, 69, 66], [], [:minor, :major, :minor_pentatonic])).melody
  expect melody.verses.map(pitches_of) == [[64, 69, 65], [64, 69, 66], [65, 69, 65]]
  expect melody.flattened(2) == []

  turned = arrange(song_of([64, 69, 66], [], [:major, :minor, :minor_pentatonic])).melody
  expect turned.flattened(1) == [] and turned.flattened(2) == [0]
}

// The claims say nothing of a call that panics, so this looks for one.
test "any tune can be arranged for any rings" (
  key: Key,
  method: Method,
  rings: [Ring?; 3],
  pitches: List<u8>,
  chords: [Chord?; 6],
) {
  var song = song_of(pitches.map(pitch => 48 + Int(pitch) % 49), chords[..], [:major])
  song.tune.key = key
  song.method = method
  for ring in rings { _ = song.add_verse(ring) }
  expect arrange(song).melody.verses[1..].all(verse => verse.size == min(pitches.size, 240))
}
