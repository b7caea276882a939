import ./harmony { Chord, Harmony }
import ./melody { Melody }
import ./notation { read_harmony, read_melody }
import ./ring { Place }
import ./scales { Scale }
import ./song { Tune, Verse }
import ./songbook { tunes }

// A song in D major, with a note and then a chord on each beat.
fn song_of(pitches: [Int], chords: List<Chord?>, scales: [Scale]) -> Song {
  var melody = Melody()
  for i, pitch in pitches { melody.put(Note { start: i * 12, length: 12, pitch }) }
  key = Key { home: 2, ring: Scale.major.ring }
  tune = Tune { title: "", key, melody, harmony: Harmony { beats: chords } }
  Song { tune, verses: List.filled_by(scales.size, i => Verse { id: u8(i), ring: scales[i].ring }) }
}

fn pitches_of(notes: [Note]) -> List<Int> { notes.map(note => note.pitch) }

test "melody and chords are refitted around the song's own home note" {
  chords: List<Chord?> = [Chord { root: 2, quality: :major }, Chord { root: 9, quality: :seventh }]
  arrangement = arrange(song_of([62, 66, 71, 73, 74], chords, [:major, :minor]))
  expect arrangement.melody.verses.map(pitches_of) == [[62, 66, 71, 73, 74], [62, 65, 70, 72, 74]]
  expect arrangement.voices.map(voice => pitches_of(voice.verses[1]))
    == [[50, 45], [53, 55], [57, 60], [62, 64]]
  expect arrangement.melody.moved_count(0) == 0 and arrangement.melody.moved_count(1) == 3
}

test "chords take the nearest pegs, whichever way the melody is fitted" (method: Method) {
  chords: List<Chord?> = [Chord { root: 4, quality: :minor }, Chord { root: 6, quality: :minor }]
  arrangement = arrange(Song { ..song_of([], chords, [:minor_pentatonic]), method })
  expect arrangement.voices.map(voice => pitches_of(voice.verses[0]))
    == [[41, 41], [55, 53], [60, 57], [65, 60]]
}

test "a step that flattens is marked, and a written repeat isn't" {
  melody = arrange(song_of([62, 62, 64, 66, 62], [], [:major, :minor_pentatonic])).melody
  expect pitches_of(melody.verses[1]) == [62, 62, 65, 65, 62]
  expect melody.flattened(0) == [] and melody.flattened(1) == [3]
}

test "a step that flattens between verses is marked in the later one" {
  melody = arrange(song_of([64, 69, 66], [], [:minor, :major, :minor_pentatonic])).melody
  expect melody.verses.map(pitches_of) == [[64, 69, 65], [64, 69, 66], [65, 69, 65]]
  expect melody.flattened(2) == []

  turned = arrange(song_of([64, 69, 66], [], [:major, :minor, :minor_pentatonic])).melody
  expect turned.flattened(1) == [] and turned.flattened(2) == [0]
}

fn typed(melody: Str, chords: Str, scale: Scale = :major, home: Place = 0) -> Tune {
  key = Key { home, ring: scale.ring }
  Tune { title: "", key, melody: read_melody(melody), harmony: read_harmony(chords, 4) }
}

// The melody of a tune's only verse, and the name of its first chord.
fn played(tune: Tune, ring: Ring) -> (Text, Text) {
  arrangement = arrange(Song { tune, verses: [Verse { id: 0, ring }] })
  key = Key { home: tune.key.home, ring }
  melody = arrangement.melody.verses[0].map(note => key.name_with_octave(note.pitch))
  chord = arrangement.voices.filter_map(voice => voice.verses[0].first()?.pitch)
  (melody.join(" "), key.name_of_sound(chord))
}

const arpeggio = "C4 E G C5 G4 E C"

test "moving the second's peg to the top leaves the third and the fifth alone" {
  (melody, chord) = played(tunes[1], Ring([4, 5, 7, 9, 10, 11]))
  expect melody.starts_with("C4 C4 G4 G4 A4 A4 G4 F4 F4 E4 E4 ") and chord == "C"
}

test "a note from outside the key doesn't push the fifth off its peg" {
  expect played(typed(arpeggio, "C D7 G C"), Scale.minor.ring.toggled(11))
    == ("C4 E♭4 G4 C5 G4 E♭4 C4", "Cm")
}

test "in the blues, the home chord is minor, whichever third the tune has" {
  expect played(typed(arpeggio, "C"), Scale.blues.ring) == ("C4 E♭4 G4 C5 G4 E♭4 C4", "Cm")
  expect played(typed("C4 Eb G C5", "Cm", scale: :minor), Scale.blues.ring)
    == ("C4 E♭4 G4 C5", "Cm")
}

test "on a ring with both thirds, a tune keeps its own" {
  both = Ring([2, 3, 4, 5, 7, 11])
  expect played(typed(arpeggio, "C"), both) == ("C4 E4 G4 C5 G4 E4 C4", "C")
  expect played(typed("C4 Eb G C5", "Cm", scale: :minor), both) == ("C4 E♭4 G4 C5", "Cm")
}

test "on a ring with only the other third, a tune takes that one" {
  expect played(typed("A4 C E A", "Am", scale: :minor, home: 9), Ring([4, 5, 7, 9, 10, 11]))
    == ("A4 C♯5 E5 A5", "A")
}

test "the tune's third is its scale's, though its notes use both" {
  melody = "C4 Eb E G"
  expect played(typed(melody, ""), Ring([2, 4, 5, 7])).0 == "C4 D4 E4 G4"
  expect played(typed(melody, "", scale: :minor), Ring([2, 4, 5, 7])).0 == "C4 E4 F4 G4"
}

test "a scale goes degree for degree into a mode, even one with no fifth" {
  tune = typed("C4 D E F G A B C", "")
  expect played(tune, Scale.minor.ring).0 == "C4 D4 E♭4 F4 G4 A♭4 B♭4 C5"
  expect played(tune, Scale.locrian.ring).0 == "C4 D♭4 E♭4 F4 G♭4 A♭4 B♭4 C5"
}

// The claims say nothing of a call that panics, so this looks for one.
test "any tune can be arranged for any rings" (
  key: Key,
  method: Method,
  rings: [Ring?; 3],
  pitches: List<u8>,
  chords: [Chord?; 6],
) {
  var song = song_of(pitches.map(pitch => 48 + Int(pitch) % 49), chords[..], [:major])
  song.tune.key = key
  song.method = method
  for ring in rings { _ = song.add_verse(ring) }
  expect arrange(song).melody.verses[1..].all(verse => verse.size == min(pitches.size, 240))
}
