import ./arrangement { arrange }
import ./notation { read_harmony, read_melody }
import ./scales { Scale }
import ./song { Tune }
import ./songbook { blank }

// A tune in C major, with a verse in each of some scales.
pub fn song_in(melody: Str, scales: [Scale], chords: Str = "") -> Song {
  Song {
    tune: Tune { ..blank, melody: read_melody(melody), harmony: read_harmony(chords, 4) },
    verses: List.filled_by(scales.size, i => Verse { id: u8(i), ring: scales[i].ring }),
  }
}

// Both verses play C E♭ F B♭ G E♭ C.
pub fn two_blues() -> Song {
  song_in("C4 E F A | G E C:2", [:blues, :blues], chords: "C | G7:2 C:2")
}

fn pitches_of(song: Song) -> List<List<Int>> {
  arrange(song).melody.verses.map(line => line.map(note => note.pitch))
}

test "a nudge is played in its own verse, and leaves the chords alone" {
  var song = two_blues()
  song.verses[0].nudges[2] = 66
  expect pitches_of(song) == [[60, 63, 66, 70, 67, 63, 60], [60, 63, 65, 70, 67, 63, 60]]
  arrangement = arrange(song)
  expect arrangement.voices == arrange(two_blues()).voices and arrangement.clashes == []
  expect arrangement.refit == arrange(two_blues()).melody
}

test "a nudge that would break a rule is left out, and its neighbor is kept" {
  (note, pitch, objection) = each(
    (7, 66, Objection.no_such_note),
    (-1, 66, :no_such_note),
    (0, 63, :home),
    (3, 82, :too_far),
    (3, Int.min_value(), Objection.too_far),
    (3, 69, :off_scale),
    (1, 65, :anchored),
    (4, 66, :anchored),
  )
  var song = two_blues()
  song.verses[0].nudges[2] = 66
  song.verses[0].nudges[note] = pitch
  expect pitches_of(song)[0] == [60, 63, 66, 70, 67, 63, 60]
  expect arrange(song).clashes == [Clash { verse: 0, note, objection }]
}

test "a verse in the original scale plays no nudge" {
  var song = song_in("C4 D F", [:major])
  song.verses[0].nudges[1] = 64
  expect pitches_of(song) == [[60, 62, 65]]
  expect arrange(song).clashes == [Clash { verse: 0, note: 1, objection: :as_written }]
}

test "repeated notes are nudged all together, or not at all" {
  var song = song_in("C4 F F F C", [:blues])
  for note in 1..=2 { song.verses[0].nudges[note] = 66 }
  expect pitches_of(song) == [[60, 65, 65, 65, 60]]
  expect arrange(song).clashes.map(clash => clash.objection) == [:turns_step, :turns_step]
  song.verses[0].nudges[3] = 66
  expect pitches_of(song) == [[60, 66, 66, 66, 60]]
}

// The tune falls from F to D as it comes round, so no verse may start above where any ends.
test "a nudge that relies on another verse's goes when that one does" {
  var song = song_in("D4 A4 F F", [:blues, :blues])
  song.verses[0].nudges = Map.of([0, 2, 3], note => (note, 66))
  song.verses[1].nudges = Map.of([2, 3], note => (note, 66))
  expect pitches_of(song) == [[66, 70, 66, 66], [63, 70, 66, 66]]
  _ = song.verses[1].nudges.swap_remove(2)
  expect pitches_of(song) == [[63, 70, 66, 66], [63, 70, 65, 65]]
  expect arrange(song).clashes.last() == Clash { verse: 0, note: 0, objection: :turns_join }
}
