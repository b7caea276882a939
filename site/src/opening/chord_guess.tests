import ../music/harmony { Harmony }
import ../music/notation { read_harmony, read_melody, write_harmony }
import ../music/song { Tune }
import ../music/songbook { blank }

// The chords of some lines that are typed in 4/4 and played together, with ";" between them.
fn chords_for(lines: Str) -> Text {
  notes = lines.split(';').list().flat_map(line => read_melody(line).notes)
  end = (notes.map(note => note.end()).max() else 1).ceil_div(48) * 48
  beats = guess_chords(notes, Stretch { from: 0, to: end }, 4, [])
  write_harmony(Tune { ..blank, harmony: Harmony { beats } })
}

test "a bar of one broken chord gives that chord" {
  expect chords_for("C3:.5 G3:.5 E:.5 G:.5 ".repeat(2) + "A3:.5 E4:.5 C:.5 E:.5 ".repeat(2))
    == "C | Am"
  expect chords_for("G3 B D F | C4 E G - | E3 G C G") == "G7 | C | C"
  expect chords_for("G3:1/3 B:1/3 D:1/3 B:1/3 D:1/3 F:1/3 ".repeat(2)) == "G7"
  expect chords_for("G3 B B B; - D4 D D; - F4 F F") == "G7"
  expect chords_for("C4:4; - E4:3; -:2 G4:2; -:3 B4") == "Cmaj7"
  expect chords_for("A3 C4 E G; C4; E4; G4") == "Am7"
}

test "held chords change on any beat, and stop at a silence" {
  expect chords_for("A3:2 C4 -; C4:2 E -; E4:2 G -") == "Am:2 C:1"
  expect chords_for("E3 A3 B3 G3; G3 C4 D C; C4 F G E") == "C:1 F:1 G:1 C:1"
  expect chords_for("C4:2 G3 D4; E4:2 B3:2; G4:2") == "C:2 G:2"
}

test "other notes take the nearest chord, half a bar at a time" {
  expect chords_for("C3:.5 G3:.5 E:.5 G:.5 B3:.5 G:.5 D:.5 G:.5") == "C:2 G:2"
  expect chords_for("C3:4; C4:.5 D:.25 E:.75 G:.5 F:.75 G:.25 A") == "C:2 F:2"
  expect chords_for("A3:4 | C4:4 | E4:4; -:8 G4:4") == "Am | C | Em"
  expect chords_for("") == ""
}

test "a note that laps into the next bar doesn't change its chord" {
  expect chords_for("C4 E G:2.25; -:4 D4 F A:2") == "C | Dm"
}

test "any chords that the page plays are found again" (
  beats_per_bar: Meter,
  picks: List<(Chord?, u8)>,
) {
  var beats = picks.flat_map(((chord, length)) => List.filled(Int(length) % 5 + 1, chord))
  beats.truncate(60)
  beats.grow_by(60 - beats.size, none)
  notes = Harmony { beats }.voices(beats_per_bar).flat_map(voice => voice)
  expect guess_chords(notes, Stretch { from: 0, to: 720 }, beats_per_bar, []) == beats
}

test "every chord is found when it's broken from its root, in any meter" {
  beats_per_bar: Meter = each(2..7)
  for candidate in candidates {
    (pitches, ticks) = (candidate.chord.pitches(), beats_per_bar * 12)
    notes = List.filled_by(ticks / 6, i => Note { start: i * 6, length: 6, pitch: pitches[i % 4] })
    expect guess_chords(notes, Stretch { from: 0, to: ticks }, beats_per_bar, [])
      == List.filled(beats_per_bar, some(candidate.chord))
  }
}

test "a chord that began before the stretch is heard in it" {
  notes = read_harmony("G:8", 8).voices(8).flat_map(voice => voice)
  expect guess_chords(notes, Stretch { from: 48, to: 144 }, 4, [])
    == read_harmony("G", 4).beats + List.filled(4, none)
}
