import ../music/key { Key }
import ../music/library { is_own }
import ../music/midi { midi_file }
import ../music/notation { read_harmony, read_melody, write_harmony, write_melody }
import ../music/scales { Scale }
import ../music/sketch { Sketch, fullest_song, tuneful_sketch }
import ../music/song { Song }
import ../music/songbook { tunes }
import ./files { Event, by_hand, file_of, held, long_bass, meter, named, tempo, typed, waltz }
import ./suggestions { first_choices }

fn suggested(file: [u8]) -> Tune {
  sheet = read_sheet("waltz.mid", file)
  sheet.tune(first_choices(sheet))
}

fn lines_of(tune: Tune) -> (Text, Text) { (write_melody(tune), write_harmony(tune)) }

test "the waltz gives its flute's bars over its piano's chords, in either format" {
  file = waltz(format: u16(each(0, 1)))
  expect first_choices(read_sheet("waltz.mid", file))
    == Choices { melody: 0, gives_chords: [true, true], first_bar: 2, last_bar: 4 }
  tune = suggested(file)
  expect (tune.title, tune.beats_per_bar, tune.tempo, tune.key)
    == ("waltz", 3, 90, Key { home: 7, ring: Scale.major.ring })
  expect lines_of(tune) == ("G4 B4 D5 | C5:3 | B4:3", "G | D7 | G")
}

test title_for {
  "Op. 9.MIDI" => "Op. 9"
  "Op. 9"      => "Op. 9"
  "song"       => "song"
}

test "a part that was played by hand is tidied" {
  expect write_melody(suggested(by_hand())) == "C5 B4 D5:1/3 C5:1/3 B4:1/3"
}

test "a pickup in 6/8 is filled out, and a part that's all melody gives no chords" {
  timing = tempo(150) + meter(1, 3) + meter(6, 3, at: 240)
  tune = suggested(file_of([timing + typed("D4:.5 G4:.5 A4:.5 B4:.5 D5:1.5")]))
  expect (tune.beats_per_bar, tune.tempo) == (2, 100)
  expect lines_of(tune) == ("-:5/3 D4:1/3 | G4:1/3 A4:1/3 B4:1/3 D5", "")
}

test "a long file is suggested as far as fits, and any bars that fit can be taken" {
  sheet = read_sheet("", long_bass())
  choices = first_choices(sheet)
  expect (choices.first_bar, choices.last_bar, sheet.bars) == (1, 60, 100)
  expect sheet.tune(Choices { ..choices, last_bar: 61 }) fails Misfit.too_many_beats
  expect lines_of(sheet.tune(Choices { ..choices, first_bar: 99, last_bar: 100 }))
    == ("E3 G3 C4 G3 | E3 G3 C4 G3", "")
  for (first_bar, last_bar) in [(0, 1), (3, 2), (99, 101), (Int.min_value(), Int.max_value())] {
    expect sheet.tune(Choices { ..choices, first_bar, last_bar }) fails Misfit.no_such_bars
  }
}

test "a busy file is suggested as far as its 960th note" {
  notes = List.filled_by(2000, i => held([60 + i % 2], i * 40, i * 40 + 40)).flat_map(it => it)
  sheet = read_sheet("", file_of([notes]))
  choices = first_choices(sheet)
  expect choices.last_bar == 20 and sheet.tune(choices).melody.notes.size == 960
  expect sheet.tune(Choices { ..choices, last_bar: 21 }) fails Misfit.too_many_notes
}

test "broken chords are found in a part of their own, or under the melody" {
  high = typed("E5:4 | C5:4")
  low = typed(
    "C4:.5 G4:.5 E4:.5 G4:.5 ".repeat(2) + "A3:.5 E4:.5 C4:.5 E4:.5 ".repeat(2),
    octaves: -1,
  )
  for tracks in [[high, low][..], [low, high][..], [high + low][..]] {
    expect lines_of(suggested(file_of(tracks))) == ("E5:4 | C5:4", "C | Am")
  }
}

test "only the chosen parts give chords, and a melody that's held over gives none" {
  sheet = read_sheet("", file_of([typed("E5:6 C5:2"), held([48, 52, 55], 0, 3840)]))
  choices = Choices { melody: 0, gives_chords: [true, false], first_bar: 2, last_bar: 2 }
  expect lines_of(sheet.tune(choices)) == ("-:2 C5:2", "")
  expect lines_of(sheet.tune(Choices { ..choices, gives_chords: [false, true] })).1 == "C"
}

test "the likely melody isn't the bass, the chords or a rare tinkle, and a name can decide it" {
  (bass, tune) = (typed("C3:4 ".repeat(8), octaves: -1), typed("-:8 " + "E4 G A - ".repeat(6)))
  others = [bass, held([72, 76, 79], 0, 15_360), typed("C7")]
  expect first_choices(read_sheet("", file_of(others[..] + [tune]))).melody == 3
  expect first_choices(read_sheet("", file_of([tune, named("Lead Vocal") + typed("C4:8")]))).melody
    == 1
}

// Downloads a tune as one verse, and opens all of that file's bars.
fn expect_round_trip(tune: Tune) {
  sheet = read_sheet("{tune.title}.mid", midi_file(Song { tune }))
  gives_chords = sheet.parts.map(_ => true)
  opened = sheet.tune(Choices { melody: 0, gives_chords, first_bar: 1, last_bar: sheet.bars })
  expect opened.melody.notes == tune.melody.notes and opened.harmony.beats == tune.harmony.beats
  expect (opened.bars(), opened.beats_per_bar, opened.tempo)
    == (tune.bars(), tune.beats_per_bar, tune.tempo)
  expect is_own(opened)
}

test "the page's own files come back as they were, and their melodies are the likely ones" {
  rests = Tune {
    ..blank,
    melody: read_melody("C4 D E F | -:8"),
    harmony: read_harmony("Csus4:2 Fsus2:2 | Eaug", 4),
  }

  triplets = Tune { ..blank, tempo: 120, melody: read_melody("C4:1/3 D:1/3 E:1/3 G:2/3 E:1/3 C:2") }
  for tune in [rests, triplets] + tunes {
    expect_round_trip(tune)
    expect first_choices(read_sheet("", midi_file(Song { tune }))).melody == 0
  }
}

test "so does any tune with a melody" (sketch: Sketch) {
  tune = sketch.song().tune
  if not tune.melody.notes.is_empty() { expect_round_trip(tune) }
}

test "so does a long one" (seed: u16) {
  tune = tuneful_sketch(seed).song().tune
  if not tune.melody.notes.is_empty() { expect_round_trip(tune) }
}

test "so does the fullest" { expect_round_trip(fullest_song().tune) }

test "a file with any bytes changed is opened or refused, with no panic" (
  changes: List<(u16, u8)>,
  format: Bool,
) {
  var file = waltz(format: if format { 1 } else { 0 })
  for (at, byte) in changes[..min(changes.size, 3)] { file[Int(at) % file.size] = byte }

  sheet = read_sheet("", file) catch _ { return }
  expect is_own(sheet.tune(first_choices(sheet)))
}

test "the longest waits and the coarsest clocks don't overflow" {
  waits =
    List.filled_by(2000, i => held([60], i * 0xFFF_FFFF, (i + 1) * 0xFFF_FFFF)).flat_map(it => it)
  quickest: List<Event> = [(0, [0xFF, 0x51, 3, 0, 0, 1])]
  sheet = read_sheet("", file_of([quickest + waits], division: u16(each(1, 0x7FFF, 0xE801))))
  expect sheet.tune(first_choices(sheet)).bars() == 60
}
