// Tunes that everyone knows and nobody owns, to start from.
import ./key { Key }
import ./notation { read_harmony, read_melody }
import ./ring { Place }
import ./scales { Scale }
import ./song { Meter, Song, Tempo, Tune, Verse }

pub const tunes: List<Tune> = [
  tune(
    "Happy Birthday",
    home: 5,
    beats_per_bar: 3,
    tempo: 120,
    melody: """
      -:2 C4:3/4 C:1/4 | D C F | E:2 C:3/4 C:1/4 | D C G4 | F:2 C:3/4 C:1/4 |
      C5 A F | E D Bb4:3/4 Bb:1/4 | A F G | F:3
      """,
    chords: "C | F | C | C7 | F | F | Bb | F:2 C7:1 | F",
  ),
  tune(
    "Twinkle, Twinkle, Little Star",
    home: 0,
    melody: """
      C4 C G4 G | A A G:2 | F F E E | D D C:2 | G4 G F F | E E D:2 |
      G G F F | E E D:2 | C C G4 G | A A G:2 | F F E E | D D C:2
      """,
    chords: """
      C | F:2 C:2 | F:2 C:2 | G:2 C:2 | C:2 F:2 | C:2 G:2 |
      C:2 F:2 | C:2 G:2 | C | F:2 C:2 | F:2 C:2 | G:2 C:2
      """,
  ),
  tune(
    "Frère Jacques",
    home: 7,
    melody: """
      G4 A B G | G A B G | B C D:2 | B C D:2 |
      D:.5 E:.5 D:.5 C:.5 B G | D5:.5 E:.5 D:.5 C:.5 B G | G D G:2 | G D G:2
      """,
    chords: "G | G | G:1 C:1 G:2 | G:1 C:1 G:2 | D7:2 G:2 | D7:2 G:2 | G:1 D:1 G:2 | G:1 D:1 G:2",
  ),
  tune(
    "Ode to Joy",
    home: 2,
    tempo: 126,
    melody: """
      F#4 F# G A | A G F# E | D D E F# | F#:1.5 E:.5 E:2 |
      F# F# G A | A G F# E | D D E F# | E:1.5 D:.5 D:2
      """,
    chords: "D | A | D | D:2 A:2 | D | A7 | D | A:2 D:2",
  ),
  tune(
    "Jingle Bells",
    home: 7,
    beats_per_bar: 2,
    tempo: 104,
    melody: """
      B4:.5 B:.5 B | B:.5 B:.5 B | B:.5 D:.5 G4:3/4 A:1/4 | B:2 |
      C:.5 C:.5 C:3/4 C:1/4 | C:.5 B:.5 B:.5 B:1/4 B:1/4 | B:.5 A:.5 A:.5 B:.5 | A D |
      B:.5 B:.5 B | B:.5 B:.5 B | B:.5 D:.5 G4:3/4 A:1/4 | B:2 |
      C:.5 C:.5 C:3/4 C:1/4 | C:.5 B:.5 B:.5 B:1/4 B:1/4 | D:.5 D:.5 C:.5 A:.5 | G:2
      """,
    chords: "G G G G | C G Am D7 | G G G G | C G D7 G",
  ),
  tune(
    "Amazing Grace",
    home: 7,
    beats_per_bar: 3,
    tempo: 100,
    melody: """
      -:2 D4 | G:2 B:.5 G:.5 | B:2 A | G:2 E | D:2 D | G:2 B:.5 G:.5 | B:2 A | D:5 B |
      D:1.5 B:.5 D:.5 B:.5 | G:2 D | E:1.5 G:.5 G:.5 E:.5 | D:2 D | G:2 B:.5 G:.5 | B:2 A | G:3
      """,
    chords: "G | G G C G | G Em D D | G G C G | Em G:2 D:1 G",
  ),
  tune(
    "Greensleeves",
    home: 9,
    scale: :minor,
    beats_per_bar: 3,
    tempo: 150,
    melody: """
      -:2 A4 | C:2 D | E:1.5 F:.5 E | D:2 B | G:1.5 A:.5 B | C:2 A | A:1.5 G#:.5 A | B:2 G# | E:2 A |
      C:2 D | E:1.5 F:.5 E | D:2 B | G:1.5 A:.5 B | C:1.5 B:.5 A | G#:1.5 F#:.5 G# | A:3
      """,
    chords: "Am | Am C G Em | Am F E E | Am C G Em | Am E Am",
  ),
]

pub const blank = Tune { title: "My tune", key: Key { home: 0, ring: Scale.major.ring } }

// What the page opens with. Its first verse has fewer pegs than the tune, to show what that does.
pub const first_song = Song {
  tune: tunes[0],
  verses: [
    Verse { id: 0, ring: Scale.hirajoshi.ring },
    Verse { id: 1 },
    Verse { id: 2, ring: Scale.harmonic_minor.ring },
    Verse { id: 3, ring: Scale.hijaz.ring },
  ],
}

fn tune(
  title: Str,
  home: Place = 0,
  scale: Scale = :major,
  beats_per_bar: Meter = 4,
  tempo: Tempo = 112,
  melody: Str = "",
  chords: Str = "",
) -> Tune {
  Tune {
    title,
    key: Key { home, ring: scale.ring },
    beats_per_bar,
    tempo,
    melody: read_melody(melody) catch mistake { panic("{mistake.message()}") },
    harmony: read_harmony(chords, beats_per_bar) catch mistake { panic("{mistake.message()}") },
  }
}
