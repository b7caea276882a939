// Songs for the tests to start from, and ways to nudge them.
import random
import ./arrangement { arrange }
import ./notation { read_harmony, read_melody }
import ./nudges { nudge }
import ./ring { Direction }
import ./scales { Scale }
import ./song { Song, Tune, Verse }
import ./songbook { blank }

// A tune in C major, with a verse in each of some scales.
pub fn song_in(melody: Str, scales: [Scale], chords: Str = "") -> Song {
  Song {
    tune: Tune { ..blank, melody: read_melody(melody), harmony: read_harmony(chords, 4) },
    verses: List.filled_by(scales.size, i => Verse { id: u8(i), ring: scales[i].ring }),
  }
}

// Both verses play C E♭ F B♭ G E♭ C.
pub fn two_blues() -> Song {
  song_in("C4 E F A | G E C:2", [:blues, :blues], chords: "C | G7:2 C:2")
}

// What those verses' rolls show, before and after the F is nudged up.
pub const as_refitted = "C E♭ F B♭ G E♭ C"
pub const as_nudged = "C E♭ G♭ B♭ G E♭ C"

pub fn nudged(take song: Song, note: Int, direction: Direction, verse: Int = 0) -> Song {
  arrangement = arrange(song)
  _ = nudge(edit song, arrangement.refit, arrangement.melody.verses, verse, note, direction)
  song
}

// The tune of `two_blues` at tempo 120, with its F nudged up to G♭ in each of some Blues verses.
pub fn nudged_blues(verses: Size = 1) -> Song {
  var song = song_in("C4 E F A | G E C:2", List.filled(verses, Scale.blues), chords: "C | G7:2 C:2")
  song.tune.tempo = 120
  for verse in 0..verses { song = nudged(song, 2, :up, verse: verse) }

  song
}

// Tries some nudges at random, and keeps those that can be made.
pub fn nudged_at_random(take song: Song, seed: Int) -> Song {
  var rng = random.new(seed)
  for _ in 0..min(song.tune.melody.notes.size, 8) {
    (verse, note) = (rng.below(song.verses.size), rng.below(song.tune.melody.notes.size))
    song = nudged(song, note, Direction.all[rng.below(2)], verse: verse) catch _ { continue }
  }

  song
}
