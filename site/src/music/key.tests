import ./scales { Scale }

fn spelled(home: Place, scale: Scale) -> Text {
  key = Key { home, ring: scale.ring }
  scale.ring.places().map(place => key.name(home + place)).join(" ")
}

expect spelled(0, :minor) == "C D E♭ F G A♭ B♭"
expect spelled(2, :major) == "D E F♯ G A B C♯"
expect spelled(0, :lydian) == "C D E F♯ G A B"
expect spelled(0, :blues) == "C E♭ F G♭ G B♭"
expect spelled(9, :harmonic_minor) == "A B C D E F G♯"
expect spelled(3, :minor) == "E♭ F G♭ A♭ B♭ B D♭"

const c_minor = Key { home: 0, ring: Scale.minor.ring }

expect [0, 3, 6, 7, 11].map(place => c_minor.role_name(place)) == ["1", "♭3", "♭5", "5", "7"]
expect [59, 60, 75].map(pitch => c_minor.name_with_octave(pitch)) == ["B3", "C4", "E♭5"]

test "a sound is named as a chord, an inversion, or else its notes" {
  expect c_minor.name_of_sound([48, 55, 60, 63]) == "Cm"
  expect c_minor.name_of_sound([43, 53, 58, 62]) == "Gm7"
  expect c_minor.name_of_sound([43, 55, 58, 63]) == "E♭/G"
  expect c_minor.name_of_sound([48, 55, 60, 60]) == "C·G"
}

test "every chord's own pitches get its own name" (key: Key, chord: Chord) {
  expect key.name_of_sound(chord.pitches()) == key.chord_name(chord)
}

test "a key's triads" {
  key = Key { home: 7, ring: Scale.major.ring }
  expect key.triads().map(chord => key.chord_name(chord)).join(" ") == "G Am Bm C D Em F♯dim"
}
