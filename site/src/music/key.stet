// A ring that has been given a home note, and the names that notes and chords have in it.
import json { Json }
import ./harmony { Chord, Quality, tones_of }
import ./ring { Place, Ring, octave, place_of }

// `home` counts semitones from C. Pitches here are MIDI's.
pub data Key { home: Place, ring: Ring }
pub Key is Json

pub fn Key.place(self, pitch: Int) -> Place { place_of(place_of(pitch) - @home) }

pub fn Key.has(self, pitch: Int) -> Bool { @ring.pegs[@place(pitch)] }

pub const letters = "CDEFGAB"
pub const letter_pitches = [0, 2, 4, 5, 7, 9, 11]
const plain_names: List<Text> = ["C", "D♭", "D", "E♭", "E", "F", "F♯", "G", "A♭", "A", "B♭", "B"]

pub fn plain_name(pitch: Int) -> Text { plain_names[place_of(pitch)] }

// The role of a place, where 1 is home and 5 the fifth. The tritone is a lowered fifth in a minor
// scale that has its fourth, as in the blues, and otherwise a raised fourth.
fn Key.degree(self, place: Place) -> Int {
  if place == 6 and @ring.has(3) and @ring.has(5) { return 5 }
  [1, 2, 2, 3, 3, 4, 4, 5, 6, 6, 7, 7][place]
}

// Such as "♭3", which compares the place with the major scale.
pub fn Key.role_name(self, place: Place) -> Text {
  degree = @degree(place)
  "{accidental(place - letter_pitches[degree - 1]) else ""}{degree}"
}

// A note's letter goes by its role, so the third of D is F♯ and not G♭. Where that would need a
// name such as C♭ or B𝄫, the plain one is easier to read.
pub fn Key.name(self, pitch: Int) -> Text {
  if letter_pitches.has(place_of(pitch)) { return plain_name(pitch) }
  home_letter = letters.bytes.find(plain_name(@home)[0]) else panic("a name starts with a letter")
  letter = (home_letter + @degree(@place(pitch)) - 1) % letters.size
  sign = accidental(place_of(pitch) - letter_pitches[letter]) else return plain_name(pitch)
  "{Char(letters[letter])}{sign}"
}

pub fn Key.name_with_octave(self, pitch: Int) -> Text { "{@name(pitch)}{pitch / octave - 1}" }

table accidental(semitones: Int) -> Str? {
  -1   => "♭"
  1    => "♯"
  else => none
}

pub fn Key.chord_name(self, chord: Chord) -> Text { "{@name(chord.root)}{chord.quality.suffix}" }

// Names the chord that some pitches make, given from the bass up. If it has no name, this lists
// them.
pub fn Key.name_of_sound(self, pitches: [Int]) -> Text {
  tones = tones_of(pitches)
  for root in tones {
    chord = chord_on(root, tones) else continue
    bass = if root == tones[0] { "" } else { "/{@name(tones[0])}" }
    return @chord_name(chord) + bass
  }

  tones.map(tone => @name(tone)).join("·")
}

fn chord_on(root: Place, tones: [Place]) -> Chord? {
  Quality.all.map(quality => Chord { root, quality }).first_where(chord => {
    wanted = chord.pitches().map(place_of)
    wanted.all(tone => tones.has(tone)) and tones.all(tone => wanted.has(tone))
  })
}

// The plain chords that lie within the key, going up from home.
pub fn Key.triads(self) -> List<Chord> {
  qualities = [Quality.major, :minor, :diminished]
  @ring.places().filter_map(place => {
    chords = qualities.map(quality => Chord { root: place_of(@home + place), quality })
    chords.first_where(chord => chord.pitches().all(pitch => @has(pitch)))
  })
}
