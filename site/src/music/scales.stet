// The scales that have names, from the brightest to the darkest within each size.
import ./ring { Ring }

pub table Scale    | title: Str         | mood: Str                | ring: Ring {
  lydian           | "Lydian"           | "floating, wide-eyed"    | Ring([2, 4, 6, 7, 9, 11])
  major            | "Major"            | "bright and settled"     | Ring([2, 4, 5, 7, 9, 11])
  mixolydian       | "Mixolydian"       | "sunny, with a drawl"    | Ring([2, 4, 5, 7, 9, 10])
  dorian           | "Dorian"           | "cool and wistful"       | Ring([2, 3, 5, 7, 9, 10])
  minor            | "Minor"            | "plainly sad"            | Ring([2, 3, 5, 7, 8, 10])
  phrygian         | "Phrygian"         | "dark and smoldering"    | Ring([1, 3, 5, 7, 8, 10])
  locrian          | "Locrian"          | "no floor to stand on"   | Ring([1, 3, 5, 6, 8, 10])
  harmonic_minor   | "Harmonic minor"   | "candlelit drama"        | Ring([2, 3, 5, 7, 8, 11])
  hungarian_minor  | "Hungarian minor"  | "fiery and haunted"      | Ring([2, 3, 6, 7, 8, 11])
  hijaz            | "Hijaz"            | "proud and yearning"     | Ring([1, 4, 5, 7, 8, 10])
  whole_tone       | "Whole tone"       | "a dream sequence"       | Ring([2, 4, 6, 8, 10])
  blues            | "Blues"            | "smoky, after hours"     | Ring([3, 5, 6, 7, 10])
  major_pentatonic | "Major pentatonic" | "open and carefree"      | Ring([2, 4, 7, 9])
  minor_pentatonic | "Minor pentatonic" | "earthy and spare"       | Ring([3, 5, 7, 10])
  hirajoshi        | "Hirajoshi"        | "still and solemn"       | Ring([2, 3, 7, 8])
  bugle            | "Bugle"            | "three notes, no valves" | Ring([4, 7])
}

pub fn scale_of(ring: Ring) -> Scale? { Scale.all.first_where(scale => scale.ring == ring) }

pub fn title_of(ring: Ring) -> Str { scale_of(ring)?.title else "Your own" }

test "no two scales have the same pegs" {
  for scale in Scale.all { expect scale_of(scale.ring) == scale }
}

// A tune that's written in one of these has just one third to keep.
expect Scale.all.all(scale => scale.ring.has(3) != scale.ring.has(4))

expect title_of(Ring([1, 2])) == "Your own"
