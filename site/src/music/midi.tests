import codec
import ./notation { read_harmony, read_melody }
import ./ring { Ring }
import ./scales { Scale }
import ./song { Verse }
import ./songbook { blank }

// These are examples from MIDI's specification.
expect [0, 0x7F, 0x80, 0x2000, 0x4000].map(n => codec.hex(variable_length(n)))
  == ["00", "7f", "8100", "c000", "818000"]

test "a small song's file, byte for byte" {
  tune = Tune {
    ..blank,
    beats_per_bar: 2,
    tempo: 120,
    melody: read_melody("E4"),
    harmony: read_harmony("C", 2),
  }

  song = Song {
    tune,
    verses: [Verse { id: 0, ring: Scale.minor.ring }, Verse { id: 1, ring: Ring([7]) }],
  }

  expected = """
    4d546864 00000006 0001 0003 0060
    4d54726b 00000013 00ff5103 07a120 00ff5804 02021808 00ff2f00
    4d54726b 00000014 00903f64 60803f64 60904364 60804364 00ff2f00
    4d54726b 00000046 00913040 00913740 00913c40 00913f40 8140813040 00813740 00813c40 00813f40
    00913040 00913740 00913c40 00914340 8140813040 00813740 00813c40 00814340 00ff2f00
    """
  expect codec.hex(midi_file(song)) == expected.replace(" ", "").replace("\n", "")
}

test "voices that meet on one pitch play it once" {
  tune = Tune { ..blank, harmony: read_harmony("C", 4) }
  voices = arrange(Song { tune, verses: [Verse { id: 0, ring: Ring([]) }] }).voices
  expect in_sequence(voices, 16).size == 2
}
