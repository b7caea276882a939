import codec
import ./examples { nudged, nudged_at_random, two_blues }
import ./notation { read_harmony, read_melody }
import ./ring { Ring }
import ./scales { Scale }
import ./sketch { Sketch, fullest_song, tuneful_sketch }
import ./song { Verse }
import ./songbook { blank }

// These are examples from MIDI's specification.
expect [0, 0x7F, 0x80, 0x2000, 0x4000].map(n => codec.hex(variable_length(n)))
  == ["00", "7f", "8100", "c000", "818000"]

test "a small song's file, byte for byte" {
  tune = Tune {
    ..blank,
    beats_per_bar: 2,
    tempo: 120,
    melody: read_melody("E4"),
    harmony: read_harmony("C", 2),
  }

  song = Song {
    tune,
    verses: [Verse { id: 0, ring: Scale.minor.ring }, Verse { id: 1, ring: Ring([7]) }],
  }

  expected = """
    4d546864 00000006 0001 0003 0060
    4d54726b 00000014 00ff5103 07a120 00ff5804 02021808 8300ff2f00
    4d54726b 00000014 00903f64 60803f64 60904364 60804364 60ff2f00
    4d54726b 00000046 00913040 00913740 00913c40 00913f40 8140813040 00813740 00813c40 00813f40
    00913040 00913740 00913c40 00914340 8140813040 00813740 00813c40 00814340 00ff2f00
    """
  expect codec.hex(midi_file(song)) == expected.replace(" ", "").replace("\n", "")
}

test "voices that meet on one pitch play it once" {
  tune = Tune { ..blank, harmony: read_harmony("C", 4) }
  voices = arrange(Song { tune, verses: [Verse { id: 0, ring: Ring([]) }] }).voices
  expect in_sequence(voices, 48).size == 2
}

// What a player makes of a file, going by MIDI's specification. A note is its channel, its start
// and its length in pulses, and its pitch. Each track's end is in pulses too.
data Performance {
  pulses_per_beat: Int,
  micros_per_beat: Int = 0,
  beats_per_bar: Int = 0,
  notes: List<(Int, Int, Int, Int)> = [],
  track_ends: List<Int> = [],
}

fn performance_of(file: [u8]) -> Performance {
  expect file.starts_with("MThd") and file.be32(4) == 6 and file.be16(8) == 1
  var performance = Performance { pulses_per_beat: file.be16(12) else 0 }, at = 14
  for _ in 0..Int(file.be16(10) else 0) {
    expect file[at..].starts_with("MTrk")
    end = at + 8 + Int(file.be32(at + 4) else 0)
    performance.play(file[at + 8..end])
    at = end
  }

  expect at == file.size
  performance
}

fn Performance.play(edit self, track: [u8]) {
  var at = 0, now = 0, held_since = Map<(Int, Int), Int>()
  loop {
    var delay = Int(track[at]) % 128
    while track[at] >= 128 {
      at += 1
      delay = delay * 128 + Int(track[at]) % 128
    }

    now += delay
    (status, first, second) = (Int(track[at + 1]), Int(track[at + 2]), Int(track[at + 3]))
    at += 4
    expect first < 128 and second < 128
    key = (status % 16, first)
    match (status, first) {
      (0xFF, 0x2F) => break
      (0xFF, 0x51) => @micros_per_beat = Int(track.be32(at - 1) else 0) % (1 << 24)
      (0xFF, 0x58) => @beats_per_bar = if track[at + 1] == 2 { Int(track[at]) } else { 0 }
      (0x90..=0x9F, _) => {
        expect second > 0 and not held_since.has(key)
        held_since[key] = now
      }
      (0x80..=0x8F, _) => {
        start = held_since.swap_remove(key) else panic("a note ended that hadn't begun")
        @notes.push((key.0, start, now - start, first))
      }
      else => panic("the page writes no other events")
    }

    if status == 0xFF { at += second }
  }

  expect at == track.size and held_since.is_empty()
  @track_ends.push(now)
}

fn expect_performance_of(song: Song) {
  performance = performance_of(midi_file(song))
  expect performance.micros_per_beat == 60_000_000 / song.tune.tempo
  expect performance.beats_per_bar == song.tune.beats_per_bar

  arrangement = arrange(song)
  pulses = performance.pulses_per_beat / 12
  var expected = Set<(Int, Int, Int, Int)>()
  for i, part in [arrangement.melody] + arrangement.voices {
    for position, verse in part.verses {
      for note in verse {
        start = position * song.tune.ticks() + note.start
        expected.add((min(i, 1), start * pulses, note.length * pulses, note.pitch))
      }
    }
  }

  expect performance.notes.size == expected.size and Set.of(performance.notes) == expected
  expect performance.track_ends == List.filled(3, song.verses.size * song.tune.ticks() * pulses)
}

test "the next verse and the file's end wait for a closing rest, and for the end of its bar" {
  (beats_per_bar, second) = each((4, 8), (3, 9))
  song = Song {
    tune: Tune { ..blank, beats_per_bar, melody: read_melody("C4 D E F | -:4") },
    verses: [Verse { id: 0 }, Verse { id: 1, ring: Scale.minor.ring }],
  }

  heard = performance_of(midi_file(song))
  beats = [0, 1, 2, 3, second, second + 1, second + 2, second + 3]
  expect heard.notes.map(note => note.1) == beats.map(beat => beat * heard.pulses_per_beat)
  expect heard.notes.map(note => note.3) == [60, 62, 64, 65, 60, 62, 63, 65]
  expect heard.track_ends == List.filled(3, 2 * second * heard.pulses_per_beat)
}

test "a player finds every verse's notes in the file, in turn, and no others" (sketch: Sketch) {
  expect_performance_of(sketch.song())
}

test "it does in a long song" (seed: u16) { expect_performance_of(tuneful_sketch(seed).song()) }

test "it does in a song with nudges" (seed: u16) {
  expect_performance_of(nudged_at_random(tuneful_sketch(seed).song(most_beats: 8), seed))
}

test "a nudged note is in the file, in its own verse alone" {
  heard = performance_of(midi_file(nudged(two_blues(), 2, :up)))
  expect heard.notes.filter(note => note.0 == 0).map(note => note.3)
    == [60, 63, 66, 70, 67, 63, 60, 60, 63, 65, 70, 67, 63, 60]
}

test "it does in the fullest song, and after the longest silences" {
  expect_performance_of(fullest_song())
  tune = Tune { ..blank, melody: read_melody("-:239 C7"), harmony: read_harmony("E:1", 4) }
  expect_performance_of(Song { ..fullest_song(), tune })
}

test "triplets keep their times in the file" {
  tune = Tune { ..blank, tempo: 120, melody: read_melody("C4:1/3 D:1/3 E:1/3 G:2/3 E:1/3 C:2") }
  heard =
    performance_of(midi_file(Song { tune, verses: [Verse { id: 0, ring: Scale.minor.ring }] }))
  ms = heard.notes.map(
    note => (note.1 * heard.micros_per_beat / heard.pulses_per_beat + 500) / 1000
  )
  expect ms == [0, 167, 333, 500, 833, 1000]
  expect heard.notes.map(note => note.3) == [60, 62, 63, 67, 63, 60]
}
