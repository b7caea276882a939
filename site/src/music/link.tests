import ./examples { nudged_at_random }
import ./harmony { Chord, Quality }
import ./sketch { Sketch, SketchedChord, SketchedNote, fullest_song, tuneful_sketch }
import ./songbook { first_song, tunes }

test "every tune, with any ring, comes through a link unchanged" (
  ring: Ring,
  method: Method,
  title: Text,
) {
  for tune in tunes {
    song = Song {
      tune: Tune { ..tune, title },
      verses: [Verse { id: 0 }, Verse { id: 1, ring }],
      method,
    }

    expect unpack(pack(song)) == song
  }
}

test "any song that the page can write comes through a link unchanged" (
  sketch: Sketch,
  title: Text,
) {
  var song = sketch.song()
  song.tune.title = title
  expect unpack(pack(song)) == song
}

test "so does a long one" (seed: u16) {
  song = tuneful_sketch(seed).song()
  expect unpack(pack(song)) == song
}

test "so do its nudges" (seed: u16) {
  song = nudged_at_random(tuneful_sketch(seed).song(most_beats: 8), seed)
  expect unpack(pack(song)) == song
}

test "so does the fullest song" {
  song = fullest_song()
  expect unpack(pack(song)) == song
}

test "so does every note and every chord, in every key" {
  sketch = Sketch {
    home: each(0..12),
    scale: each(Scale.major, :minor, :blues),
    beats_per_bar: 4,
    tempo: 100,
    notes: List.filled_by(49, i => SketchedNote {
      rest: u16(i % 5),
      length: u16(i % 27),
      pitch: u8(i),
    }),
    chords: List.filled_by(120, i => SketchedChord {
      rest: none,
      length: 0,
      chord: Chord { root: i % 12, quality: Quality.all[i / 12] },
    }),
    first_ring: none,
    later_rings: [],
    method: :nearest,
  }

  expect unpack(pack(sketch.song())) == sketch.song()
}

test "so do closing rests, whether or not they've been covered" (
  sketch: Sketch,
  melody_rest: RestEnd,
  chords_rest: RestEnd,
) {
  var song = sketch.song()
  song.tune.melody.rest_end = melody_rest
  song.tune.harmony = Harmony { ..song.tune.harmony, rest_end: chords_rest / 12 * 12 }
  expect unpack(pack(song)) == song
}

// A link numbers the verses afresh.
test "verses that have been moved or removed come through in their order" (sketch: Sketch) {
  var song = sketch.song()
  song.remove_verse(0)
  song.verses = song.verses.reversed()
  opened = unpack(pack(song)) else panic("the link was refused")
  expect opened.verses.map(verse => verse.ring) == song.verses.map(verse => verse.ring)
}

// Writing and reading could change together and still agree, so this link is written out.
test "a link that has been sent goes on meaning the same song" {
  sent = "eyJ0aXRsZSI6IkhpPz4iLCJob21lIjoyLCJzY2FsZSI6ImRvcmlhbiIsImJlYXRz"
    + "IjozLCJ0ZW1wbyI6OTAsIm1lbG9keSI6Ii0gRiM0OjEuNSIsImNob3JkcyI6IkJi"
    + "NzoyIiwibWV0aG9kIjoiYmVuZCIsInZlcnNlcyI6W251bGwsWzAsM11dfQ"
  song = unpack(sent) else panic("the link was refused")
  tune = song.tune
  expect (tune.title, tune.key, tune.beats_per_bar, tune.tempo)
    == ("Hi?>", Key { home: 2, ring: Scale.dorian.ring }, 3, 90)
  expect tune.melody.notes.map(note => (note.start, note.length, note.pitch)) == [(12, 18, 66)]
  b_flat = Chord { root: 10, quality: :seventh }
  expect tune.harmony.beats == [b_flat, b_flat] and tune.bars() == 1
  expect song.method == :bend and song.verses.map(verse => verse.ring) == [none, Ring([3])]
}

test "a link's nudges are a position and a pitch, and a link with none doesn't mention them" {
  sent = `{"title":"","home":0,"scale":"major","beats":4,"tempo":90,"melody":"C4 F","chords":"",`
    + `"method":"bend","verses":[null,[5,6]],"nudges":[[],[[1,66]]],"stet_version":2}`
  song = unpack(codec.base64_url(sent)) else panic("the link was refused")
  expect song.verses.map(verse => verse.nudges.map((note, pitch) => (note, pitch)))
    == [[], [(1, 66)]]
  plain = codec.from_base64_exact(pack(first_song), codec.base64_url_safe) else panic("it's base64")
  expect plain.contains("verses") and not plain.contains("nudges")
}

test "a link is short, and one that's cut short is refused" {
  link = pack(first_song)
  expect link.size < 600
  for size in 0..link.size { expect unpack(link[..size]) is none }
}

test "a link that breaks a limit is refused" {
  good = `{"title":"","home":0,"scale":"major","beats":4,"tempo":90,"melody":"C","chords":"C","method":"bend","verses":[[3]]}`
  expect unpack(codec.base64_url(good)) is not none
  for (from, to) in [
    ("[[3]]", "[]"),
    ("[[3]]", "[[12]]"),
    ("[[3]]", `[[3]],"melody_rest":961`),
    ("[[3]]", `[[3]],"chords_rest":17`),
    ("[[3]]", `[[3]],"melody_rest":2881,"stet_version":2`),
    ("[[3]]", `[[3]],"chords_rest":16,"stet_version":2`),
    ("[[3]]", `[[3]],"nudges":[],"stet_version":2`),
    ("90", "0"),
    ("major", "x"),
    (`"C"`, `"H"`),
  ] {
    expect unpack(codec.base64_url(good.replace(from, to))) is none
  }
}
