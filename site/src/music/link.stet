// A song as the last part of a link. Notes go as typed text, which keeps a link short enough to
// send.
import codec
import json { Json }
import ./harmony { Harmony }
import ./key { Key }
import ./lookahead { Method }
import ./melody { RestEnd, RestEndV1, quarter_beat, ticks_per_beat }
import ./notation { read_harmony, read_melody, write_harmony, write_melody }
import ./ring { Place, Ring }
import ./scales { Scale, scale_of }
import ./song { Meter, Nudges, Song, Tempo, Tune, Verse, max_verses }

// Each verse is the places of its pegs, or none if it's as written. Closing rests have their own
// fields, since the text can't show one that a note or a chord has covered. `nudges` has each
// verse's, and is left out if there are none.
data Packed {
  title: Text,
  home: Place,
  scale: Text,
  beats: Meter,
  tempo: Tempo,
  melody: Text,
  chords: Text,
  method: Method,
  verses: List<List<Place>?>,
  melody_rest: RestEnd = 0,
  chords_rest: RestEnd = 0,
  nudges: List<Nudges>? = none,
} where 1 <= verses.size <= max_verses and chords_rest % ticks_per_beat == 0

// Links that people have sent have to go on opening.
Packed is Json {
  is_saved = true
  version = 2

  fn upgrade(take old: PackedV1) -> Packed {
    Packed {
      title: old.title,
      home: old.home,
      scale: old.scale,
      beats: old.beats,
      tempo: old.tempo,
      melody: old.melody,
      chords: old.chords,
      method: old.method,
      verses: old.verses,
      melody_rest: old.melody_rest * quarter_beat,
      chords_rest: old.chords_rest * quarter_beat,
    }
  }
}

data PackedV1 {
  title: Text,
  home: Place,
  scale: Text,
  beats: Meter,
  tempo: Tempo,
  melody: Text,
  chords: Text,
  method: Method,
  verses: List<List<Place>?>,
  melody_rest: RestEndV1 = 0,
  chords_rest: RestEndV1 = 0,
} where 1 <= verses.size <= max_verses and chords_rest % 4 == 0

PackedV1 is Json

pub fn pack(song: Song) -> Text {
  tune = song.tune
  packed = Packed {
    title: tune.title,
    home: tune.key.home,
    scale: (scale_of(tune.key.ring) else Scale.major).name,
    beats: tune.beats_per_bar,
    tempo: tune.tempo,
    melody: write_melody(tune),
    chords: write_harmony(tune),
    method: song.method,
    verses: song.verses.map(verse => verse.ring.map(ring => ring.places().filter_map(Place.of))),
    melody_rest: tune.melody.rest_end,
    chords_rest: tune.harmony.rest_end,
    nudges: if song.has_nudges() { song.verses.map(verse => verse.nudges) } else { none },
  }

  codec.base64_url(json.encode(packed))
}

// It's none if the text has been cut short or damaged.
pub fn unpack(text: Str) -> Song? {
  bytes = try codec.from_base64_exact(text, codec.base64_url_safe)
  packed = try json.try_decode<Packed>(try bytes.utf8())
  var melody = read_melody(packed.melody) catch _ { return none }
  melody.rest_end = packed.melody_rest
  harmony = read_harmony(packed.chords, packed.beats) catch _ { return none }
  tune = Tune {
    title: packed.title,
    key: Key { home: packed.home, ring: (try Scale.from_name(packed.scale)).ring },
    beats_per_bar: packed.beats,
    tempo: packed.tempo,
    melody,
    harmony: Harmony { ..harmony, rest_end: packed.chords_rest },
  }

  nudges = packed.nudges else List.filled(packed.verses.size, Nudges())
  if nudges.size != packed.verses.size { return none }
  verses = List.filled_by(packed.verses.size, i => {
    Verse { id: u8(i), ring: packed.verses[i].map(places => Ring(places)), nudges: nudges[i] }
  })

  Song { tune, verses, method: packed.method }
}
