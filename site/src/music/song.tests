import ./harmony { Chord }
import ./scales { Scale }

const in_g = Tune { title: "", key: Key { home: 7, ring: Scale.major.ring } }

test "a tune lasts to the end of its last bar with a note or a chord" {
  var tune = Tune { ..in_g, beats_per_bar: 3 }
  expect tune.bars() == 1
  tune.melody.put(Note { start: 60, length: 12, pitch: 67 })
  expect tune.bars() == 2
  tune.harmony.set(6, 7, Chord { root: 7, quality: :major })
  expect tune.bars() == 3 and tune.ticks() == 108
}

test "a note or a chord from outside the key adds a peg to the original ring" {
  var tune = in_g
  expect tune.original().ring == Scale.major.ring
  tune.melody.put(Note { start: 0, length: 12, pitch: 65 })
  tune.harmony.set(0, 4, Chord { root: 9, quality: :major })
  expect tune.original().ring.places() == [0, 2, 4, 5, 6, 7, 9, 10, 11]
}

test "a verse that's set to the original ring follows the tune into another scale" {
  var song = Song { tune: in_g, verses: [Verse { id: 0 }, Verse { id: 1 }] }
  song.set_ring(0, Scale.major.ring)
  song.set_ring(1, Scale.blues.ring)
  song.tune.key.ring = Scale.dorian.ring
  expect song.rings() == [Scale.dorian.ring, Scale.blues.ring]
}

test "a song has from one to eight verses" {
  var song = Song { tune: in_g }
  song.remove_verse(0)
  for id in 1..8 { expect song.add_verse(none) == u8(id) }
  expect song.add_verse(none) is none
  song.remove_verse(3)
  expect song.add_verse(none) == 3
  expect song.verses.map(verse => verse.id) == [0, 1, 2, 4, 5, 6, 7, 3]
}
