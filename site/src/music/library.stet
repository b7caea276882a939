// All that the page saves: the song that's open, a shelf for the other tunes that someone wrote,
// and the verses that have made way for a link's.
import json { Json }
import ./song { Song, Tune, Verse, Verses }
import ./songbook { blank, first_song, tunes }

pub data Library { song: Song, shelf: List<Tune> = [], earlier_verses: List<Verses> = [] }
pub Library is Json { is_saved = true }

pub const first_library = Library { song: first_song }

// Whether a tune is someone's work, and not just one from the songbook at another speed.
pub fn is_own(tune: Tune) -> Bool {
  not tune.is_empty() and not tunes.any(known => Tune { ..known, tempo: tune.tempo } == tune)
}

// Opens a tune with the same verses. One's own tune goes on the shelf to make way for it.
pub fn Library.open(edit self, tune: Tune) {
  spec before = old @song.tune
  claim @song.tune == tune
  claim if is_own(before) and before != tune { @shelf.has(before) }
  claim every shelved in old @shelf { shelved == tune or @shelf.has(shelved) }

  if is_own(@song.tune) { @shelf.insert(0, @song.tune) }
  @shelf.retain(shelved => shelved != tune)
  @song.tune = tune
}

// Opens a song that a link has brought. No tune or verses of one's own are lost by it.
pub fn Library.open_song(edit self, song: Song) {
  claim @song == song
  claim if is_own(old @song.tune) { @has_tune(old @song.tune) }
  claim every shelved in old @shelf { @has_tune(shelved) }
  claim @has_verses_of(old self)

  @open(song.tune)
  @open_verses(song.verses)
  @song.method = song.method
}

// Gives the tune other verses, and keeps those that it had, unless they're the page's first ones.
pub fn Library.open_verses(edit self, verses: Verses) {
  claim @song == Song { ..old @song, verses } and @shelf == old @shelf
  claim @has_verses_of(old self)

  if not are_alike(@song.verses, first_song.verses) {
    @earlier_verses.retain(earlier => not are_alike(earlier, @song.verses))
    @earlier_verses.insert(0, @song.verses)
  }

  @earlier_verses.retain(earlier => not are_alike(earlier, verses))
  @song.verses = verses
}

spec fn Library.has_tune(self, tune: Tune) -> Bool { @song.tune == tune or @shelf.has(tune) }

spec fn Library.has_verses_of(self, before: Library) -> Bool {
  (are_alike(before.song.verses, first_song.verses) or @has_verses(before.song.verses))
    and (every earlier in before.earlier_verses { @has_verses(earlier) })
}

spec fn Library.has_verses(self, verses: [Verse]) -> Bool {
  are_alike(@song.verses, verses) or (any earlier in @earlier_verses { are_alike(earlier, verses) })
}

// A link numbers its verses afresh, so only their rings count.
fn are_alike(a: [Verse], b: [Verse]) -> Bool {
  claim result == (a.size == b.size and (every v in 0..a.size { a[v].ring == b[v].ring }))

  a.map(verse => verse.ring) == b.map(verse => verse.ring)
}

pub fn Library.discard_tune(edit self) { @song.tune = blank }
