// All that the page saves: the song that's open, a shelf for the other tunes that someone wrote,
// and the verses that have made way for a link's.
import json { Json }
import ./song { Song, Tune, Verse, Verses, without_nudges }
import ./songbook { blank, first_song, tunes }
import ./typed

pub data Library { song: Song, shelf: List<Tune> = [], earlier_verses: List<Verses> = [] }
pub Library is Json { is_saved = true }

pub const first_library = Library { song: first_song }

// Whether a tune is someone's work, and not just one from the songbook at another speed.
pub fn is_own(tune: Tune) -> Bool {
  not tune.is_empty() and not tunes.any(known => Tune { ..known, tempo: tune.tempo } == tune)
}

// The changes that clear every nudge.
pub table Upheaval | news: Str {
  tune             | "Another tune was opened"
  melody           | "The melody changed"
  key              | "The key changed"
  method           | "The way of fitting changed"
}

pub fn Upheaval.of_editing(before: Song, after: Song) -> Upheaval? {
  if after.tune.melody != before.tune.melody { return :melody }
  if after.tune.key != before.tune.key { return :key }
  if after.method != before.method { :method } else { none }
}

pub fn Upheaval.of_opening(before: Song, after: Song) -> Upheaval? {
  if is_another_tune(before.tune, after.tune) { return :tune }
  if after.method != before.method { :method } else { none }
}

fn is_another_tune(before: Tune, after: Tune) -> Bool {
  Tune { ..before, tempo: after.tempo } != after
}

// For a change that's known only by its result, as another tab's is. One's own tune can only make
// way by going on the shelf, or by being deleted, which leaves a blank.
pub fn Library.may_have_switched_tune(self, before: Library) -> Bool {
  (was, now) = (before.song.tune, @song.tune)
  @shelf != before.shelf or (is_another_tune(was, now) and not (is_own(was) and is_own(now)))
}

// The library after an edit to its song, with waiting text and nudges brought up to date.
pub fn Library.edited(self, make_change: fn(edit Song)) -> Library {
  var library = self
  make_change(edit library.song)
  typed.follow_change(@song.tune, edit library.song.tune)
  library.follow_edit(@song)
  library
}

// Brings the nudges up to date with an edit to the song.
pub fn Library.follow_edit(edit self, before: Song) {
  spec tune = old @song.tune
  claim if tune.melody == before.tune.melody
      and tune.key == before.tune.key
      and old @song.method == before.method {
    self == old self
  } else {
    @has_no_nudges()
  }

  if Upheaval.of_editing(before, @song) is not none { @clear_nudges() }
}

// Gives back the nudges that there were before some typing, if it has come back to their melody.
pub fn Library.take_back_nudges(edit self, before: Library) {
  spec was = before.song
  spec now = old @song
  claim @song.tune.melody.notes == now.tune.melody.notes and @shelf == old @shelf
  claim if now.tune.melody.notes != was.tune.melody.notes { self == old self }
  claim if now.tune.melody == was.tune.melody
      and now.tune.key == was.tune.key
      and now.method == was.method {
    @song == Song { ..now, verses: was.verses } and @earlier_verses == before.earlier_verses
  }

  if not @song.tune.melody.looks_like(before.song.tune.melody) { return }

  // The text couldn't bring back a closing rest that's covered.
  @song.tune.melody = before.song.tune.melody
  if Upheaval.of_editing(before.song, @song) is not none { return }
  @song.verses = before.song.verses
  @earlier_verses = before.earlier_verses
}

// The earlier verses' nudges are for the open tune too, so they count, and are cleared with its
// own.
pub fn Library.nudge_count(self) -> Int {
  ([@song.verses] + @earlier_verses).sum(verses => verses.sum(verse => verse.nudges.size))
}

fn Library.clear_nudges(edit self) {
  claim @has_no_nudges() and @has_rings_of(old self)
  claim @song == Song { ..old @song, verses: without_nudges(old @song.verses) }
    and @shelf == old @shelf

  @song.verses = without_nudges(@song.verses)
  var distinct = List<Verses>()
  for earlier in @earlier_verses {
    if not distinct.any(kept => are_alike(kept, earlier)) { distinct.push(without_nudges(earlier)) }
  }

  @earlier_verses = distinct
}

spec fn Library.has_rings_of(self, before: Library) -> Bool {
  are_alike(@song.verses, before.song.verses)
    and (every earlier in before.earlier_verses {
      any kept in @earlier_verses { are_alike(kept, earlier) }
    })
}

spec fn Library.has_no_nudges(self) -> Bool {
  (every verse in @song.verses { verse.nudges.is_empty() })
    and (every earlier in @earlier_verses {
      every verse in earlier { verse.nudges.is_empty() }
    })
}

// Opens a tune with the same rings. One's own tune goes on the shelf to make way for it.
pub fn Library.open(edit self, tune: Tune) {
  spec before = old @song.tune
  claim @song.tune == tune
  claim if is_own(before) and before != tune { @shelf.has(before) }
  claim every shelved in old @shelf { shelved == tune or @shelf.has(shelved) }
  claim @has_rings_of(old self)
  claim if is_another_tune(before, tune) {
    @has_no_nudges()
  } else {
    identical(@song.verses, old @song.verses) and identical(@earlier_verses, old @earlier_verses)
  }

  if is_another_tune(@song.tune, tune) { @clear_nudges() }
  if is_own(@song.tune) { @shelf.insert(0, @song.tune) }
  @shelf.retain(shelved => shelved != tune)
  @song.tune = tune
}

// Opens a song that a link has brought. No tune or verses of one's own are lost by it.
pub fn Library.open_song(edit self, song: Song) {
  claim @song == song
  claim if is_own(old @song.tune) { @has_tune(old @song.tune) }
  claim every shelved in old @shelf { @has_tune(shelved) }
  claim @has_verses_of(old self)

  if song.method != @song.method { @clear_nudges() }
  @open(song.tune)
  @open_verses(song.verses)
  @song.method = song.method
}

// Gives the tune other verses, and keeps those that it had, unless they're the page's first ones.
pub fn Library.open_verses(edit self, verses: Verses) {
  claim @song == Song { ..old @song, verses } and @shelf == old @shelf
  claim @has_verses_of(old self)

  if not are_same(@song.verses, first_song.verses) {
    @earlier_verses.retain(earlier => not are_same(earlier, @song.verses))
    @earlier_verses.insert(0, @song.verses)
  }

  @earlier_verses.retain(earlier => not are_same(earlier, verses))
  @song.verses = verses
}

spec fn Library.has_tune(self, tune: Tune) -> Bool { @song.tune == tune or @shelf.has(tune) }

spec fn Library.has_verses_of(self, before: Library) -> Bool {
  (are_alike(before.song.verses, first_song.verses) or @has_verses(before.song.verses))
    and (every earlier in before.earlier_verses { @has_verses(earlier) })
}

spec fn Library.has_verses(self, verses: [Verse]) -> Bool {
  are_alike(@song.verses, verses) or (any earlier in @earlier_verses { are_alike(earlier, verses) })
}

// A link numbers its verses afresh, so only their rings count.
fn are_alike(a: [Verse], b: [Verse]) -> Bool {
  claim result == (a.size == b.size and (every v in 0..a.size { a[v].ring == b[v].ring }))

  a.map(verse => verse.ring) == b.map(verse => verse.ring)
}

fn are_same(a: [Verse], b: [Verse]) -> Bool {
  are_alike(a, b) and a.map(verse => verse.nudges) == b.map(verse => verse.nudges)
}

pub fn Library.discard_tune(edit self) {
  @clear_nudges()
  @song.tune = blank
}
