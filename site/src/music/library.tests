import ./examples { nudged, two_blues }
import ./notation { read_harmony, read_melody }
import ./scales { Scale }

test "one's own tune is shelved once, and taken down when it's opened" {
  mine = Tune { ..blank, melody: read_melody("C D E") }
  var library = first_library
  library.open(mine)
  library.open(mine)
  expect library.shelf == []
  library.open(Tune { ..tunes[1], tempo: 60 })
  library.open(blank)
  library.open(tunes[2])
  expect library.shelf == [mine]
  library.open(mine)
  expect library.shelf == [] and library.song.verses == first_song.verses
}

fn with_a_nudge() -> Library { Library { song: nudged(two_blues(), 2, :up) } }

fn nudges_after(make_change: fn(edit Song)) -> Int {
  var library = with_a_nudge()
  make_change(edit library.song)
  library.follow_edit(with_a_nudge().song)
  library.nudge_count()
}

test "the melody, the key, the way of fitting and a verse's own ring clear its nudge" {
  melody = read_melody("C4 E F A | G D C:2")
  expect nudges_after(song => song.tune.melody = melody) == 0
  expect nudges_after(song => song.tune.melody.rest_end = 144) == 0
  expect nudges_after(song => song.tune.key.home = 5) == 0
  expect nudges_after(song => song.tune.key.ring = Scale.mixolydian.ring) == 0
  expect nudges_after(song => song.method = :nearest) == 0
  expect nudges_after(song => song.set_ring(0, Scale.locrian.ring)) == 0
}

test "other edits keep it" {
  harmony = read_harmony("F C", 4)
  expect nudges_after(song => song.tune.harmony = harmony) == 1
  expect nudges_after(song => song.tune.beats_per_bar = 3) == 1
  expect nudges_after(song => song.tune.title = "Blue") == 1
  expect nudges_after(song => song.tune.unread_melody = "H") == 1
  expect nudges_after(song => song.set_ring(0, Scale.blues.ring)) == 1
  expect nudges_after(song => song.set_ring(1, Scale.hijaz.ring)) == 1
  expect nudges_after(song => song.remove_verse(1)) == 1
}

test "another tune clears the nudges, but the same one at another tempo doesn't" {
  var library = with_a_nudge()
  library.open(Tune { ..two_blues().tune, tempo: 60 })
  expect library.nudge_count() == 1
  if each(true, false) {
    library.open(Tune { ..two_blues().tune, title: "Other" })
  } else {
    library.discard_tune()
  }

  expect library.song.verses == two_blues().verses
}

test "a link that differs just in its nudges sets yours aside, until they're all cleared" {
  var library = with_a_nudge()
  (mine, theirs) = (with_a_nudge().song, nudged(two_blues(), 3, :up))
  library.open_song(theirs)
  library.open_song(two_blues())
  expect library.earlier_verses == [theirs.verses, mine.verses]
  library.open(tunes[1])
  expect library.earlier_verses == [two_blues().verses]
}

test "a link that's fitted another way brings its own nudges, and clears yours" {
  var library = with_a_nudge()
  theirs = nudged(Song { ..two_blues(), method: :bend }, 3, :up)
  library.open_song(theirs)
  expect library.song == theirs and library.earlier_verses == [two_blues().verses]
}

test "opening or deleting a tune can be told from its result, either way round" {
  mine = Tune { ..blank, melody: read_melody("C D E") }
  some_tunes = [blank, Tune { ..blank, title: "Empty" }, tunes[0], mine, Tune { ..mine, tempo: 60 }]
  var before = first_library
  for _ in 0..2 { before.open(each(some_tunes)) }

  var after = copy before
  if each(true, false) { after.open(each(some_tunes)) } else { after.discard_tune() }
  expect after.may_have_switched_tune(before) == (after != before)
  expect before.may_have_switched_tune(after) == (after != before)
}

test "an edit to one's own tune, or to any tune's tempo or verses, isn't taken for another tune" {
  var before = with_a_nudge(), after = with_a_nudge()
  after.song.tune.melody = read_melody("C D E")
  expect not after.may_have_switched_tune(before)
  (before, after) = (first_library, first_library)
  after.song.tune.tempo = 60
  after.song.set_ring(0, Scale.blues.ring)
  expect not after.may_have_switched_tune(before)
}
