// Changes to the song. Each is saved, makes a step of Undo, and says what it has cost in nudges.
import ../music/library { Library }
import ../music/ring { Ring }
import ../music/song { Song, Verses }
import ./notices
import ./song_history { Field, UndoOrRedo }
import ./studio

pub fn change(make_change: fn(edit Song)) {
  claim if old studio.is_trying_out { studio.save never called }

  if studio.is_trying_out { return }
  before = copy studio.saved_library
  notices.tell_dropped(studio.save(before.edited(make_change), :step))
  if song_history.record(before, studio.saved_library) {
    notices.tell_of_edit(before, studio.saved_song)
  }
}

// This is for the title and the tempo, which clear no nudges. fields.stet has the lines' changes.
pub fn change_bit_by_bit(field: Field, make_change: fn(edit Song)) {
  claim if old studio.is_trying_out { studio.save never called }

  if studio.is_trying_out { return }
  before = copy studio.saved_library
  notices.tell_dropped(studio.save(before.edited(make_change), :burst))
  song_history.record_in_burst(field, before, studio.saved_library)
}

// Changes which tune or verses are open, or kept. Returns false if that changed nothing.
pub fn change_library(make_change: fn(edit Library)) -> ignorable Bool {
  before = copy studio.saved_library
  var library = copy before
  make_change(edit library)
  notices.tell_dropped(studio.save(library, :opening))
  song_history.record(before, studio.saved_library)
}

pub fn step(way: UndoOrRedo) {
  claim if old studio.is_trying_out { studio.save never called }

  if studio.is_trying_out { return }
  notices.tell_dropped(studio.save(song_history.go(way, studio.saved_library), :step))
}

// Undoes the last step only if that brings back some nudges.
pub fn undo_for_nudges() {
  if song_history.would_undo_add_nudges(studio.saved_library) { step(:undo) }
}

pub fn set_ring(ring: Ring) {
  id = studio.verse_id
  change(song => song.set_ring(id, ring))
}

pub fn add_verse(ring: Ring?) {
  change(song => { _ = song.add_verse(ring) })
  studio.show_verse(studio.song.verses[studio.song.verses.size - 1].id)
}

pub fn remove_verse(id: u8) {
  (position, was_shown) = (studio.verse, id == studio.verse_id)
  change(song => song.remove_verse(id))
  if was_shown {
    studio.show_verse(studio.song.verses[min(position, studio.song.verses.size - 1)].id)
  }
}

pub fn open_verses(verses: Verses) {
  change_library(library => library.open_verses(verses))
  studio.show_verse(verses[0].id)
}

pub fn forget_earlier_verses() { change_library(library => library.earlier_verses.clear()) }
