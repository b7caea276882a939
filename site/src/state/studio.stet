// The song that's open, and the verse of it that's shown.
import storage
import ../music/arrangement { arrange }
import ../music/key { Key }
import ../music/library { Library, Upheaval, first_library }
import ../music/ring { Ring }
import ../music/scales { title_of }
import ../music/song { Song, Tune, Verses, without_nudges }
import ../music/typed
import ./notices
import ./song_history { Field }

// Undo would erase what another tab has done, so the history ends when that tab saves.
live saved = storage.slot("library", first_library, on.outside_change: follow_other_tab())

// What this tab last saved or heard, to compare with what another tab saves.
var last_seen = @saved.value

// What was saved when typing began. In a field, Ctrl+Z is the browser's and comes as more typing,
// so the nudges have to be brought back from here. It lasts until something else changes the
// verses.
var before_typing: Library? = none

pub live shelf = @saved.value.shelf
pub live earlier_verses = @saved.value.earlier_verses
pub live nudge_count = @saved.value.nudge_count()
pub live saved_song = @saved.value.song

// What the song would be if the drag in progress ended now. It's drawn and played, but not kept.
var draft: Song? = none

// A tune from a file that's being opened. It too is drawn and played, but not kept. Every control
// shows it in place of the saved tune, so none may make an edit meanwhile.
var trial: Tune? = none

pub live is_trying_out = @trial is not none

pub live song = if @trial is some(tried) {
  Song { ..@saved.value.song, tune: tried, verses: without_nudges(@saved.value.song.verses) }
} else {
  @draft else @saved.value.song
}

pub live tune = @song.tune
pub live original = @tune.original()
pub live rings = @song.rings()
pub live arrangement = arrange(@song)

pub table Mode | title: Str     | invitation: Str {
  refit        | "Refit"        | "Press Play, then move the pegs. The melody and chords refit as they go."
  write        | "Write a tune" | "Draw or type a melody and its chords, then refit it to another scale."
}

pub var mode = Mode.refit

var chosen_id: u8 = 0

// The shown verse's position, id and scale. If the chosen verse has gone, the first is shown.
pub live verse = @song.position_of(@chosen_id) else 0
pub live verse_id = @song.verses[@verse].id
pub live key = Key { home: @original.home, ring: @rings[@verse] }

pub fn set_mode(next: Mode) { @mode = next }

pub fn show_verse(id: u8) { @chosen_id = id }

// Makes a change as one step, and saves it. Returns false if it changed nothing.
pub fn change_library(make_change: fn(edit Library)) -> ignorable Bool {
  before = copy @saved.value
  @before_typing = none
  save_after(make_change)
  song_history.record(before, @saved.value)
}

pub fn change(make_change: fn(edit Song)) {
  claim if old @is_trying_out { save_after never called }

  if @is_trying_out { return }
  before = copy @saved.value
  save_after(library => edit_song(edit library, make_change))
  if song_history.record(before, @saved.value) { tell_of_edit(before) }
}

fn edit_song(edit library: Library, make_change: fn(edit Song)) {
  before = copy library.song
  make_change(edit library.song)
  typed.follow_change(before.tune, edit library.song.tune)
  library.follow_edit(before)
}

fn tell_of_edit(before: Library) {
  if Upheaval.of_editing(before.song, @saved_song) is some(upheaval) {
    notices.tell_cleared(upheaval, before.nudge_count())
  } else {
    notices.tell_new_rings(before.song, @saved_song)
  }
}

pub fn change_bit_by_bit(field: Field, make_change: fn(edit Song)) {
  claim if old @is_trying_out { save_after never called }

  if @is_trying_out { return }
  before = copy @saved.value
  if @before_typing is none { @before_typing = before }
  save_after(typing: field, library => {
    edit_song(edit library, make_change)
    (was, now) = (before.song.tune, library.song.tune)
    if (now.melody != was.melody or now.harmony != was.harmony) and @before_typing is some(start) {
      library.take_back_nudges(start)
    }
  })

  song_history.record_in_burst(field, before, @saved.value)
  tell_of_edit(before)
  restored = @nudge_count - before.nudge_count()
  if restored <= 0 { return }
  if field == :line(:chords) { return notices.tell_restored(restored) }
  notices.withdraw(it => it.upheaval == :melody)

  // If more typing clears the nudges again, that's a new step, so that Undo brings them back.
  song_history.end_burst()
}

fn follow_other_tab() {
  if @saved.value.may_have_switched_tune(@last_seen) { song_history.note_new_tune() }
  @last_seen = @saved.value
  song_history.clear()
  @before_typing = none
  end_preview()
}

pub fn step_back() {
  claim if old @is_trying_out { save_after never called }

  if @is_trying_out { return }
  save_after(library => library = song_history.go(:undo, library))
}

pub fn step_forward() {
  claim if old @is_trying_out { save_after never called }

  if @is_trying_out { return }
  save_after(library => library = song_history.go(:redo, library))
}

// Undoes the last step only if that brings back some nudges.
pub fn step_back_for_nudges() {
  if song_history.would_undo_add_nudges(@saved.value) { step_back() }
}

fn save_after(make_change: fn(edit Library), typing: Field? = none) {
  end_preview()
  (verses, earlier) = (copy @saved.value.song.verses, copy @saved.value.earlier_verses)
  var library = copy @saved.value
  make_change(edit library)
  if library != @saved.value { @saved.set(library) }
  @last_seen = library
  if typing is none and (library.song.verses != verses or library.earlier_verses != earlier) {
    @before_typing = none
  }

  // What's saved and shared has just the nudges that are played.
  if not library.song.has_nudges() or @arrangement.clashes.is_empty() { return }
  for clash in @arrangement.clashes {
    _ = library.song.verses[clash.verse].nudges.swap_remove(clash.note)
  }

  // It's no news that some more chords don't suit a nudge either.
  if typing != :line(:chords) or library.song.verses != verses {
    notices.tell_dropped(@arrangement.clashes)
  }

  @saved.set(library)
}

task check_saved_nudges {
  save_after(_ => {})
}

pub fn preview(make_change: fn(edit Song)) {
  var changed = @saved.value.song
  make_change(edit changed)
  @draft = changed
}

pub fn end_preview() { @draft = none }

// A drag that ends meanwhile isn't saved, so its draft goes too.
pub fn try_out(tried: Tune?) {
  end_preview()
  @trial = tried
}

pub fn set_ring(ring: Ring) {
  id = @verse_id
  change(song => song.set_ring(id, ring))
}

pub fn title_for(ring: Ring) -> Str {
  if ring == @original.ring { "As written" } else { title_of(ring) }
}

pub fn add_verse(ring: Ring?) {
  change(song => { _ = song.add_verse(ring) })
  show_verse(@song.verses[@song.verses.size - 1].id)
}

pub fn remove_verse(id: u8) {
  (position, was_shown) = (@verse, id == @verse_id)
  change(song => song.remove_verse(id))
  if was_shown {
    show_verse(@song.verses[min(position, @song.verses.size - 1)].id)
  }
}

pub fn open_verses(verses: Verses) {
  change_library(library => library.open_verses(verses))
  show_verse(verses[0].id)
}

pub fn forget_earlier_verses() { change_library(library => library.earlier_verses.clear()) }
