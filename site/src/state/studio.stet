// The song that's open, and the verse of it that's shown.
import storage
import extra/undo
import ../music/arrangement { arrange }
import ../music/key { Key }
import ../music/library { Library, first_library }
import ../music/ring { Ring }
import ../music/scales { title_of }
import ../music/song { Song }

// Undo would erase what another tab has done, so the history ends when that tab saves.
live saved = storage.slot("library", first_library, on.outside_change: @history.clear())
var history = undo.History<Library>.new(max_steps: 200)

pub live can_undo = @history.can_undo()
pub live can_redo = @history.can_redo()
pub live shelf = @saved.value.shelf

// What the song would be if the drag in progress ended now. It's drawn and played, but not kept.
var draft: Song? = none

pub live song = @draft else @saved.value.song
pub live tune = @song.tune
pub live original = @tune.original()
pub live rings = @song.rings()
pub live arrangement = arrange(@song)

var chosen_id: u8 = 0

// The shown verse's position, id and scale. If the chosen verse has gone, the first is shown.
pub live verse = @song.position_of(@chosen_id) else 0
pub live verse_id = @song.verses[@verse].id
pub live key = Key { home: @original.home, ring: @rings[@verse] }

pub fn show_verse(id: u8) { @chosen_id = id }

// Makes a change as one step, and saves it.
pub fn change_library(make_change: fn(edit Library)) {
  save_after(library => @history.change(edit library, it => make_change(edit it)))
}

pub fn change(make_change: fn(edit Song)) {
  change_library(library => make_change(edit library.song))
}

pub fn step_back() {
  save_after(library => { @history.undo(edit library) })
}

pub fn step_forward() {
  save_after(library => { @history.redo(edit library) })
}

fn save_after(make_change: fn(edit Library)) {
  @draft = none
  var library = copy @saved.value
  make_change(edit library)
  if library != @saved.value { @saved.set(library) }
}

pub fn preview(make_change: fn(edit Song)) {
  var changed = @saved.value.song
  make_change(edit changed)
  @draft = changed
}

pub fn end_preview() { @draft = none }

pub fn set_ring(ring: Ring) {
  id = @verse_id
  change(song => song.set_ring(id, ring))
}

pub fn title_for(ring: Ring) -> Str {
  if ring == @original.ring { "As written" } else { title_of(ring) }
}

pub fn add_verse(ring: Ring?) {
  change(song => { _ = song.add_verse(ring) })
  show_verse(@song.verses[@song.verses.size - 1].id)
}

pub fn remove_verse(id: u8) {
  (position, was_shown) = (@verse, id == @verse_id)
  change(song => song.remove_verse(id))
  if was_shown {
    show_verse(@song.verses[min(position, @song.verses.size - 1)].id)
  }
}
