// What's saved, the song that's drawn and played, and the verse of it that's shown. Changes to
// what's saved start in edits.stet or fields.stet.
import storage
import ../music/arrangement { arrange }
import ../music/key { Key }
import ../music/library { Library, first_library }
import ../music/nudges { Clash }
import ../music/ring { Ring }
import ../music/scales { title_of }
import ../music/song { Song, Tune, without_nudges }
import ./lost_nudges { Cause }
import ./notices
import ./song_history

live saved = storage.slot("library", first_library, on.outside_change: follow_other_tab())

// What this tab last saved or heard, to compare with what another tab saves.
var last_seen = @saved.value

pub live saved_library = @saved.value
pub live shelf = @saved.value.shelf
pub live earlier_verses = @saved.value.earlier_verses
pub live nudge_count = @saved.value.nudge_count()
pub live saved_song = @saved.value.song

// What the song would be if the drag in progress ended now. It's drawn and played, but not kept.
var draft: Song? = none

// A tune from a file that's being opened. It too is drawn and played, but not kept. Every control
// shows it in place of the saved tune, so none may make an edit meanwhile.
var trial: Tune? = none

pub live is_trying_out = @trial is not none

pub live song = if @trial is some(tried) {
  Song { ..@saved.value.song, tune: tried, verses: without_nudges(@saved.value.song.verses) }
} else {
  @draft else @saved.value.song
}

pub live tune = @song.tune
pub live original = @tune.original()
pub live rings = @song.rings()
pub live arrangement = arrange(@song)

pub table Mode | title: Str     | invitation: Str {
  refit        | "Refit"        | "Press Play, then move the pegs. The melody and chords refit as they go."
  write        | "Write a tune" | "Draw or type a melody and its chords, then refit it to another scale."
}

pub var mode = Mode.refit

var chosen_id: u8 = 0

// The shown verse's position, id and scale. If the chosen verse has gone, the first is shown.
pub live verse = @song.position_of(@chosen_id) else 0
pub live verse_id = @song.verses[@verse].id
pub live key = Key { home: @original.home, ring: @rings[@verse] }

pub fn set_mode(next: Mode) { @mode = next }

pub fn show_verse(id: u8) { @chosen_id = id }

pub fn preview(make_change: fn(edit Song)) {
  var changed = @saved.value.song
  make_change(edit changed)
  @draft = changed
}

pub fn end_preview() { @draft = none }

// A drag that ends meanwhile isn't saved, so its draft goes too.
pub fn try_out(tried: Tune?) {
  end_preview()
  @trial = tried
}

pub fn title_for(ring: Ring) -> Str {
  if ring == @original.ring { "As written" } else { title_of(ring) }
}

// Saves a library, less any nudges that can't be played, and gives those.
pub fn save(library: Library, cause: Cause) -> List<Clash> {
  end_preview()
  lost_nudges.follow_change(cause, @saved.value, library)
  if library != @saved.value { @saved.set(library) }
  @last_seen = library
  drop_unplayed_nudges()
}

// What's saved and shared has just the nudges that are played.
fn drop_unplayed_nudges() -> List<Clash> {
  if not @saved.value.song.has_nudges() or @arrangement.clashes.is_empty() { return [] }
  clashes = copy @arrangement.clashes
  var library = copy @saved.value
  for clash in clashes {
    _ = library.song.verses[clash.verse].nudges.swap_remove(clash.note)
  }

  @saved.set(library)
  clashes
}

// The page may open on a save that was made by hand, with nudges that break a rule.
task check_saved_nudges { notices.tell_dropped(drop_unplayed_nudges()) }

// Undo would erase what another tab has done, so the history ends when that tab saves.
fn follow_other_tab() {
  end_preview()
  song_history.clear()
  lost_nudges.follow_change(:other_tab, @last_seen, @saved.value)
  if @saved.value.may_have_switched_tune(@last_seen) { song_history.note_new_tune() }
  @last_seen = @saved.value
}
