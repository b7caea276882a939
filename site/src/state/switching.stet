// Putting another tune in the open one's place, from the menu, a link or a file, or by deleting it.
import ../music/library { Library, Upheaval }
import ../music/song { Song, Tune }
import ../music/songbook { blank }
import ./edits
import ./notices
import ./pencil
import ./player
import ./song_history
import ./studio

pub fn open(tune: Tune) { switch_tune(library => library.open(tune)) }

pub fn start_writing() {
  open(blank)
  studio.set_mode(:write)
}

pub fn discard() { switch_tune(library => library.discard_tune()) }

pub fn open_from_link(shared: Song) {
  is_step = switch_tune(library => library.open_song(shared))
  studio.show_verse(shared.verses[0].id)
  studio.set_mode(:refit)
  notices.tell_opened("Opened a shared song.", "Undo goes back to the one that you had.", is_step)
}

pub fn open_from_file(tune: Tune) {
  is_step = switch_tune(library => library.open(tune))
  notices.tell_opened(
    "Opened “{tune.shown_title()}”.",
    "Undo goes back to the tune that you had.",
    is_step,
  )
}

// Returns false if the change is no step.
fn switch_tune(make_change: fn(edit Library)) -> ignorable Bool {
  (before, count) = (copy studio.saved_song, studio.nudge_count)
  is_step = edits.change_library(make_change)
  song_history.note_new_tune()
  if Upheaval.of_opening(before, studio.saved_song) is some(upheaval) {
    notices.tell_cleared(upheaval, count)
  }

  player.jump_to(0)
  pencil.pick_beat(0)
  is_step
}
