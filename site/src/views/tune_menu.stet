// The open tune's title, which is a menu of the others.
import icons { Icon }
import widgets/menus
import ../music/library { Library, Upheaval, is_own }
import ../music/song { Tune }
import ../music/songbook { blank, tunes }
import ../state/edits
import ../state/notices
import ../state/player
import ../state/song_history
import ../state/studio
import ./chord_editor
import ./open_dialog { choose_file }

pub view TuneMenu() {
  <menus.Menu class="ghost tune" popup_label="Tunes">
    view label() {
      <span>{studio.tune.shown_title()}</span>
      <Icon name={icons.chevron_down}/>
    }
    for tune in tunes key tune.title {
      <menus.MenuItem on.click={open(tune)}>{tune.title}</menus.MenuItem>
    }
    if not studio.shelf.is_empty() { <hr/> }
    for i, tune in studio.shelf key i {
      <menus.MenuItem on.click={open(tune)}>
        <Icon name={icons.user}/>{tune.shown_title()}
      </menus.MenuItem>
    }
    <hr/>
    <menus.MenuItem on.click={start_writing()}>
      <Icon name={icons.pencil}/>"Write a new tune"
    </menus.MenuItem>
    <menus.MenuItem on.click={choose_file()}>
      <Icon name={icons.file_music}/>"Open a MIDI file…"
    </menus.MenuItem>
    if is_own(studio.tune) {
      <menus.MenuItem on.click={switch_tune(library => library.discard_tune())}>
        <Icon name={icons.trash_2}/>
        "Delete this tune"
      </menus.MenuItem>
    }
  </menus.Menu>
}

pub view NewTuneButton() {
  <button disabled={studio.tune.is_empty()} on.click={start_writing()}>
    <Icon name={icons.file_plus}/>"New tune"
  </button>
}

fn open(tune: Tune) { switch_tune(library => library.open(tune)) }

// Makes a change that puts another tune in the open one's place. Returns false if it's no step.
pub fn switch_tune(make_change: fn(edit Library)) -> ignorable Bool {
  (before, count) = (copy studio.saved_song, studio.nudge_count)
  is_step = edits.change_library(make_change)
  song_history.note_new_tune()
  if Upheaval.of_opening(before, studio.saved_song) is some(upheaval) {
    notices.tell_cleared(upheaval, count)
  }

  player.jump_to(0)
  chord_editor.rewind()
  is_step
}

fn start_writing() {
  open(blank)
  studio.set_mode(:write)
}
