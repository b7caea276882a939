// The open tune's title, which is a menu of the others.
import icons { Icon }
import widgets/menus
import ../music/library { is_own }
import ../music/songbook { tunes }
import ../state/studio
import ../state/switching
import ./open_dialog { choose_file }

pub view TuneMenu() {
  <menus.Menu class="ghost tune" popup_label="Tunes">
    view label() {
      <span>{studio.tune.shown_title()}</span>
      <Icon name={icons.chevron_down}/>
    }
    for tune in tunes key tune.title {
      <menus.MenuItem on.click={switching.open(tune)}>{tune.title}</menus.MenuItem>
    }
    if not studio.shelf.is_empty() { <hr/> }
    for i, tune in studio.shelf key i {
      <menus.MenuItem on.click={switching.open(tune)}>
        <Icon name={icons.user}/>{tune.shown_title()}
      </menus.MenuItem>
    }
    <hr/>
    <menus.MenuItem on.click={switching.start_writing()}>
      <Icon name={icons.pencil}/>"Write a new tune"
    </menus.MenuItem>
    <menus.MenuItem on.click={choose_file()}>
      <Icon name={icons.file_music}/>"Open a MIDI file…"
    </menus.MenuItem>
    if is_own(studio.tune) {
      <menus.MenuItem on.click={switching.discard()}>
        <Icon name={icons.trash_2}/>
        "Delete this tune"
      </menus.MenuItem>
    }
  </menus.Menu>
}

pub view NewTuneButton() {
  <button disabled={studio.tune.is_empty()} on.click={switching.start_writing()}>
    <Icon name={icons.file_plus}/>"New tune"
  </button>
}
