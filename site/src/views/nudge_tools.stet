// The buttons and keys that nudge the selected note.
import icons { Icon }
import ../state/nudging
import ../state/studio

pub view NudgeTools() {
  <div class="tool-row" role="group" aria-label="Nudging" on.keydown={press_key(event)}>
    <button class="small" disabled={not nudging.can_nudge} on.click={nudging.nudge(:up)}>
      <Icon name={icons.arrow_up}/>"Nudge up"
    </button>
    <button class="small" disabled={not nudging.can_nudge} on.click={nudging.nudge(:down)}>
      <Icon name={icons.arrow_down}/>"Nudge down"
    </button>
    <button class="small" disabled={not nudging.can_clear} on.click={nudging.clear()}>
      "Clear nudges"
    </button>
    <output class="hint" id="nudge-status">
      if nudging.selected is some(note) {
        {nudging.name_of(note)}
        refit = studio.arrangement.refit.verses[studio.verse][note]
        if refit.pitch != nudging.pitch_of(note) {
          ", nudged from {studio.key.name_with_octave(refit.pitch)}"
        }
      } else {
        "Pick a note to nudge it in this verse."
      }
    </output>
  </div>
}

pub fn press_key(event: KeyEvent) {
  if event.alt or event.ctrl or event.meta { return }
  match event.key {
    "ArrowUp" => nudging.nudge(:up)
    "ArrowDown" => nudging.nudge(:down)
    "ArrowRight" => nudging.select_neighbor(1)
    "ArrowLeft" => nudging.select_neighbor(-1)
    else => return
  }

  event.prevent_default()
  if nudging.selected is some(note) { Window.scroll_into_view("played-{note}") }
}
