// The controls for playing.
import icons { Icon }
import ../music/song { Tempo }
import ../state/edits
import ../state/player
import ../state/song_history
import ../state/studio

pub view PlayButton() {
  <button class="play" on.click={player.toggle()}>
    <Icon name={if player.is_playing { icons.pause } else { icons.play }}/>
    if player.is_playing { "Pause" } else { "Play" }
  </button>
}

pub view OriginalButton() {
  <button class="toggle" aria-pressed={player.hears_original} on.click={player.toggle_original()}>
    <Icon name={icons.ghost}/>
    "Hear the original"
  </button>
}

pub view TempoSlider() {
  <label class="tempo">
    <span>"Tempo"</span>
    <input
      type="range"
      aria-label="Tempo"
      min="50"
      max="200"
      value={Int(studio.tune.tempo)}
      on.input={
        if Tempo.of(value) is some(tempo) {
          edits.change_bit_by_bit(:tempo, song => song.tune.tempo = tempo)
        }
      }
      on.blur={song_history.end_burst()}
    />
    <output>{studio.tune.tempo}</output>
  </label>
}
