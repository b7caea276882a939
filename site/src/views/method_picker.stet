// What happens when two old pitches have to share a peg.
import ../music/lookahead { Method }
import ../state/edits
import ../state/studio

pub view MethodPicker() {
  <div class="method">
    <div class="segmented" role="group" aria-label="When pegs run short">
      for method in Method.all {
        <button
          class="small"
          aria-pressed={studio.song.method == method}
          on.click={edits.change(song => song.method = method)}
        >
          {method.title}
        </button>
      }
    </div>
    <p class="hint">{studio.song.method.explanation}</p>
  </div>
}
