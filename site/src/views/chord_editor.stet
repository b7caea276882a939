// Choosing the written chords: a lane in which to pick a beat, and the chords to put there.
import ../music/harmony { Chord, Quality }
import ../music/melody { ticks_per_beat }
import ../music/ring { Place, octave }
import ../state/edits
import ../state/pencil
import ../state/player
import ../state/studio
import ./frame { Frame }

live beat_count = Frame.for_writing(studio.tune).ticks / ticks_per_beat
live beat = min(pencil.picked_beat, @beat_count - 1)

fn name_of(position: Int) -> Text {
  "bar {position / studio.tune.beats_per_bar + 1}, beat {position % studio.tune.beats_per_bar + 1}"
}

// A chord fills the rest of its bar, and the next bar is then picked, so a run of them is quick.
fn place(chord: Chord?) {
  from = @beat
  to = (from / studio.tune.beats_per_bar + 1) * studio.tune.beats_per_bar
  edits.change(song => song.tune.harmony.set(from, to, chord))
  player.audition(chord?.pitches() else [])
  if to < @beat_count { pencil.pick_beat(to) }
}

pub view WrittenChords(frame: Frame) {
  for span in studio.tune.harmony.spans(studio.tune.beats_per_bar) key span.start {
    <b
      class="written-chord"
      style.left="{frame.x(span.start)}%"
      style.width="{frame.x(span.length)}%"
    >
      {studio.original.chord_name(span.chord)}
    </b>
  }
}

pub view ChordLane(frame: Frame) {
  <WrittenChords frame={frame}/>
  <div class="beats" role="radiogroup" aria-label="Where the next chord goes">
    for position in 0..frame.ticks / ticks_per_beat {
      <input
        type="radio"
        name="beat"
        aria-label="Chord at {name_of(position)}"
        checked={position == @beat}
        on.change={pencil.pick_beat(position)}
      />
    }
  </div>
}

pub view ChordTools() {
  var root = 7
  var quality = Quality.seventh
  live other = Chord { root: Place.of(@root) else 0, quality: @quality }

  <div class="tool-row">
    <span>"Chord"</span>
    for chord in studio.tune.key.triads() key chord.root {
      <button class="small triad" on.click={place(chord)}>
        {studio.original.chord_name(chord)}
      </button>
    }
    <button class="small ghost" on.click={place(none)}>"No chord"</button>
    <div class="other end">
      <select aria-label="Root" value={edit @root}>
        for pitch in 0..octave {
          <option value={pitch}>{studio.original.name(pitch)}</option>
        }
      </select>
      <select aria-label="Kind of chord" value={edit @quality}>
        for kind in Quality.all {
          <option value={kind.name}>
            {if kind == :major { "major" } else { kind.suffix }}
          </option>
        }
      </select>
      <button class="small" on.click={place(@other)}>
        "Put {studio.original.chord_name(@other)}"
      </button>
    </div>
  </div>
  <p class="hint">
    "The next chord goes at {name_of(@beat)}, and fills its bar. Click under the roll to pick another beat."
  </p>
}
