// The paper of a piano roll: rows for a key's pitches, bar lines, and a lane for chords.
import ../music/key { Key }
import ../music/melody { Note, quarter_beat, ticks_per_beat }
import ../sound/band { time_of }
import ../state/player
import ../state/studio
import ./frame { Frame }

// It scrolls sideways if a beat would otherwise be narrower than `beat_width` pixels. Its
// height is enough for `room` rows, and any more are squeezed in.
pub view Roll(
  frame: Frame,
  scale: Key,
  beats_per_bar: Int,
  beat_width: Int,
  room: Int,
  notes: view(),
  chords: view(),
  id: HtmlName = "scroller",
  first_bar: Int = 1,
  follows_playhead: Bool = false,
) {
  live beats = frame.ticks / ticks_per_beat
  live pitches =
    scale.ring.between(frame.low - scale.home, frame.high - scale.home).map(it => it + scale.home)
  live playing_bar = player.tick / studio.tune.ticks_per_bar()

  // A roll that's too long to fit keeps the playing bar second from the left.
  task follow_playhead {
    run while follows_playhead
    restart on @playing_bar

    Window.scroll(id, max(@playing_bar - 1, 0) * beats_per_bar * beat_width, 0)
  }

  <div
    class="roll"
    style.--rows={frame.rows()}
    style.--room={room}
    style.--beats={@beats}
    style.--bars={@beats / beats_per_bar}
  >
    <div class="axis" aria-hidden="true">
      for pitch in @pitches {
        <span class.home={scale.place(pitch) == 0} style.top="{frame.middle(pitch)}%">
          {scale.name_with_octave(pitch)}
        </span>
      }
    </div>
    <div class="scroller" id={id}>
      <div class="sheet" style.min-width="{@beats * beat_width}px">
        <div class="ruler">
          for bar in 0..@beats / beats_per_bar {
            <button
              class="plain"
              aria-label="Go to bar {first_bar + bar}"
              disabled={bar >= studio.tune.bars()}
              on.click={go_to_bar(bar)}
            >
              {first_bar + bar}
            </button>
          }
        </div>
        <div class="field">
          for pitch in @pitches {
            <div
              class="stripe"
              class.home={scale.place(pitch) == 0}
              style.top="{frame.top(pitch)}%"
            ></div>
          }
          <div class="notes">notes()</div>
          if player.sounding is some(note) {
            <NoteBox class="glow" frame={frame} note={note}>""</NoteBox>
          }
        </div>
        <div class="chord-lane">chords()</div>
        <Playhead frame={frame}/>
      </div>
    </div>
  </div>
}

fn go_to_bar(bar: Int) { player.jump_to(bar * studio.tune.ticks_per_bar()) }

// It glides across each quarter of a beat.
view Playhead(frame: Frame) {
  <div
    key={player.drawn_tick}
    class="playhead"
    class.moving={player.is_playing}
    style.left="{frame.x(player.drawn_tick)}%"
    style.width="{frame.x(quarter_beat)}%"
    style.animation-duration="{time_of(quarter_beat, studio.tune.tempo).ms()}ms"
  ></div>
}

// A box at a note's time and pitch.
pub view NoteBox(frame: Frame, note: Note, children: view(), ...div) {
  <div
    class="note-box"
    style.left="{frame.x(note.start)}%"
    style.width="{frame.x(note.length)}%"
    style.top="{frame.top(note.pitch)}%"
    ...
  >
    children()
  </div>
}
