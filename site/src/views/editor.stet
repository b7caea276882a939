// The written tune on a roll that can be drawn on.
import icons { Icon }
import ../music/melody { Note, half_beat, ticks_per_beat }
import ../state/pencil { Spot }
import ../state/studio
import ./chord_editor { ChordLane, ChordTools }
import ./frame { Frame }
import ./roll { NoteBox, Roll }

// The paper keeps still under a note that's being dragged.
var frame_at_press: Frame? = none

live frame = if pencil.is_held and @frame_at_press is some(still) {
  still
} else {
  Frame.for_writing(studio.tune)
}

pub view Editor() {
  <div class="editor">
    <Roll
      frame={@frame}
      scale={studio.original}
      beats_per_bar={studio.tune.beats_per_bar}
      beat_width={32}
      room={@frame.rows()}
    >
      view notes() { <Paper/> }
      view chords() { <ChordLane frame={@frame}/> }
    </Roll>
  </div>
  <NoteTools/>
  <ChordTools/>
}

fn spot_of(event: PointerEvent) -> Spot {
  Spot {
    time: F64(@frame.ticks) * event.x / event.width,
    pitch: @frame.pitch_at(event.y / event.height),
  }
}

// The paper hears the pointer for all of its notes, since a note is redrawn as it moves.
view Paper() {
  var hovered: Spot? = none

  <div
    class="paper"
    role="listbox"
    aria-label="Piano roll"
    aria-describedby="note-help"
    tabindex="0"
    on.pointerdown={
      if event.button != 0 or pencil.is_held { return }
      @frame_at_press = @frame
      pencil.pick_up(spot_of(event), event.id)
    }
    on.pointermove={
      @hovered = if event.touch { none } else { spot_of(event) }
      pencil.drag_to(spot_of(event), event.id)
    }
    on.pointerup={pencil.drop(event.id)}
    on.pointercancel={pencil.cancel()}
    on.pointerleave={@hovered = none}
    on.click={pencil.draw(spot_of(event), event.click_count < 2)}
    on.dblclick={pencil.erase()}
    on.keydown={press_key(event)}
  >
    if not pencil.is_held and @hovered is some(spot) and pencil.note_for(spot) is some(note) {
      <NoteBox class="pencil-mark" aria-hidden="true" frame={@frame} note={note}>
        {studio.original.name(note.pitch)}
      </NoteBox>
    }
    for note in studio.tune.melody.notes key note.start { <WrittenNote note={note}/> }
  </div>
}

view WrittenNote(note: Note) {
  <NoteBox
    id="note-{note.start}"
    class="note moved written"
    role="option"
    aria-selected={pencil.selected == note}
    class.short={note.length < half_beat}
    frame={@frame}
    note={note}
  >
    {studio.original.name(note.pitch)}
  </NoteBox>
}

fn press_key(event: KeyEvent) {
  match event.key {
    "ArrowUp" => pencil.adjust(semitones: 1)
    "ArrowDown" => pencil.adjust(semitones: -1)
    "ArrowRight" if event.shift => pencil.adjust(steps: 1)
    "ArrowLeft" if event.shift => pencil.adjust(steps: -1)
    "ArrowRight" => pencil.select_neighbor(1)
    "ArrowLeft" => pencil.select_neighbor(-1)
    "Delete" | "Backspace" => pencil.delete_selected()
    else => return
  }

  event.prevent_default()
  if not pencil.is_held and pencil.selected is some(note) {
    Window.scroll_into_view("note-{note.start}")
  }
}

// A space keeps a fraction that has no sign of its own apart from the whole beats.
const fractions: List<Text> = [
  "", " 1/12", "⅙", "¼", "⅓", " 5/12", "½", " 7/12", "⅔", "¾", "⅚", " 11/12",
]

fn in_beats(ticks: Int) -> Text {
  whole = if ticks < ticks_per_beat { "" } else { "{ticks / ticks_per_beat}" }
  "{whole}{fractions[ticks % ticks_per_beat]}".trim()
}

view NoteTools() {
  <div class="tool-row">
    <span id="length-label">"Beats per note"</span>
    <div class="segmented" role="group" aria-labelledby="length-label">
      for ticks in [3, 4, 6, 8, 9, 12, 18, 24, 36, 48] {
        <button
          class="small"
          aria-pressed={pencil.new_length == ticks}
          on.click={pencil.set_new_length(ticks)}
        >
          {in_beats(ticks)}
        </button>
      }
    </div>
    <button class="small" disabled={pencil.selected is none} on.click={pencil.delete_selected()}>
      <Icon name={icons.eraser}/>
      "Delete note"
    </button>
    <output class="hint">
      if pencil.selected is some(note) {
        "{studio.original.name_with_octave(note.pitch)} in bar {note.start / studio.tune.ticks_per_bar() + 1}, "
        "for {in_beats(note.length)} {if note.length > ticks_per_beat { "beats" } else { "beat" }}"
      }
    </output>
  </div>
  <p class="hint" id="note-help">
    "Click to draw a note. Drag it to move it, or its end to stretch it. Double-click to delete. The arrow keys work too."
  </p>
}
