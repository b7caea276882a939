// The shown verse: its notes over the ghosts of the written ones, and a mark at each flat step.
import icons { Icon }
import widgets/list_keys
import ../music/harmony { Span }
import ../music/melody { Note, half_beat, ticks_per_beat }
import ../state/nudging
import ../state/player
import ../state/studio
import ./frame { Frame }
import ./nudge_tools { NudgeTools, press_key }
import ./roll { NoteBox, Roll }

live melody = studio.arrangement.melody
live played = @melody.verses[studio.verse]
live refit = studio.arrangement.refit.verses[studio.verse]
live flattened = @melody.flattened(studio.verse, is_repeated: player.repeats_verse)

// Every verse has the same frame, so that notes move between verses and the paper doesn't.
live frame =
  Frame.around(@melody.written + @melody.verses.flat_map(notes => notes), studio.tune.ticks(), 2)

// The roll's height doesn't depend on the pegs, or on a phone the ring would shift under a finger.
live room = Frame.around(@melody.written, studio.tune.ticks(), 2).rows()

// Sliding more notes than this to their new pitches would hold up the sound.
const most_notes_to_slide = 150

const beat_width = 22

pub view Score() {
  <Roll
    frame={@frame}
    scale={studio.key}
    beats_per_bar={studio.tune.beats_per_bar}
    beat_width={beat_width}
    room={@room}
    follows_playhead
  >
    view notes() {
      if @played.is_empty() { <NoMelody/> }
      <svg class="outlines" viewBox="0 0 100 100" preserveAspectRatio="none" aria-hidden="true">
        <polyline class="before" points={@frame.outline(@melody.written)}/>
        <polyline class="after" points={@frame.outline(@played)}/>
      </svg>
      for i, note in @melody.written key i {
        <NoteBox class="ghost-note" class.heard={player.hears_original} frame={@frame} note={note}>
          ""
        </NoteBox>
      }
      if not @played.is_empty() { <PlayedNotes/> }
      for i in @flattened { <FlatMark index={i}/> }
    }
    view chords() { <Chords/> }
  </Roll>
  <Legend/>
  <NudgeTools/>
}

view NoMelody() {
  <div class="no-melody">
    <p>"This tune has no melody yet."</p>
    <button on.click={studio.set_mode(:write)}>"Write one"</button>
  </div>
}

view PlayedNotes() {
  <div
    class="played"
    role="listbox"
    aria-label="Refitted melody"
    aria-orientation="horizontal"
    aria-describedby="nudge-status"
    tabindex="0"
    on.click={select_nearest(event)}
    on.keydown={press_key(event)}
  >
    for i, note in @played key i {
      <PlayedNote
        index={i}
        note={note}
        written={@melody.written[i]}
        is_nudged={note.pitch != @refit[i].pitch}
      />
    }
  </div>
}

// A note is much smaller than a finger, so a press anywhere picks the nearest.
fn select_nearest(event: PointerEvent) {
  (across, down) = (event.width / 100.0, event.height / 100.0)
  distances = @played.map(note => {
    dx = event.x - event.x.clamp(@frame.x(note.start) * across, @frame.x(note.end()) * across)
    dy = event.y - @frame.middle(note.pitch) * down
    dx.abs() + max(dy.abs() - @frame.row_height() * down / 2.0, 0.0)
  })

  nudging.select(distances.find(distances.min() else return) else return)
}

view PlayedNote(index: Int, note: Note, written: Note, is_nudged: Bool) {
  live name = studio.key.name_with_octave(note.pitch)
  live was = studio.original.name_with_octave(written.pitch)
  live label = (if note == written { @name } else { "{@name}, was {@was}" })
    + (if is_nudged { ", nudged" } else { "" })

  <NoteBox
    id="played-{index}"
    class="note"
    class.nudged={is_nudged}
    class.moved={note != written}
    class.muffled={player.hears_original}
    class.still={@played.size > most_notes_to_slide}
    class.short={note.length < half_beat}
    frame={@frame}
    note={note}
    role="option"
    aria-selected={nudging.selected == index}
    aria-label={@label}
    data-tip={@label}
  >
    {studio.key.name(note.pitch)}
  </NoteBox>
}

// A bracket over the two notes of a step that flattened, with an arrow for the way that it went.
view FlatMark(index: Int) {
  live to = @melody.written[index]
  live from = @melody.written[(index - 1).floor_mod(@melody.written.size)]
  live start = if index == 0 { @to.start } else { @from.start }
  live is_rise = @to.pitch > @from.pitch
  live label =
    "{if @is_rise { "A rise" } else { "A fall" }} from {studio.original.name(@from.pitch)}"
      + " to {studio.original.name(@to.pitch)}{if index == 0 { ", between verses," } else { "" }}"
      + " is flat here: both are {studio.key.name(@played[index].pitch)}."

  <NoteBox
    class="flat-mark"
    frame={@frame}
    note={Note { start: @start, length: @to.end() - @start, pitch: @played[index].pitch }}
  >
    <span role="img" aria-label={@label} data-tip={@label}>
      <Icon name={if @is_rise { icons.arrow_up_right } else { icons.arrow_down_right }}/>
    </span>
  </NoteBox>
}

// A chord as it's played in the shown verse. `was` is its written name, if it has changed.
data ShownChord { span: Span, name: Text, was: Text? }

fn ShownChord.label(self) -> Text {
  if @was is some(was) { "{@name}, was {was}" } else { @name }
}

live chords = {
  spans = studio.tune.harmony.spans(studio.tune.beats_per_bar)
  List.filled_by(spans.size, i => {
    span = spans[i]
    pitches = studio.arrangement.voices.map(voice => voice.verses[studio.verse][i].pitch)
    was = if pitches == span.chord.pitches() {
      none
    } else {
      some(studio.original.chord_name(span.chord))
    }

    ShownChord { span, name: studio.key.name_of_sound(pitches), was }
  })
}

// A short chord has no room for its name, and a tooltip goes whenever the roll scrolls. So the
// legend names the chord that has the focus.
var focused_chord: Int? = none

view Chords() {
  var tab_stop = 0

  for i, chord in @chords key i {
    <div
      id="chord-{i}"
      class="chord"
      class.brief={chord.span.length <= 2 * ticks_per_beat}
      class.tight={chord.span.length == ticks_per_beat and chord.name.char_count() > 3}
      style.left="{@frame.x(chord.span.start)}%"
      style.width="{@frame.x(chord.span.length)}%"
      role="img"
      aria-label={chord.label()}
      data-tip={chord.label()}
      tabindex={if i == min(@tab_stop, @chords.size - 1) { 0 } else { -1 }}
      on.focus={
        @tab_stop = i
        @focused_chord = i
      }
      on.blur={@focused_chord = none}
      on.keydown={go_to_chord(i, event)}
      // A click leaves the focus alone, or the legend could shift under the next one.
      on.mousedown.prevent={}
    >
      <b class.moved={chord.was is not none} class.listed={chord.name.contains("·")}>
        {chord.name}
      </b>
      if chord.was is some(was) { <small>{was}</small> }
    </div>
  }
}

fn go_to_chord(from: Size, event: KeyEvent) {
  move = list_keys.move_for(event.key, :row) else return
  event.prevent_default()
  if list_keys.item_after(move, from, @chords.size, :stop, _ => true) is some(to) {
    Window.focus("chord-{to}")
  }
}

view Legend() {
  live moved = @melody.moved_count(studio.verse)

  <ul class="legend">
    <li><i class="note moved"></i>"{@moved} of {@played.size.with_noun("note", "notes")} moved"</li>
    <li><i class="ghost-note"></i>"As written"</li>
    <li><i class="flat-swatch"></i>"{@flattened.size.with_noun("step", "steps")} flattened"</li>
    if @focused_chord is some(i) and @chords.get(i) is some(chord) {
      <li class="chord-name">{chord.label()}</li>
    }
  </ul>
}
