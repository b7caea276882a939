// Choosing what to take from a MIDI file, with the result to see and hear.
import widgets/dialog
import ../music/melody { half_beat }
import ../music/song { Tune }
import ../opening/sheet { Sheet }
import ../state/opening
import ../state/studio
import ../state/switching
import ./chord_editor { WrittenChords }
import ./frame { Frame }
import ./roll { NoteBox, Roll }
import ./transport { PlayButton }
import ./tune_form { KeyFields }

// A menu's items go when it closes, so the file's field has to be outside it.
pub view FileField() {
  var files_chosen = 0

  // A new key replaces the field, so that the same file can be chosen again.
  <input
    type="file"
    id="midi-file"
    aria-label="MIDI file"
    key={@files_chosen}
    hidden
    accept=".mid,.midi,.kar,.smf,audio/midi"
    on.change={
      if event.files.first() is some(file) { opening.open(file) }
      @files_chosen += 1
    }
  />
}

pub fn choose_file() { Window.click_match("#midi-file", 0) }

fn confirm() {
  tune: Tune = copy studio.tune
  opening.close()
  switching.open_from_file(tune)
}

pub view OpenDialog(sheet: Frozen<Sheet>) {
  <dialog.AlertDialog
    class="opening"
    role="dialog"
    aria-labelledby="opening-title"
    on.close={opening.close()}
  >
    <h2 id="opening-title" tabindex="-1" autofocus>"Open “{sheet.title}”"</h2>
    <div class="sides">
      <div class="choices">
        <Parts sheet={sheet}/>
        <div class="pair">
          <BarField
            label="First bar"
            bar={opening.first_bar}
            most={sheet.bars}
            on.choose={opening.choose_bars(value, opening.last_bar)}
          />
          <BarField
            label="Last bar, of {sheet.bars}"
            bar={opening.last_bar}
            most={sheet.bars}
            on.choose={opening.choose_bars(opening.first_bar, value)}
          />
        </div>
        <div class="pair">
          <KeyFields chosen={studio.tune.key} on.choose={opening.choose_key(value)}/>
        </div>
      </div>
      <div class="result">
        if opening.problem is some(problem) {
          <p class="alert danger" role="alert">{problem}</p>
        } else {
          <Preview/>
          <ul class="changes" aria-label="Changes" aria-live="polite">
            for change in opening.changes { <li>{change}</li> }
          </ul>
        }
      </div>
    </div>
    <footer>
      <button on.click={opening.close()}>"Cancel"</button>
      <button class="primary" disabled={opening.problem is not none} on.click={confirm()}>
        "Use this tune"
      </button>
    </footer>
  </dialog.AlertDialog>
}

view Parts(sheet: Frozen<Sheet>) {
  task show_melody {
    restart on opening.melody

    Window.reveal_row("parts", "{opening.melody}")
  }

  <div id="parts" class="parts" role="group" aria-label="Parts">
    for i, part in sheet.parts key i row_height 44 {
      <div class="part">
        <span>
          <b>{part.name}</b>
          <small>{part.notes.size.with_noun("note", "notes")}</small>
        </span>
        <label>
          <input
            type="radio"
            name="melody-part"
            aria-label="Melody from {part.name}"
            checked={opening.melody == i}
            on.change={opening.choose_melody(i)}
          />
          "Melody"
        </label>
        <label>
          <input
            type="checkbox"
            aria-label="Chords from {part.name}"
            checked={opening.gives_chords.get(i) == true}
            on.change={opening.choose_chords(i, checked)}
          />
          "Chords"
        </label>
      </div>
    }
  </div>
}

view BarField(label: Str, bar: Text, most: Int, on.choose: Text) {
  <label>
    {label}
    <input type="number" min="1" max={most} value={bar} on.input={on.choose(value)}/>
  </label>
}

const beat_width = 28

// A wider range is squeezed in, and then has no room for its notes' names.
const most_rows = 24

view Preview() {
  live tune = studio.tune
  live frame = Frame.around(@tune.melody.notes, @tune.ticks(), 1)

  <div class="summary">
    <PlayButton/>
    <p>
      "{@tune.bars().with_noun("bar", "bars")} of {@tune.beats_per_bar} beats at tempo {@tune.tempo}, "
      "with {@tune.melody.notes.size.with_noun("melody note", "melody notes")}"
    </p>
  </div>
  <div class="preview" class.squeezed={@frame.rows() > most_rows}>
    <Roll
      id="preview"
      frame={@frame}
      scale={studio.original}
      beats_per_bar={@tune.beats_per_bar}
      beat_width={beat_width}
      room={min(@frame.rows(), most_rows)}
      first_bar={opening.first_bar.to_int() else 1}
      follows_playhead
    >
      view notes() {
        for i, note in @tune.melody.notes key i {
          <NoteBox
            class="note moved"
            class.short={note.length < half_beat or @frame.rows() > most_rows}
            role="img"
            aria-label={studio.original.name_with_octave(note.pitch)}
            frame={@frame}
            note={note}
          >
            {studio.original.name(note.pitch)}
          </NoteBox>
        }
      }
      view chords() { <WrittenChords frame={@frame}/> }
    </Roll>
  </div>
}
