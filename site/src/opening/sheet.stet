// A MIDI file on the page's ticks, and the tune that some choices make of it.
import ../music/harmony { Harmony }
import ../music/key_guess { likely_key }
import ../music/library { is_own }
import ../music/melody { Melody, Note, is_in_order, max_beats, max_notes }
import ../music/song { Tune }
import ../music/songbook { blank }
import ./chord_guess { guess_chords }
import ./reader { read_recording }
import ./timing { Placed, Timing, timing_of }
import ./top_line {
  Fitted, Stretch, TopLine, fit, in_playing_order, is_moved_back, lies_within, top_line,
}

// `line` is the melody that the part gives, if it's chosen for that.
pub type SheetPart {
  pub readonly name: Text,
  pub readonly notes: List<Note>,
  pub readonly line: TopLine,
}
  claim if is_in_order(@notes) { @line.notes == @notes }

pub data Sheet { title: Text, timing: Timing, parts: List<SheetPart>, bars: Int, has_drums: Bool }

pub fn read_sheet(file_name: Str, file: [u8]) -> Sheet {
  recording = read_recording(file)
  timing = timing_of(recording)
  parts = recording.parts.map(part => {
    placed = in_playing_order(part.notes.map(note => timing.place(note)))
    SheetPart { name: part.name, notes: placed.map(it => it.note), line: top_line(placed) }
  })

  // A note that's been given a length may outlast the file.
  var end = timing.tick_at(recording.end)
  for part in parts {
    for note in part.notes { end = max(end, note.end()) }
  }

  bars = end.ceil_div(timing.ticks_per_bar())
  Sheet { title: title_for(file_name), timing, parts, bars, has_drums: recording.has_drums }
}

fn title_for(file_name: Str) -> Text {
  (stem, some(extension)) = file_name.cut_last('.') else return file_name
  if extension.lower_ascii() is "mid" | "midi" | "kar" | "smf" { stem } else { file_name }
}

// Parts are given by their positions, and bars count from 1.
pub data Choices { melody: Int, gives_chords: List<Bool>, first_bar: Int, last_bar: Int }

pub fn Sheet.stretch(self, first_bar: Int, last_bar: Int) -> Stretch {
  Stretch {
    from: (first_bar - 1) * @timing.ticks_per_bar(),
    to: last_bar * @timing.ticks_per_bar(),
  }
}

pub fn Sheet.most_bars(self) -> Int { max_beats / @timing.beats_per_bar }

// Why some bars can't be a tune.
pub type Misfit = no_such_bars | too_many_beats | too_many_notes

// The melody that some bars of a line give.
pub fn Sheet.melody_in(self, line: TopLine, first_bar: Int, last_bar: Int) -> Fitted {
  if not (1 <= first_bar <= last_bar <= @bars) { fail Misfit.no_such_bars }
  if last_bar - first_bar >= @most_bars() { fail Misfit.too_many_beats }
  fitted = fit(line.notes, @stretch(first_bar, last_bar))
  if fitted.notes.size > max_notes { fail Misfit.too_many_notes }
  fitted
}

pub fn Sheet.tune(self, choices: Choices) -> Tune {
  spec bars = choices.last_bar - choices.first_bar + 1
  spec are_bars_good =
    1 <= choices.first_bar <= choices.last_bar <= @bars and bars * @timing.beats_per_bar <= 240
  claim if succeeds { are_bars_good and result.bars() == bars and is_own(result) }

  // A part with one note at a time, within the limits, comes in note for note.
  spec notes = @parts[choices.melody].notes
  claim if are_bars_good and is_in_order(notes) and notes.size <= 960 {
    chosen = @stretch(choices.first_bar, choices.last_bar)
    if lies_within(notes, chosen) {
      succeeds and is_moved_back(notes, result.melody.notes, chosen.from)
    }
  }

  fitted = @melody_in(@parts[choices.melody].line, choices.first_bar, choices.last_bar)
  stretch = @stretch(choices.first_bar, choices.last_bar)
  accompaniment = @accompaniment(choices, fitted)
  beats = guess_chords(accompaniment, stretch, @timing.beats_per_bar, fitted.notes)
  tune = Tune {
    title: @title,
    key: blank.key,
    beats_per_bar: @timing.beats_per_bar,
    tempo: @timing.tempo,
    melody: Melody.of(fitted.notes, @rest_end(fitted.notes, stretch)),
    harmony: Harmony.trimmed(beats),
  }

  Tune { ..tune, key: likely_key(tune) }
}

// The notes of the chords' parts, other than those that are kept as the melody.
fn Sheet.accompaniment(self, choices: Choices, fitted: Fitted) -> List<Note> {
  var notes = List<Note>()
  for i, part in @parts {
    if not choices.gives_chords[i] { continue }
    if i == choices.melody {
      notes.extend(part.line.left_out)
      notes.extend(fitted.outside)
    } else {
      notes.extend(part.notes)
    }
  }

  notes
}

// A closing rest holds the tune to its chosen bars. If the melody reaches the last of them, the
// rest lies under it, and isn't seen. It also tells the tune from any in the songbook.
fn Sheet.rest_end(self, melody: [Note], stretch: Stretch) -> Int {
  (end, ticks) = (melody.last()?.end() else 0, stretch.to - stretch.from)
  if end > ticks - @timing.ticks_per_bar() { end } else { ticks }
}
