// Says how a tune differs from the file that it's made from.
import ../music/melody { max_beats, max_notes }
import ./sheet { Choices, Misfit, Sheet }
import ./suggestions { can_take, melody_bars }

// The first sentence counts the notes that were moved or left out, and the rest are other changes.
pub fn report(sheet: Sheet, choices: Choices) -> List<Text> {
  melody_changes(sheet, choices) + time_changes(sheet, choices)
}

pub fn explain(misfit: Misfit, sheet: Sheet) -> Text {
  match misfit {
    :no_such_bars => "Choose bars from 1 to {sheet.bars}, with the first no later than the last."
    :too_many_beats => "That doesn't fit. A tune can have {max_beats} beats, which is {sheet.most_bars()} of these bars."
    :too_many_notes =>
      "That doesn't fit. A melody can have {max_notes} notes, so choose fewer bars."
  }
}

fn melody_changes(sheet: Sheet, choices: Choices) -> List<Text> {
  line = sheet.parts[choices.melody].line
  fitted = sheet.melody_in(line, choices.first_bar, choices.last_bar)
  stretch = sheet.stretch(choices.first_bar, choices.last_bar)
  kept = Set.of(fitted.notes.map(note => stretch.from + note.start))
  moved = line.moved.count(note => kept.has(note.start))
  left_out = line.left_out.count(note => stretch.has_start_of(note)) + fitted.outside.size

  var said: List<Text> = [
    if moved + left_out == 0 {
      "No melody notes were moved in time or left out."
    } else {
      "{moved.with_noun("melody note was", "melody notes were")} moved in time, and {left_out} left out."
    },
  ]

  if fitted.notes.is_empty() { said.push("These bars have no melody.") }
  if not fitted.outside.is_empty() {
    said.push(
      "No move by octaves fits the melody into C3 to C7, so that leaves out {notes(fitted.outside.size)}."
    )
  }

  if fitted.octaves != 0 {
    distance = if fitted.octaves.abs() == 1 {
      "an octave"
    } else {
      "{fitted.octaves.abs()} octaves"
    }

    said.push(
      "The melody was {if fitted.octaves > 0 { "raised" } else { "lowered" }} {distance}, to fit C3 to C7."
    )
  }

  shortened = line.shortened.count(note => kept.has(note.start))
  if shortened > 0 {
    said.push("{notes(shortened)} had to end sooner, to make way for the next.")
  }

  if line.notes.any(note => kept.has(note.start) and note.end() > stretch.to) {
    said.push("The last note was cut at the end of the last bar.")
  }

  doubles = line.doubles.count(note => stretch.has_start_of(note))
  if doubles > 0 {
    said.push("{notes(doubles)} only doubled another, and didn't count.")
  }

  end = melody_bars(sheet, choices.melody).1
  if end > choices.last_bar and not can_take(sheet, choices.melody, choices.first_bar, end) {
    said.push(
      "The rest doesn't fit. The melody goes on to bar {end}, and a tune can have {max_beats} beats and {max_notes} notes."
    )
  }

  said
}

fn notes(count: Int) -> Text { count.with_noun("note", "notes") }

fn time_changes(sheet: Sheet, choices: Choices) -> List<Text> {
  timing = sheet.timing
  var said = List<Text>()
  if timing.lead_in > 0 and choices.first_bar == 1 {
    said.push("The first bar is a pickup, and has a rest in front.")
  }

  if timing.meter_changes {
    said.push("The meter changes. The one that lasts longest is used throughout.")
  }

  if timing.signature.whole_beats() is none {
    said.push("The file's meter isn't 2 to 6 whole beats, so it's counted in fours.")
  } else if timing.signature.halvings != 2 {
    meter = "{timing.signature.count}/{1 << timing.signature.halvings}"
    said.push("A bar of {meter} is counted as {timing.beats_per_bar} beats.")
  }

  if timing.tempo_changes {
    said.push("The tempo changes. The one that lasts longest is used throughout.")
  }

  if timing.file_tempo.to_fixed(1) != "{timing.tempo}.0" {
    said.push(
      "The tempo was changed from {timing.file_tempo.to_fixed(1).replace(".0", "")} to {timing.tempo}."
    )
  }

  if sheet.has_drums { said.push("The drums are ignored.") }
  said
}
