// What's chosen for a file until someone chooses otherwise.
import ./sheet { Choices, Sheet, SheetPart }

pub fn first_choices(sheet: Sheet) -> Choices {
  scores = sheet.parts.map(part => likeness_to_melody(part, sheet))
  melody = scores.find_where(score => score == scores.max()) else panic("a file has a part")
  (first_bar, last_bar) = suggested_bars(sheet, melody)
  Choices { melody, gives_chords: List.filled(sheet.parts.size, true), first_bar, last_bar }
}

const melody_words = ["melod", "vocal", "voice", "lead", "soprano", "tune"]

// A melody is high, though not shrill, has one note at a time, and plays for much of the song.
// Each is weighed in semitones, and a telling name outweighs most of them.
fn likeness_to_melody(part: SheetPart, sheet: Sheet) -> Int {
  line = part.line.notes
  height = min(line.sum(note => note.pitch) / line.size, 76)
  singleness = 48 * line.size / (line.size + part.line.left_out.size)
  presence =
    line.sum(note => note.length) / (sheet.bars * sheet.timing.ticks_per_bar()).ceil_div(36)
  is_named = melody_words.any(word => part.name.lower_ascii().contains(word))
  height + singleness + presence + if is_named { 48 } else { 0 }
}

// The bars that a part's melody starts and ends in.
pub fn melody_bars(sheet: Sheet, melody: Int) -> (Int, Int) {
  (line, bar) = (sheet.parts[melody].line.notes, sheet.timing.ticks_per_bar())
  (line[0].start / bar + 1, line[line.size - 1].end().ceil_div(bar))
}

// From the melody's entry to its end, or as far as fits.
pub fn suggested_bars(sheet: Sheet, melody: Int) -> (Int, Int) {
  (first, end) = melody_bars(sheet, melody)
  var last = min(end, first + sheet.most_bars() - 1)
  while last > first and not can_take(sheet, melody, first, last) { last -= 1 }

  (first, last)
}

pub fn can_take(sheet: Sheet, melody: Int, first_bar: Int, last_bar: Int) -> Bool {
  _ = sheet.melody_in(sheet.parts[melody].line, first_bar, last_bar) catch _ { return false }
  true
}
