// Where things go on a piano roll, in percent of its width and height.
import ../music/melody { Note, highest_pitch, lowest_pitch, max_ticks, ticks_per_beat }
import ../music/song { Tune }

// The roll has a row for each pitch from `low` to `high`.
pub data Frame { low: Int, high: Int, ticks: Int }

const fewest_rows = 17

// Leaves `margin` rows above and below the notes, and more if there would be few rows.
pub fn Frame.around(notes: [Note], ticks: Int, margin: Int) -> Frame {
  claim every note in notes { result.low + margin <= note.pitch <= result.high - margin }
  claim result.ticks == ticks

  pitches = notes.map(note => note.pitch)
  (low, high) = ((pitches.min() else 60) - margin, (pitches.max() else 72) + margin)
  extra = max(fewest_rows - (high - low + 1), 0)
  Frame { low: low - extra / 2, high: high + extra.ceil_div(2), ticks }
}

// Paper to draw on has G3 to A5 and 32 beats at least, so it seldom shifts when a note is added. It
// always has room for a little more, as far as a melody can go.
pub fn Frame.for_writing(tune: Tune) -> Frame {
  pitches = tune.melody.notes.map(note => note.pitch)
  bars = max(tune.bars() + 2, (32 * ticks_per_beat).ceil_div(tune.ticks_per_bar()))
  Frame {
    low: ((pitches.min() else highest_pitch) - 2).clamp(lowest_pitch, 55),
    high: ((pitches.max() else lowest_pitch) + 2).clamp(81, highest_pitch),
    ticks: min(bars * tune.ticks_per_bar(), max_ticks),
  }
}

// The pitch of the nearest row, to a point that's this part of the way down.
pub fn Frame.pitch_at(self, part: F64) -> Int {
  @high - (part * F64(@rows())).floor().to_int_clamped(0, @rows() - 1)
}

pub fn Frame.rows(self) -> Int { @high - @low + 1 }

pub fn Frame.x(self, tick: Int) -> F64 { 100.0 * F64(tick) / F64(@ticks) }

pub fn Frame.row_height(self) -> F64 { 100.0 / F64(@rows()) }

pub fn Frame.top(self, pitch: Int) -> F64 { F64(@high - pitch) * @row_height() }

pub fn Frame.middle(self, pitch: Int) -> F64 { @top(pitch) + @row_height() / 2.0 }

// A line through the middles of the notes, as an SVG polyline's points.
pub fn Frame.outline(self, notes: [Note]) -> Text {
  points = notes.map(note => {
    x = (@x(note.start) + @x(note.end())) / 2.0
    "{x.to_fixed(2)},{@middle(note.pitch).to_fixed(2)}"
  })

  points.join(" ")
}

test "a frame has room for its notes, and places them" {
  notes = [Note { start: 0, length: 4, pitch: 60 }, Note { start: 4, length: 12, pitch: 75 }]
  frame = Frame.around(notes, 16, 2)
  expect frame == Frame { low: 58, high: 77, ticks: 16 }
  expect frame.outline(notes) == "12.50,87.50 62.50,12.50"
  expect Frame.around(notes[..1], 16, 2) == Frame { low: 52, high: 68, ticks: 16 }
}
