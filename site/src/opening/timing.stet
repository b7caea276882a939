// Chooses a file's meter and tempo, and brings its times onto the page's ticks.
import ../music/melody { Note, quarter_beat, third_beat, ticks_per_beat }
import ../music/song { Meter, Tempo }
import ./reader { Recording }

// 6/8 has a count of 6, and its whole note is halved 3 times.
pub data Signature { count: Int, halvings: Int }

// Times are measured in specks, which are small enough for a pulse and a tick to be whole numbers
// of them.
const specks_per_pulse = 24_000

pub type TickSize = Int where it >= 1

// `lead_in` is the rest in front of a pickup, in specks. `file_tempo` counts the page's beats, and
// hasn't been rounded.
pub data Timing {
  signature: Signature,
  beats_per_bar: Meter,
  tempo: Tempo,
  file_tempo: F64,
  tick_size: TickSize,
  lead_in: Int,
  meter_changes: Bool,
  tempo_changes: Bool,
}

const four_four = Signature { count: 4, halvings: 2 }

pub fn timing_of(recording: Recording) -> Timing {
  meters = lengths_of(recording.meters, four_four, recording.end)
  tempos = lengths_of(recording.tempos, 500_000, recording.end)
  (signature, micros) = (longest(meters), longest(tempos))

  // This is in thousandths of a pulse.
  quarter_note = match recording.division {
    :metrical(pulses) => pulses * 1000
    :timecode(pulses) => max(pulses * micros / 100_000, 1)
  }

  tick_size = quarter_note * signature.eighths_per_beat()
  beats_per_bar = signature.whole_beats() else 4
  file_tempo = 120e6 / F64(micros * signature.eighths_per_beat())

  first_bar = first_bar_of(recording.meters, quarter_note)
  is_pickup = tick_size <= first_bar < signature.bar_size(quarter_note)
  bar_size = beats_per_bar * ticks_per_beat * tick_size
  Timing {
    signature,
    beats_per_bar,
    tempo: file_tempo.round().to_int_clamped(50, 200),
    file_tempo,
    tick_size,
    lead_in: if is_pickup { (-first_bar).floor_mod(bar_size) } else { 0 },
    meter_changes: has_other_meter(recording, if is_pickup { first_bar } else { 0 }, signature),
    tempo_changes: tempos.size > 1,
  }
}

// How many pulses each value is in force for, from the time `from` on. Of several changes at one
// time, the last counts. A file that takes no time has just the value that it ends on.
fn lengths_of<T: Key + Copy>(
  changes: [(Int, T)],
  first: T,
  end: Int,
  from: Int = 0,
) -> Map<T, Int> {
  var lengths = Map<T, Int>(), current: T = first, since = from
  for (time, next) in changes.sorted_by(change => change.0) {
    if time > since { lengths.get_or_insert(current, 0) += time - since }
    current = next
    since = max(time, since)
  }

  if end > since or lengths.is_empty() { lengths.get_or_insert(current, 0) += end - since }
  lengths
}

// The earlier wins a tie.
fn longest<T: Key + Copy>(lengths: Map<T, Int>) -> T {
  lengths.keys().max_by(value => lengths.get(value) else 0) else panic("one is always in force")
}

fn has_other_meter(recording: Recording, after_specks: Int, signature: Signature) -> Bool {
  from = after_specks.ceil_div(specks_per_pulse)
  lengths_of(recording.meters, four_four, recording.end, from: from).keys() != [signature]
}

// The first bar's specks. It ends early if another meter is given before it's over.
fn first_bar_of(meters: [(Int, Signature)], quarter_note: Int) -> Int {
  full = (meters.last_where(change => change.0 == 0)?.1 else four_four).bar_size(quarter_note)
  next = meters.map(change => change.0).filter(time => time > 0).min() else return full
  min(full, next * specks_per_pulse)
}

fn Signature.bar_size(self, quarter_note: Int) -> Int {
  (@count * 4 * 24 * quarter_note) >> min(@halvings, 63)
}

fn Signature.eighths_per_beat(self) -> Int {
  match (@count, @halvings) {
    (3 | 5, 3) => 1
    (6 | 9 | 12, 3) => 3
    else => 2
  }
}

// It's none for a meter that has to be counted in fours.
pub fn Signature.whole_beats(self) -> Meter? {
  if @halvings > 10 { return none }
  (eighths, per_beat) = (@count * 8, @eighths_per_beat() << @halvings)
  if eighths % per_beat == 0 { Meter.of(eighths / per_beat) } else { none }
}

pub fn Timing.ticks_per_bar(self) -> Int { @beats_per_bar * ticks_per_beat }

fn Timing.specks(self, pulses: Int) -> Int { pulses * specks_per_pulse + @lead_in }

pub fn Timing.tick_at(self, pulses: Int) -> Int { snap(@specks(pulses), @tick_size) }

// A note on the page's ticks, and whether its start or its end had to move to get there.
pub data Placed { note: Note, is_moved: Bool } where note.start >= 0 and note.length >= 1

pub fn Timing.place(self, note: Note) -> Placed {
  spec from = note.start * specks_per_pulse + @lead_in
  spec to = from + note.length * specks_per_pulse
  claim result.note.pitch == note.pitch and result.note.length >= 1
  claim result.is_moved
    == (result.note.start * @tick_size != from
      or (result.note.start + result.note.length) * @tick_size != to)
  claim if from % @tick_size == 0 and to % @tick_size == 0 and from < to { not result.is_moved }

  start = @tick_at(note.start)
  end = max(@tick_at(note.end()), start + 1)
  Placed {
    note: Note { start, length: end - start, pitch: note.pitch },
    is_moved: start * @tick_size != @specks(note.start) or end * @tick_size != @specks(note.end()),
  }
}

// The tick for a time. One that's between ticks goes to the nearest quarter or third of a beat.
fn snap(specks: Int, tick_size: TickSize) -> Int {
  claim if specks % tick_size == 0 { result * tick_size == specks } else { is_usual(result) }
  claim every other: Int {
    (gap, other_gap) = ((result * tick_size - specks).abs(), (other * tick_size - specks).abs())
    if is_usual(other) { gap < other_gap or (gap == other_gap and result <= other) }
  }

  if specks % tick_size == 0 { return specks / tick_size }
  tick = specks.floor_div(tick_size)
  (quarter, third) = (tick - tick.floor_mod(quarter_beat), tick - tick.floor_mod(third_beat))
  (before, after) = (max(quarter, third), min(quarter + quarter_beat, third + third_beat))
  if specks - before * tick_size <= after * tick_size - specks { before } else { after }
}

spec fn is_usual(tick: Int) -> Bool { tick % 3 == 0 or tick % 4 == 0 }
