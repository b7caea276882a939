import ./files { Event, file_of, held, meter, tempo }
import ./reader { read_recording }

// The timing of a file that lasts this many quarter notes.
fn timing_with(events: List<Event>, quarters: Int = 48) -> Timing {
  timing_of(read_recording(file_of([events, held([60], 0, quarters * 480)])))
}

// The beats in a bar and the tempo, for a meter at 90 quarter notes a minute.
fn counted(count: u8, halvings: u8) -> (Int, Int) {
  timing = timing_with(meter(count, halvings) + tempo(90))
  expect timing.lead_in == 0 and not timing.meter_changes and not timing.tempo_changes
  (timing.beats_per_bar, timing.tempo)
}

test counted {
  2, 2   => (2, 90)
  6, 2   => (6, 90)
  2, 1   => (4, 90)
  3, 1   => (6, 90)
  3, 3   => (3, 180)
  5, 3   => (5, 180)
  4, 3   => (2, 90)
  6, 3   => (2, 60)
  9, 3   => (3, 60)
  12, 3  => (4, 60)
  12, 4  => (3, 90)
  1, 2   => (4, 90)
  7, 2   => (4, 90)
  7, 3   => (4, 90)
  4, 1   => (4, 90)
  0, 2   => (4, 90)
  3, 255 => (4, 90)
}

test "with no meter or tempo, it's 4/4 at 120" {
  timing = timing_with([])
  expect (timing.beats_per_bar, timing.tempo, timing.lead_in) == (4, 120, 0)
}

test "the tempo is rounded, and brought within 50 to 200" {
  expect [30, 50, 133, 200, 400].map(it => timing_with(tempo(it)).tempo) == [50, 50, 133, 200, 200]
  expect [100, 101].map(it => timing_with(meter(6, 3) + tempo(it)).tempo) == [67, 67]
}

test "what lasts longest is added up over the file, and the earlier wins a tie" {
  timing = timing_with(tempo(80) + tempo(140, at: 14 * 480) + tempo(80, at: 34 * 480))
  expect timing.tempo == 80 and timing.tempo_changes
  expect timing_with(tempo(80) + tempo(140, at: 24 * 480)).tempo == 80
  expect timing_with(tempo(80) + tempo(140)).tempo == 140
  expect timing_with(tempo(80, at: 40 * 480)).tempo == 120

  later = timing_with(meter(4, 2) + meter(3, 2, at: 16 * 480))
  expect later.beats_per_bar == 3 and later.meter_changes and later.lead_in == 0
}

// The tick that a file starts on, and whether its meter is said to change.
fn start_with(meters: List<Event>) -> (Int, Bool) {
  timing = timing_with(meters)
  (timing.tick_at(0), timing.meter_changes)
}

test "a shorter first bar is filled out in front" {
  expect start_with(meter(1, 3) + meter(6, 3, at: 240)) == (20, false)
  expect start_with(meter(1, 2) + meter(4, 2, at: 480)) == (36, false)
  expect start_with(meter(3, 2) + meter(3, 2, at: 480)) == (24, false)
  expect start_with(meter(3, 2, at: 480)) == (24, false)
  expect start_with(meter(1, 2) + meter(7, 2, at: 480)) == (36, false)
  expect start_with(meter(3, 2) + meter(4, 2, at: 2880)) == (12, true)
  expect start_with(meter(5, 2) + meter(4, 2, at: 2400)) == (0, true)
  expect start_with(meter(3, 2, at: 2)).0 == 0
}

test "a file that's timed in frames goes by its tempo" {
  // That's 25 frames of 40 pulses, so a pulse is a millisecond.
  file = file_of([tempo(100) + held([60], 0, 6000)], division: 0xE728)
  timing = timing_of(read_recording(file))
  expect [600, 800, 6000].map(pulses => timing.tick_at(pulses)) == [12, 16, 120]
}

// A twelfth of a beat is 40 pulses.
fn tick_for(pulses: Int) -> Int { timing_with([]).tick_at(pulses) }

test tick_for {
  40   => 1
  41   => 0
  60   => 0
  61   => 3
  140  => 3
  141  => 4
  200  => 5
  201  => 6
  420  => 9
  421  => 12
  1115 => 28
}

test "a note lasts a twelfth at least" {
  placed = timing_with([]).place(Note { start: 470, length: each(0, 30), pitch: 60 })
  expect placed == Placed { note: Note { start: 12, length: 1, pitch: 60 }, is_moved: true }
}
