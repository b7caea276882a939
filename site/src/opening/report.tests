import ./files { by_hand, file_of, held, long_bass, meter, tempo, typed, waltz }
import ./sheet { read_sheet }
import ./suggestions { first_choices }

fn report_on(file: [u8], bars: (Int, Int)? = none) -> List<Text> {
  sheet = read_sheet("", file)
  choices = first_choices(sheet)
  (first_bar, last_bar) = bars else (choices.first_bar, choices.last_bar)
  report(sheet, Choices { ..choices, first_bar, last_bar })
}

const untouched = "No melody notes were moved in time or left out."

test "notes that were moved or left out are counted" {
  expect report_on(waltz()) == [untouched, "The drums are ignored."]
  expect report_on(by_hand()) == ["5 melody notes were moved in time, and 2 left out."]
  expect report_on(file_of([typed("E5:4 | C5:4") + typed("C3:.5 G3:.5 ".repeat(8))]))
    == ["0 melody notes were moved in time, and 16 left out."]
}

test "only the chosen bars' notes are counted" {
  file =
    file_of([held([60, 64], 10, 1920) + held([55, 60, 64], 1930, 3840) + held([72], 5760, 6240)])
  expect report_on(file, bars: (2, 2)) == ["1 melody note was moved in time, and 2 left out."]
  expect report_on(file, bars: (3, 3)) == [untouched, "These bars have no melody."]
}

test "a move by octaves is reported, and so is what doesn't fit" {
  raised = "The melody was raised an octave, to fit C3 to C7."
  expect report_on(long_bass()) == [
    untouched,
    raised,
    "The rest doesn't fit. The melody goes on to bar 100, and a tune can have 240 beats and 960 notes.",
  ]
  expect report_on(long_bass(), bars: (90, 91)) == [untouched, raised]
  expect report_on(file_of([typed("C7", octaves: 2)]))
    == [untouched, "The melody was lowered 2 octaves, to fit C3 to C7."]
  expect report_on(file_of([held([30], 10, 480) + held([90], 480, 960)])) == [
    "0 melody notes were moved in time, and 1 left out.",
    "No move by octaves fits the melody into C3 to C7, so that leaves out 1 note.",
  ]
}

test "notes that were shortened, cut or doubled are reported" {
  expect report_on(file_of([held([60], 0, 600) + held([62, 62], 480, 2400)]), bars: (1, 1)) == [
    untouched,
    "1 note had to end sooner, to make way for the next.",
    "The last note was cut at the end of the last bar.",
    "1 note only doubled another, and didn't count.",
  ]
}

test "changes to the meter and the tempo are reported" {
  tune = typed("C4:40")
  expect report_on(file_of([tune + tempo(100) + meter(1, 3) + meter(6, 3, at: 240)]))[1..] == [
    "The first bar is a pickup, and has a rest in front.",
    "A bar of 6/8 is counted as 2 beats.",
    "The tempo was changed from 66.7 to 67.",
  ]
  expect report_on(file_of([tune + tempo(240, at: 1920) + meter(7, 3, at: 1920)]))[1..] == [
    "The meter changes. The one that lasts longest is used throughout.",
    "The file's meter isn't 2 to 6 whole beats, so it's counted in fours.",
    "The tempo changes. The one that lasts longest is used throughout.",
    "The tempo was changed from 240 to 200.",
  ]
}
