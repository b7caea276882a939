fn note(start: Int, length: Int, pitch: Int) -> Note { Note { start, length, pitch } }

fn after_putting(notes: [Note]) -> List<Note> {
  var melody = Melody()
  for each_note in notes { melody.put(each_note) }
  melody.notes
}

test "notes are kept in order of time" {
  expect after_putting([note(8, 4, 64), note(0, 4, 60)]) == [note(0, 4, 60), note(8, 4, 64)]
}

test "a new note shortens those that it overlaps, and replaces those that it covers" {
  expect after_putting([note(0, 4, 60), note(4, 2, 62), note(6, 6, 64), note(2, 6, 67)])
    == [note(0, 2, 60), note(2, 6, 67), note(8, 4, 64)]
  expect after_putting([note(0, 12, 60), note(4, 4, 62)]) == [note(0, 4, 60), note(4, 4, 62)]
}

test "a note that's out of range is refused" {
  expect after_putting([note(-1, 4, 60), note(0, 0, 60), note(0, 4, 47), note(2877, 4, 60)]) == []
  expect after_putting([note(2876, 4, 96)]) == [note(2876, 4, 96)]
}

test "a saved melody whose notes overlap can't be read" {
  saved = `{"notes":[{"start":0,"length":4,"pitch":60},{"start":START,"length":4,"pitch":62}]}`
  expect json.try_decode<Melody>(saved.replace("START", "4"))?.end() == 8
  expect json.try_decode<Melody>(saved.replace("START", "3")) is none
}

test "a full melody takes a note only in another's place" {
  var melody = Melody()
  for i in 0..960 { expect melody.put(note(2 * i, 2, 60)) }

  full = copy melody
  expect not melody.put(note(2000, 2, 62)) and not melody.put(note(1, 2, 62)) and melody == full
  expect melody.put(note(0, 3, 62))
  melody.replace(note(4, 2, 60), note(2000, 2, 64))
  expect melody.notes.size == 960 and melody.end() == 2002
}
