import codec
import ./files { drums, file_of, held, named, typed, waltz }

fn names_in(file: [u8]) -> List<Text> { read_recording(file).parts.map(part => part.name) }

// A file of one track, whose bytes are given in hex.
fn with_track(hex: Str) -> List<u8> {
  body = codec.from_hex(hex.replace(" ", "")) else panic("that isn't hex")
  var file = file_of([[]])[..18].list()
  file.put_be32(u32(body.size))
  file + body
}

// The start, end and pitch of each note of such a file's first part.
fn notes_in(hex: Str) -> List<(Int, Int, Int)> {
  notes = read_recording(with_track(hex)).parts[0].notes
  notes.map(note => (note.start, note.end(), note.pitch)).sorted()
}

test "a file's parts are its tracks' channels, apart from the drums" {
  recording = read_recording(waltz())
  expect recording.parts.map(part => (part.name, part.notes.size)) == [("Flute", 5), ("Piano", 10)]
  expect recording.parts[0].notes[0] == Note { start: 1440, length: 480, pitch: 67 }
  expect recording.tempos == [(0, 666_666)]
  expect recording.meters == [(0, Signature { count: 3, halvings: 2 })]
  expect recording.has_drums and recording.end == 5760

  single = read_recording(waltz(format: 0))
  expect single.parts.map(part => part.name) == ["Flute, channel 1", "Piano, channel 2"]
  expect single.parts.map(part => part.notes) == recording.parts.map(part => part.notes)
}

test "every part has a name of its own" {
  note = typed("C4")
  tracks = [note, named("Oboe ") + note, named("Oboe") + note, note + typed("D4", channel: 4)]
  expect names_in(file_of(tracks))
    == ["Track 1", "Oboe", "Oboe (2)", "Track 4, channel 1", "Track 4, channel 5"]
  expect names_in(with_track("00ff0306 466cfb746500 00903c40")) == ["Flûte"]
  expect names_in(with_track("00c028 00903c40")) == ["Violin"]
}

test "running status, silent note-ons and other messages are read" {
  expect notes_in("00903c40 0a3c00 003e40 00f0027ef7 00d010 00b04000 00e00040 8100803e00 00ff2f00")
    == [(0, 10, 60), (10, 138, 62)]
}

test "each release ends the right note" {
  // These overlap, are doubled, lack a release, and have one too many.
  expect notes_in("00903c40 083c40 023c00 0a3c00") == [(0, 10, 60), (8, 20, 60)]
  expect notes_in("00903c40 003c40 0a3c00 0a3c40 0a3c00")
    == [(0, 10, 60), (0, 10, 60), (20, 30, 60)]
  expect notes_in("00903c40 0a3c40 003c00 0aff2f00") == [(0, 10, 60), (10, 20, 60)]
  expect notes_in("00903c00 053c40 053c00") == [(5, 10, 60)]
}

test "a chunk of an unknown kind is skipped, and so is whatever follows the tracks" {
  file = waltz()
  padded = concat([file[..14], "XFIH", [0, 0, 0, 2, 1, 2], file[14..], "junk"])
  expect read_recording(padded) == read_recording(file)
}

test "a file that can't be used is refused for the right reason" {
  expect read_recording("These are the words.") fails Refusal.not_midi
  expect read_recording("") fails Refusal.not_midi
  expect read_recording(file_of([drums()])) fails Refusal.no_notes
  expect read_recording(file_of([])) fails Refusal.no_notes
  expect read_recording(file_of([typed("C4")], format: 2)) fails Refusal.other_format
  for division in [0, 0x8001, 0xE700] {
    expect read_recording(
      file_of([held([60], 0, 1)], division: u16(division))
    ) fails Refusal.damaged
  }

  for hex in [
    "003c40", "00903c", "00903c80", "8080808000903c40", "00ff0305 41", "00ff5103000000", "00f4",
  ] {
    expect read_recording(with_track(hex)) fails Refusal.damaged
  }
}

test "a file that's cut short anywhere is damaged" {
  file = waltz()
  for size in 4..file.size { expect read_recording(file[..size]) fails Refusal.damaged }
}

test "a file can have 2 MB, and no more" {
  var file = waltz()
  file.grow_by(2_097_152 - file.size, 0)
  expect read_recording(file).parts.size == 2
  expect read_recording(file + [0]) fails Refusal.too_large
}
