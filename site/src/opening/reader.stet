// Reads a Standard MIDI File as it stands. Times here are in the file's own pulses.
import ../music/melody { Note }
import ./instruments { instrument_name }
import ./timing { Signature }

pub const max_file_size = 2 * 1024 * 1024

pub table Refusal | reason: Str {
  too_large       | "It's over 2 MB."
  unreadable      | "The browser couldn't read it."
  not_midi        | "It isn't a MIDI file."
  other_format    | "Only MIDI files of format 0 or 1 can be opened."
  damaged         | "It's damaged, or part of it is missing."
  no_notes        | "It has no pitched notes, and drums are ignored."
}

// One channel of one track. A note may have no length.
pub data FilePart { name: Text, notes: List<Note> }

// A file counts its pulses to a quarter note, or else to a hundred seconds.
pub type Division = metrical(Int) | timecode(Int)

// A tempo is the microseconds in a quarter note. Each tempo and meter comes after its time.
pub data Recording {
  division: Division,
  parts: List<FilePart> = [],
  tempos: List<(Int, Int)> = [],
  meters: List<(Int, Signature)> = [],
  has_drums: Bool = false,
  end: Int = 0,
}

const drum_channel = 9

pub fn read_recording(file: [u8]) -> Recording {
  claim if succeeds { file.size <= max_file_size and not result.parts.is_empty() }

  if file.size > max_file_size { fail Refusal.too_large }
  if not file.starts_with("MThd") { fail Refusal.not_midi }
  var chunks = Cursor { bytes: file }
  var header = chunks.chunk().1
  (format, track_count, division) = (header.number(2), header.number(2), header.number(2))
  if format > 1 { fail Refusal.other_format }

  var recording = Recording { division: read_division(division) }, tracks_read = 0
  while tracks_read < track_count {
    (is_track, body) = chunks.chunk()
    if not is_track { continue }
    tracks_read += 1
    recording.add(read_track(body), tracks_read, track_count == 1)
  }

  if recording.parts.is_empty() { fail Refusal.no_notes }
  tell_apart(edit recording.parts)
  recording
}

// Timecode has its frames a second, negated, and then the pulses in a frame.
fn read_division(word: Int) -> Division {
  if 0 < word < 0x8000 { return :metrical(word) }
  (frames, pulses) = (256 - word / 256, word % 256)
  if frames is not (24 | 25 | 29 | 30) or pulses == 0 { fail Refusal.damaged }
  :timecode(pulses * if frames == 29 { 2997 } else { frames * 100 })
}

data Cursor { bytes: [u8], at: Int = 0 }

fn Cursor.peek(self) -> Int { Int(@bytes.get(@at) else fail Refusal.damaged) }

fn Cursor.number(edit self, size: Int) -> Int {
  var number = 0
  for _ in 0..size {
    number = number * 256 + @peek()
    @at += 1
  }

  number
}

fn Cursor.data_byte(edit self) -> Int {
  byte = @number(1)
  if byte >= 0x80 { fail Refusal.damaged }
  byte
}

// Seven bits to a byte, in four bytes at most.
fn Cursor.variable_length(edit self) -> Int {
  var number = 0
  for _ in 0..4 {
    byte = @number(1)
    number = number * 0x80 + byte % 0x80
    if byte < 0x80 { return number }
  }

  fail Refusal.damaged
}

fn Cursor.next(edit self, size: Int) -> Cursor {
  if size > @bytes.size - @at { fail Refusal.damaged }
  @at += size
  Cursor { bytes: @bytes[@at - size..@at] }
}

// Whether the next chunk is a track, and what's in it.
fn Cursor.chunk(edit self) -> (Bool, Cursor) {
  is_track = @next(4).bytes.starts_with("MTrk")
  size = @number(4)
  (is_track, @next(size))
}

// A key going down or coming up.
data Stroke { time: Int, is_down: Bool }

// `strokes` are listed by channel and then by pitch, and `programs` has each channel's first.
data Track {
  name: Text = "",
  instrument: Text = "",
  programs: Map<Int, Int> = Map(),
  strokes: Map<Int, Map<Int, List<Stroke>>> = Map(),
  tempos: List<(Int, Int)> = [],
  meters: List<(Int, Signature)> = [],
  now: Int = 0,
}

fn read_track(take events: Cursor) -> Track {
  var track = Track {}, running_status = 0
  while events.at < events.bytes.size {
    track.now += events.variable_length()
    status = if events.peek() < 0x80 { running_status } else { events.number(1) }
    match status {
      0x80..=0xEF => {
        running_status = status
        track.read_message(status / 16, status % 16, edit events)
      }
      0xF0 | 0xF7 => {
        size = events.variable_length()
        _ = events.next(size)
      }
      0xFF => {
        (kind, size) = (events.number(1), events.variable_length())
        if kind == 0x2F { break }
        track.read_meta(kind, events.next(size))
      }
      else => fail Refusal.damaged
    }
  }

  track
}

fn Track.read_message(edit self, kind: Int, channel: Int, edit events: Cursor) {
  first = events.data_byte()
  second = if kind is 0xC | 0xD { 0 } else { events.data_byte() }
  if kind == 0xC and not @programs.has(channel) { @programs[channel] = first }
  if kind is 0x8 | 0x9 {
    stroke = Stroke { time: @now, is_down: kind == 0x9 and second > 0 }
    @strokes.get_or_insert(channel, Map()).get_or_insert(first, []).push(stroke)
  }
}

fn Track.read_meta(edit self, kind: Int, take body: Cursor) {
  match kind {
    0x03 if @name.is_empty() => @name = text_of(body.bytes)
    0x04 if @instrument.is_empty() => @instrument = text_of(body.bytes)
    0x51 => {
      micros = body.number(3)
      if micros == 0 { fail Refusal.damaged }
      @tempos.push((@now, micros))
    }
    0x58 => @meters.push((@now, Signature { count: body.number(1), halvings: body.number(1) }))
    else => {}
  }
}

// Older files are mostly in Latin-1, and some end a name with a zero.
fn text_of(bytes: [u8]) -> Text {
  name = bytes.cut(0).0
  text: Text = name.utf8() else name.map(byte => "{Char(byte)}").join("")
  text.trim()
}

fn Recording.add(edit self, track: Track, number: Int, is_alone: Bool) {
  @tempos += track.tempos
  @meters += track.meters
  @end = max(@end, track.now)
  for channel in track.strokes.keys().sorted() {
    var notes = List<Note>()
    for pitch, strokes in track.strokes.get(channel) else panic("that's one of its keys") {
      notes.append(notes_from(strokes, pitch, track.now))
    }

    if notes.is_empty() { continue }
    if channel == drum_channel {
      @has_drums = true
    } else {
      @parts.push(FilePart { name: track.name_for(channel, number, is_alone), notes })
    }
  }
}

// A release ends the oldest note on its key. If the key has too few releases for that, each ends
// all that began before it. A note that's never released lasts to the end of its track.
fn notes_from(strokes: [Stroke], pitch: Int, track_end: Int) -> List<Note> {
  lacks_releases = 2 * strokes.count(stroke => stroke.is_down) > strokes.size
  var notes = List<Note>(), ended = 0
  for stroke in strokes {
    if stroke.is_down {
      notes.push(Note { start: stroke.time, length: track_end - stroke.time, pitch })
      continue
    }

    while ended < notes.size {
      notes[ended].length = stroke.time - notes[ended].start
      ended += 1
      if not lacks_releases or notes.get(ended)?.start == stroke.time { break }
    }
  }

  notes
}

// A track that has all of a file's channels is named for the song, so their instruments come first.
fn Track.name_for(self, channel: Int, number: Int, is_alone: Bool) -> Text {
  program = @programs.get(channel).map(instrument_name) else ""
  is_shared = @strokes.size > 1
  names = if is_shared and is_alone {
    [program, @name, @instrument]
  } else {
    [@name, @instrument, program]
  }

  name = names.first_where(it => not it.is_empty()) else "Track {number}"
  if is_shared { "{name}, channel {channel + 1}" } else { name }
}

fn tell_apart(edit parts: List<FilePart>) {
  var seen = Map<Text, Int>()
  for edit part in parts {
    count = (seen.get(part.name) else 0) + 1
    seen[part.name] = count
    if count > 1 { part.name = "{part.name} ({count})" }
  }
}
