// Finds the melody in a part that may play several notes at once, and fits a stretch of it to a
// tune.
import ../music/melody { Note, highest_pitch, is_in_order, lowest_pitch }
import ../music/ring { octave }
import ./timing { Placed }

// `moved` and `shortened` are among `notes`. `doubles` repeat a note, whether or not that's kept.
pub type TopLine {
  pub readonly notes: List<Note> = [],
  pub readonly moved: List<Note> = [],
  pub readonly shortened: List<Note> = [],
  pub readonly left_out: List<Note> = [],
  pub readonly doubles: List<Note> = [],
}

// Of notes that start together, this puts the highest first, and the longest of those.
pub fn in_playing_order(take part: List<Placed>) -> List<Placed> {
  part.sort_by(it => (it.note.start, -it.note.pitch, -it.note.length, it.is_moved))
  part
}

// The part has to be in playing order.
pub fn top_line(part: [Placed]) -> TopLine {
  is_covered = covered_at_midpoints(part.map(it => it.note))
  var line = TopLine {}, kept = List<Placed>()
  for i, placed in part {
    note = placed.note
    starts_with_another = i > 0 and part[i - 1].note.start == note.start
    if starts_with_another and part[i - 1].note.pitch == note.pitch {
      line.doubles.push(note)
    } else if starts_with_another or is_covered[i] {
      line.left_out.push(note)
    } else {
      kept.push(placed)
    }
  }

  for i, placed in kept {
    end = min(placed.note.end(), kept.get(i + 1)?.note.start else placed.note.end())
    note = Note { ..placed.note, length: end - placed.note.start }
    line.notes.push(note)
    if placed.is_moved { line.moved.push(note) }
    if note != placed.note { line.shortened.push(note) }
  }

  line
}

fn midpoint(note: Note) -> Int { note.start + note.length / 2 }

// For each note, whether a higher one sounds at its midpoint. This goes through the midpoints in
// order, and keeps the note of each pitch that has begun and will last longest.
fn covered_at_midpoints(notes: [Note]) -> List<Bool> {
  var is_covered = List.filled(notes.size, false), lasting = Map<Int, Note>(), begun = 0
  for i in List.filled_by(notes.size, i => i).sorted_by(i => midpoint(notes[i])) {
    middle = midpoint(notes[i])
    while begun < notes.size and notes[begun].start <= middle {
      next = notes[begun]
      if next.end() > (lasting.get(next.pitch)?.end() else 0) { lasting[next.pitch] = next }
      begun += 1
    }

    is_covered[i] =
      lasting.any((_, other) => other.pitch > notes[i].pitch and other.sounds_at(middle))
  }

  is_covered
}

// The ticks from `from` up to `to`.
pub data Stretch { from: Int, to: Int }

pub fn Stretch.has_start_of(self, note: Note) -> Bool { @from <= note.start < @to }

// A stretch of a line, which starts at 0 and has been moved by `octaves`. `outside` are the line's
// notes that are still out of range.
pub data Fitted { notes: List<Note>, octaves: Int, outside: List<Note> }

pub fn fit(line: [Note], stretch: Stretch) -> Fitted {
  chosen = line.filter(note => stretch.has_start_of(note))
  octaves = octaves_to_fit(chosen.map(note => note.pitch))
  notes = chosen.filter(note => is_in_range(note.pitch + octaves * octave)).map(note => Note {
    start: note.start - stretch.from,
    length: min(note.end(), stretch.to) - note.start,
    pitch: note.pitch + octaves * octave,
  })

  outside = chosen.filter(note => not is_in_range(note.pitch + octaves * octave))
  Fitted { notes, octaves, outside }
}

pub fn is_in_range(pitch: Int) -> Bool { lowest_pitch <= pitch <= highest_pitch }

// The shortest move that brings every pitch into range, or 0 if none does.
fn octaves_to_fit(pitches: [Int]) -> Int {
  (low, high) = (pitches.min() else return 0, pitches.max() else return 0)
  (least, most) = ((lowest_pitch - low).ceil_div(octave), (highest_pitch - high).floor_div(octave))
  if least <= most { 0.clamp(least, most) } else { 0 }
}
