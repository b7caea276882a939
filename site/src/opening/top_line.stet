// Finds the melody in a part that may play several notes at once, and fits a stretch of it to a
// tune.
import ../music/melody { Note, highest_pitch, is_in_order, lowest_pitch }
import ../music/ring { octave }
import ./timing { Placed }

// `moved` and `shortened` are among `notes`. `doubles` repeat a note, whether or not that's kept.
pub type TopLine {
  pub readonly notes: List<Note> = [],
  pub readonly moved: List<Note> = [],
  pub readonly shortened: List<Note> = [],
  pub readonly left_out: List<Note> = [],
  pub readonly doubles: List<Note> = [],
}
  claim is_in_order(@notes)

// Of notes that start together, this puts the highest first, and the longest of those.
pub fn in_playing_order(take part: List<Placed>) -> List<Placed> {
  claim is_permutation(result, old part) and starts_in_order(result)

  part.sort_by(it => (it.note.start, -it.note.pitch, -it.note.length, it.is_moved))
  part
}

pub spec fn starts_in_order(part: [Placed]) -> Bool {
  every later in 0..part.size {
    every earlier in 0..later { part[earlier].note.start <= part[later].note.start }
  }
}

pub fn top_line(part: [Placed]) -> TopLine {
  proved require starts_in_order(part)
  spec played = part.map(it => it.note)
  claim if is_in_order(played) { result.notes == played and result.left_out.is_empty() }

  // No note is made up, or starts at another time, or lasts longer than it was played.
  claim every note in result.notes {
    any it in part {
      it.note.start == note.start and it.note.pitch == note.pitch and note.length <= it.note.length
    }
  }

  is_covered = covered_at_midpoints(part.map(it => it.note))
  var line = TopLine {}, kept = List<Placed>()
  for i, placed in part {
    invariant line.notes.is_empty() and (every it in kept { part[..i].has(it) })
    invariant every later in 0..kept.size {
      every earlier in 0..later { kept[earlier].note.start < kept[later].note.start }
    }

    invariant if is_in_order(played) { kept == part[..i] and line.left_out.is_empty() }

    note = placed.note
    starts_with_another = i > 0 and part[i - 1].note.start == note.start
    if starts_with_another and part[i - 1].note.pitch == note.pitch {
      line.doubles.push(note)
    } else if starts_with_another or is_covered[i] {
      line.left_out.push(note)
    } else {
      kept.push(placed)
    }
  }

  for i, placed in kept {
    invariant line.notes.size == i and (not is_in_order(played) or line.left_out.is_empty())
    invariant every done in 0..i {
      (was, now) = (kept[done].note, line.notes[done])
      room = if done + 1 < kept.size { kept[done + 1].note.start - was.start } else { was.length }
      now.start == was.start and now.pitch == was.pitch and now.length == min(was.length, room)
    }

    end = min(placed.note.end(), kept.get(i + 1)?.note.start else placed.note.end())
    note = Note { ..placed.note, length: end - placed.note.start }
    line.notes.push(note)
    if placed.is_moved { line.moved.push(note) }
    if note != placed.note { line.shortened.push(note) }
  }

  line
}

fn midpoint(note: Note) -> Int { note.start + note.length / 2 }

spec fn is_under_another(note: Note, notes: [Note]) -> Bool {
  any other in notes {
    other.pitch > note.pitch
      and other.start <= note.start + note.length / 2 < other.start + other.length
  }
}

// For each note, whether a higher one sounds at its midpoint. This goes through the midpoints in
// order, and keeps the note of each pitch that has begun and will last longest.
fn covered_at_midpoints(notes: [Note]) -> List<Bool> {
  claim result.size == notes.size
  claim every i in 0..notes.size { not result[i] or is_under_another(notes[i], notes) }

  var is_covered = List.filled(notes.size, false), lasting = Map<Int, Note>(), begun = 0
  for i in List.filled_by(notes.size, i => i).sorted_by(i => midpoint(notes[i])) {
    invariant is_covered.size == notes.size and every _, note in lasting { notes.has(note) }

    middle = midpoint(notes[i])
    while begun < notes.size and notes[begun].start <= middle {
      next = notes[begun]
      if next.end() > (lasting.get(next.pitch)?.end() else 0) { lasting[next.pitch] = next }
      begun += 1
    }

    is_covered[i] =
      lasting.any((_, other) => other.pitch > notes[i].pitch and other.sounds_at(middle))
  }

  is_covered
}

// The ticks from `from` up to `to`.
pub data Stretch { from: Int, to: Int }

pub fn Stretch.has_start_of(self, note: Note) -> Bool { @from <= note.start < @to }

// A stretch of a line, which starts at 0 and has been moved by `octaves`. `outside` are the line's
// notes that are still out of range.
pub data Fitted { notes: List<Note>, octaves: Int, outside: List<Note> }

pub fn fit(line: [Note], stretch: Stretch) -> Fitted {
  proved require is_in_order(line)
  claim is_in_order(result.notes)
  claim every note in result.notes {
    is_in_range(note.pitch) and note.start + note.length <= stretch.to - stretch.from
  }

  claim if lies_within(line, stretch) { is_moved_back(line, result.notes, stretch.from) }

  chosen = line.filter(note => stretch.has_start_of(note))
  octaves = octaves_to_fit(chosen.map(note => note.pitch))
  notes = chosen.filter(note => is_in_range(note.pitch + octaves * octave)).map(note => Note {
    start: note.start - stretch.from,
    length: min(note.end(), stretch.to) - note.start,
    pitch: note.pitch + octaves * octave,
  })

  outside = chosen.filter(note => not is_in_range(note.pitch + octaves * octave))
  Fitted { notes, octaves, outside }
}

// Whether all of a line is in a stretch, and between C3 and C7.
pub spec fn lies_within(line: [Note], stretch: Stretch) -> Bool {
  every note in line {
    stretch.from <= note.start and note.start + note.length <= stretch.to and 48 <= note.pitch <= 96
  }
}

// Whether `notes` are the line's, note for note, but this many ticks earlier.
pub spec fn is_moved_back(line: [Note], notes: [Note], ticks: Int) -> Bool {
  notes.size == line.size
    and (every i in 0..line.size {
      notes[i].start == line[i].start - ticks
        and notes[i].length == line[i].length
        and notes[i].pitch == line[i].pitch
    })
}

fn is_in_range(pitch: Int) -> Bool { lowest_pitch <= pitch <= highest_pitch }

// The shortest move that brings every pitch into range, or 0 if none does.
fn octaves_to_fit(pitches: [Int]) -> Int {
  claim result == 0 or fits_when_moved(pitches, result)
  claim every other: Int {
    if fits_when_moved(pitches, other) {
      fits_when_moved(pitches, result) and result.abs() <= other.abs()
    }
  }

  (low, high) = (pitches.min() else return 0, pitches.max() else return 0)
  (least, most) = ((lowest_pitch - low).ceil_div(octave), (highest_pitch - high).floor_div(octave))
  if least <= most { 0.clamp(least, most) } else { 0 }
}

spec fn fits_when_moved(pitches: [Int], octaves: Int) -> Bool {
  every pitch in pitches { 48 <= pitch + 12 * octaves <= 96 }
}
