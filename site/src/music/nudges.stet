// How far a melody's notes may be nudged from where the refit put them. The page's rules hold of
// nudged notes too, so a nudge that would break one isn't played. Pitches here are MIDI's.
import ./key { Key }
import ./line { follows, is_reversed }
import ./melody { Note }
import ./part { Part }
import ./ring { Direction, Ring, octave }
import ./roles { Anchors, Third, fifth }
import ./rules { has_no_peg_between, pitch_in_role }
import ./song { Song, Verse }

pub table Objection | reason: Str {
  no_such_note      | "The melody has no such note."
  as_written        | "A verse in the original scale has exactly the original notes."
  home              | "The home note stays home."
  too_far           | "No note moves an octave from where it's written."
  off_scale         | "Every note is on one of its verse's pegs."
  anchored          | "The tune's third and fifth stay on their pegs, except with Bend."
  bent_too_far      | "The tune's third and fifth can only step one peg aside."
  turns_step        | "A rise can't become a fall, nor a fall a rise, and a repeat stays a repeat."
  turns_join        | "The step from one verse into another can't turn round."
}

// A note that can't be where a nudge would put it. `verse` and `note` are positions.
pub data Clash { verse: Int, note: Int, objection: Objection }

// A refitted melody, its verses' nudges, and all that the rules go by.
pub type Leeway {
  pub readonly refit: Part,
  pub readonly verses: List<Verse>,
  pub readonly original: Key,
  pub readonly third: Third,
  pub readonly rings: List<Ring>,
  pub readonly may_bend: Bool,
}
  claim @verses.size == @refit.verses.size and @rings.size == @refit.verses.size
  claim every note in @refit.written { @original.has(note.pitch) }

pub fn Leeway.new(song: Song, refit: Part) -> Leeway {
  require refit.written == song.tune.melody.notes and refit.verses.size == song.verses.size

  (original, third) = (song.tune.original(), song.tune.third())
  Leeway {
    refit,
    verses: song.verses,
    original,
    third,
    rings: song.rings(),
    may_bend: song.method == :bend,
  }
}

// Rules 1, 2 and 5 to 8, for a note that isn't where the refit put it.
spec fn may_be_nudged_to(leeway: Leeway, verse: Int, written: Int, pitch: Int) -> Bool {
  (home, ring) = (leeway.original.home, leeway.rings[verse])
  ring.pegs[(pitch - home).floor_mod(12)]
    and (written - home).floor_mod(12) != 0
    and ring != leeway.original.ring
    and (pitch - written).abs() < 12
    and (pitch_in_role(written, home, leeway.third, ring) is not some(due)
      or pitch == due
      or (leeway.may_bend and has_no_peg_between(pitch, due, home, ring)))
}

// Why a note can't have a pitch, wherever the other notes are.
fn Leeway.objection_to_pitch(self, verse: Int, i: Int, pitch: Int) -> Objection? {
  claim (result is none)
    == (pitch == @refit.verses[verse][i].pitch
      or may_be_nudged_to(self, verse, @refit.written[i].pitch, pitch))

  if pitch == @refit.verses[verse][i].pitch { return none }
  (written, home) = (@refit.written[i].pitch, @original.home)
  ring = @rings[verse]
  place = @original.place(written)
  if ring == @original.ring { return :as_written }
  if place == 0 { return :home }
  if pitch <= written - octave or pitch >= written + octave { return :too_far }
  if not ring.has(pitch - home) { return :off_scale }
  if place != fifth and place != @third { return none }

  anchors = Anchors { original: @original.ring, third: @third, ring }
  due = written - place + (try anchors.peg_for(place))
  if pitch == due { return none }
  if not @may_bend { return :anchored }
  for passed in min(pitch, due) + 1..max(pitch, due) {
    if ring.has(passed - home) { return :bent_too_far }
  }

  none
}

// Why a note can't be where it is in `played`, which has the notes of every verse.
fn Leeway.objection(self, played: [List<Note>], verse: Int, i: Int) -> Objection? {
  written = @refit.written
  line = played[verse]
  (was, pitch, last) = (written[i].pitch, line[i].pitch, written.size - 1)
  if @objection_to_pitch(verse, i, pitch) is some(objection) { return objection }
  if i > 0 and not @keeps_step(line, i) { return :turns_step }
  if i < last and not @keeps_step(line, i + 1) { return :turns_step }
  turns_join = played.any(other => {
    (i == 0 and is_reversed(written[last].pitch, was, other[last].pitch, pitch))
      or (i == last and is_reversed(was, written[0].pitch, pitch, other[0].pitch))
  })

  if turns_join { :turns_join } else { none }
}

// Only a note that has been nudged can be at fault, since the refit keeps the rules.
fn Leeway.objection_to_nudge(self, played: [List<Note>], verse: Int, i: Int) -> Objection? {
  if played[verse][i].pitch == @refit.verses[verse][i].pitch { return none }
  @objection(played, verse, i)
}

// Whether the step to a note keeps its direction. The first note's is from the last.
fn Leeway.keeps_step(self, line: [Note], to: Int) -> Bool {
  written = @refit.written
  if to == 0 {
    last = written.size - 1
    return not is_reversed(written[last].pitch, written[0].pitch, line[last].pitch, line[0].pitch)
  }

  follows(written[to - 1].pitch, written[to].pitch, line[to - 1].pitch, line[to].pitch)
}

spec fn keeps_steps_at(written: [Note], played: [List<Note>], verse: Int, i: Int) -> Bool {
  (was, pitch, last) = (written[i].pitch, played[verse][i].pitch, written.size - 1)
  (i == 0 or follows(written[i - 1].pitch, was, played[verse][i - 1].pitch, pitch))
    and (i == last or follows(was, written[i + 1].pitch, pitch, played[verse][i + 1].pitch))
    and (every other in played {
      (i != 0 or not is_reversed(written[last].pitch, was, other[last].pitch, pitch))
        and (i != last or not is_reversed(was, written[0].pitch, pitch, other[0].pitch))
    })
}

// Each note is where the refit put it, unless its own verse has nudged it to where it is.
pub spec fn is_nudged_by(verses: [Verse], refit: [List<Note>], played: [List<Note>]) -> Bool {
  played.size == refit.size
    and verses.size == refit.size
    and (every v in 0..refit.size {
      played[v].size == refit[v].size
        and (every i in 0..refit[v].size {
          (was, note) = (refit[v][i], played[v][i])
          note.start == was.start
            and note.length == was.length
            and (note.pitch == was.pitch or verses[v].nudges.get(i) == note.pitch)
        })
    })
}

pub spec fn has_every_nudge(verses: [Verse], played: [List<Note>]) -> Bool {
  verses.size <= played.size
    and (every v in 0..verses.size {
      every i, pitch in verses[v].nudges { played[v].get(i)?.pitch == pitch }
    })
}

// Each verse's notes with its nudges, and the nudges that had to be left out.
pub fn Leeway.apply(self) -> (List<List<Note>>, List<Clash>) {
  claim is_nudged_by(@verses, @refit.verses, result.0) and @keeps_rules(result.0)
  claim if result.1.is_empty() { has_every_nudge(@verses, result.0) }

  var played = @refit.verses, clashes = List<Clash>()
  for verse in 0..@verses.size {
    invariant is_nudged_by(@verses, @refit.verses, played)
    invariant if clashes.is_empty() { has_every_nudge(@verses[..verse], played) }

    nudges = @verses[verse].nudges
    for note, pitch in nudges {
      invariant is_nudged_by(@verses, @refit.verses, played)
      invariant if clashes.is_empty() {
        has_every_nudge(@verses[..verse], played)
          and (every i, due in nudges { _rest.has(i) or played[verse].get(i)?.pitch == due })
      }

      if not (0 <= note < @refit.written.size) {
        clashes.push(Clash { verse, note, objection: :no_such_note })
      } else if @objection_to_pitch(verse, note, pitch) is some(objection) {
        clashes.push(Clash { verse, note, objection })
      } else {
        played[verse][note].pitch = pitch
      }
    }
  }

  // A nudge may have relied on one that's taken back, even in another verse.
  while not @allows(played) {
    for verse in 0..played.size {
      invariant if clashes.is_empty() { has_every_nudge(@verses, played) }

      clashes += @take_back_clashes(edit played, verse)
    }
  }

  (played, clashes)
}

pub spec fn Leeway.keeps_rules(self, played: [List<Note>]) -> Bool {
  every v in 0..played.size {
    every i in 0..@refit.written.size {
      played[v][i].pitch == @refit.verses[v][i].pitch
        or (may_be_nudged_to(self, v, @refit.written[i].pitch, played[v][i].pitch)
          and keeps_steps_at(@refit.written, played, v, i))
    }
  }
}

fn Leeway.allows(self, played: [List<Note>]) -> Bool {
  proved require is_nudged_by(@verses, @refit.verses, played)
  claim result == @keeps_rules(played)

  for verse in 0..played.size {
    for note in 0..@refit.written.size {
      if @objection_to_nudge(played, verse, note) is not none { return false }
    }
  }

  true
}

fn Leeway.take_back_clashes(self, edit played: List<List<Note>>, verse: Int) -> List<Clash> {
  proved require is_nudged_by(@verses, @refit.verses, played)
  claim is_nudged_by(@verses, @refit.verses, played)
  claim if result.is_empty() { played == old played }

  var clashes = List<Clash>(), note = 0
  while note < @refit.written.size {
    if @objection_to_nudge(played, verse, note) is some(objection) {
      played[verse][note].pitch = @refit.verses[verse][note].pitch
      clashes.push(Clash { verse, note, objection })
      note = max(note - 1, 0)
    } else {
      note += 1
    }
  }

  clashes
}

// Moves a note of a verse to the next peg, and gives the notes that went there, with that one
// first. If one of them can't go, it fails with a Clash. `refit` is this song's melody before
// it's nudged, and `played` has the notes of every verse as they're nudged now.
pub fn nudge(
  edit song: Song,
  refit: Part,
  take played: List<List<Note>>,
  verse: Int,
  note: Int,
  direction: Direction,
) -> List<Int> {
  claim if fails { song == old song }
  claim song.tune == old song.tune and song.method == old song.method
  claim song.verses.size == old song.verses.size
  claim every v in 0..song.verses.size {
    (before, after) = ((old song).verses[v], song.verses[v])
    after.id == before.id and after.ring == before.ring and (v == verse or after == before)
  }

  leeway = Leeway(song, refit)
  home = leeway.original.home
  peg = home + leeway.rings[verse].next_peg(played[verse][note].pitch - home, direction)
  moved = leeway.carry(edit played[verse], note, peg)
  var nudges = song.verses[verse].nudges
  for i in moved {
    if leeway.objection(played, verse, i) is some(objection) {
      fail Clash { verse, note: i, objection }
    }

    if peg == leeway.refit.verses[verse][i].pitch {
      _ = nudges.swap_remove(i)
    } else {
      nudges[i] = peg
    }
  }

  song.verses[verse].nudges = nudges
  moved
}

// Puts a note on a peg, and then each neighbor whose step would otherwise break. Gives them all.
fn Leeway.carry(self, edit line: List<Note>, note: Int, peg: Int) -> List<Int> {
  line[note].pitch = peg
  var moved: List<Int> = [note], first = note, last = note
  while not @keeps_step(line, first) {
    first = (first - 1).floor_mod(line.size)
    line[first].pitch = peg
    moved.push(first)
  }

  while not @keeps_step(line, (last + 1) % line.size) {
    last = (last + 1) % line.size
    line[last].pitch = peg
    moved.push(last)
  }

  moved
}
