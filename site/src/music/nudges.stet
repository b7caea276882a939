// How far a melody's notes may be nudged from where the refit put them. The page's rules hold of
// nudged notes too, so a nudge that would break one isn't played. Pitches here are MIDI's.
import ./arrangement { Part }
import ./key { Key }
import ./line { follows, is_reversed }
import ./melody { Note }
import ./ring { Ring, octave }
import ./roles { Anchors, Third, fifth }
import ./song { Song, Verse }

pub table Objection | reason: Str {
  no_such_note      | "The melody has no such note."
  as_written        | "A verse in the original scale has exactly the original notes."
  home              | "The home note stays home."
  too_far           | "No note moves an octave from where it's written."
  off_scale         | "Every note is on one of its verse's pegs."
  anchored          | "The tune's third and fifth stay on their pegs, except with Bend."
  bent_too_far      | "The tune's third and fifth can only step one peg aside."
  turns_step        | "A rise can't become a fall, nor a fall a rise, and a repeat stays a repeat."
  turns_join        | "The step from one verse into another can't turn round."
}

// A note that can't be where a nudge would put it. `verse` and `note` are positions.
pub data Clash { verse: Int, note: Int, objection: Objection }

// A refitted melody, and all that the rules go by.
pub data Leeway { refit: Part, original: Key, third: Third, rings: List<Ring>, may_bend: Bool }

pub fn Leeway.new(song: Song, refit: Part) -> Leeway {
  (original, third) = (song.tune.original(), song.tune.third())
  Leeway { refit, original, third, rings: song.rings(), may_bend: song.method == :bend }
}

// Why a note can't have a pitch, wherever the other notes are.
fn Leeway.objection_to_pitch(self, verse: Int, i: Int, pitch: Int) -> Objection? {
  if pitch == @refit.verses[verse][i].pitch { return none }
  (written, home) = (@refit.written[i].pitch, @original.home)
  ring = @rings[verse]
  place = @original.place(written)
  if ring == @original.ring { return :as_written }
  if place == 0 { return :home }
  if pitch <= written - octave or pitch >= written + octave { return :too_far }
  if not ring.has(pitch - home) { return :off_scale }
  if place != fifth and place != @third { return none }

  anchors = Anchors { original: @original.ring, third: @third, ring }
  due = written - place + (try anchors.peg_for(place))
  if pitch == due { return none }
  if not @may_bend { return :anchored }
  passed = ring.between(min(pitch, due) + 1 - home, max(pitch, due) - 1 - home)
  if passed.is_empty() { none } else { :bent_too_far }
}

// Why a note can't be where it is in `played`, which has the notes of every verse.
fn Leeway.objection(self, played: [List<Note>], verse: Int, i: Int) -> Objection? {
  written = @refit.written
  line = played[verse]
  (was, pitch, last) = (written[i].pitch, line[i].pitch, written.size - 1)
  if pitch == @refit.verses[verse][i].pitch { return none }
  if @objection_to_pitch(verse, i, pitch) is some(objection) { return objection }
  if i > 0 and not @keeps_step(line, i) { return :turns_step }
  if i < last and not @keeps_step(line, i + 1) { return :turns_step }
  turns_join = played.any(other => {
    (i == 0 and is_reversed(written[last].pitch, was, other[last].pitch, pitch))
      or (i == last and is_reversed(was, written[0].pitch, pitch, other[0].pitch))
  })

  if turns_join { :turns_join } else { none }
}

// Whether the step to a note keeps its direction.
fn Leeway.keeps_step(self, line: [Note], to: Int) -> Bool {
  written = @refit.written
  follows(written[to - 1].pitch, written[to].pitch, line[to - 1].pitch, line[to].pitch)
}

// Each verse's notes with its nudges, and the nudges that had to be left out.
pub fn Leeway.apply(self, verses: [Verse]) -> (List<List<Note>>, List<Clash>) {
  var played = @refit.verses, clashes = List<Clash>()
  for verse in 0..verses.size {
    for note, pitch in verses[verse].nudges {
      if not (0 <= note < @refit.written.size) {
        clashes.push(Clash { verse, note, objection: :no_such_note })
      } else if @objection_to_pitch(verse, note, pitch) is some(objection) {
        clashes.push(Clash { verse, note, objection })
      } else {
        played[verse][note].pitch = pitch
      }
    }
  }

  // A nudge may have relied on one that's taken back, even in another verse.
  while not @allows(played) {
    for verse in 0..played.size { clashes += @take_back_clashes(edit played, verse) }
  }

  (played, clashes)
}

fn Leeway.allows(self, played: [List<Note>]) -> Bool {
  for verse in 0..played.size {
    for note in 0..@refit.written.size {
      if @objection(played, verse, note) is not none { return false }
    }
  }

  true
}

fn Leeway.take_back_clashes(self, edit played: List<List<Note>>, verse: Int) -> List<Clash> {
  var clashes = List<Clash>(), note = 0
  while note < @refit.written.size {
    if @objection(played, verse, note) is some(objection) {
      played[verse][note].pitch = @refit.verses[verse][note].pitch
      clashes.push(Clash { verse, note, objection })
      note = max(note - 1, 0)
    } else {
      note += 1
    }
  }

  clashes
}
