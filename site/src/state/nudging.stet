// Selecting a note on the Refit roll, and nudging it in the shown verse.
import ../music/melody { Note }
import ../music/nudges
import ../music/ring { Direction }
import ./edits
import ./notices
import ./pegs
import ./player
import ./studio

// This is the note as it's written, so it stays selected from verse to verse, until it's rewritten.
var chosen: Note? = none

// The selected note's position in the melody.
pub live selected: Int? = if @chosen is some(note) {
  studio.tune.melody.notes.find(note)
} else {
  none
}

pub live can_nudge = @selected is not none and not pegs.is_held
pub live can_clear = not studio.song.verses[studio.verse].nudges.is_empty() and not pegs.is_held

pub fn pitch_of(note: Int) -> Int { studio.arrangement.melody.verses[studio.verse][note].pitch }

pub fn name_of(note: Int) -> Text {
  bar = studio.tune.melody.notes[note].start / studio.tune.ticks_per_bar() + 1
  "{studio.key.name_with_octave(pitch_of(note))} in bar {bar}"
}

pub fn select(note: Int) {
  @chosen = studio.tune.melody.notes[note]
  player.audition([pitch_of(note)])
}

// Selects the next note or the one before, or else the first.
pub fn select_neighbor(direction: Int) {
  note = @selected.map(it => it + direction) else 0
  if 0 <= note < studio.tune.melody.notes.size { select(note) }
}

pub fn nudge(direction: Direction) {
  note = @selected else return notices.remark("Pick a note to nudge first, with ← or →.")
  if pegs.is_held {
    return notices.remark("A note can't be nudged while a peg is held.")
  }

  var song = copy studio.song
  (refit, played) = (studio.arrangement.refit, studio.arrangement.melody.verses)
  moved = nudges.nudge(edit song, refit, played, studio.verse, note, direction) catch clash {
    also = if clash.note == note { "" } else { " without the {name_of(clash.note)}" }
    notices.remark("The {name_of(note)} can't go {direction.name}{also}. {clash.objection.reason}")
    return
  }

  notices.end_remark()
  edits.change(it => it.verses = song.verses)
  player.audition([pitch_of(note)])
  if moved.size > 1 {
    others = (moved.size - 1).with_noun("other note", "other notes")
    notices.remark("{others} had to move too, to keep the tune's outline.")
  }
}

pub fn clear() {
  verse = studio.verse
  edits.change(song => song.verses[verse].nudges = Map())
}
