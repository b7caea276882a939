// What the Melody and Chords fields show, and what typing in them does. field_history.stet has the
// steps that Ctrl+Z goes through there.
import ../music/library { Library }
import ../music/nudges { Clash }
import ../music/song { Meter, Song, Tune }
import ../music/typed { Line, gives_other_chords }
import ./edits
import ./lost_nudges
import ./notices
import ./song_history
import ./studio

// What was last typed, which is shown as it was spelled until the line is changed some other way.
// `written` is how the page would have written the line just then.
data Spelling { text: Text, written: Text }

var spellings = Map<Line, Spelling>()

pub fn text_of(line: Line) -> Text {
  if line.unread(studio.tune) is some(text) { return text }
  written = line.write(studio.tune)
  last = @spellings.get(line) else return written
  if last.written == written and line.is_spelled_by(last.text, studio.tune) {
    last.text
  } else {
    written
  }
}

// `earlier` is for text that's undone or redone, and is the tune as it was with that text.
pub fn take_typing(line: Line, text: Str, earlier: Tune? = none) {
  change_line(line, song => {
    if earlier is some(tune) { line.put_back(tune, edit song.tune) }
    line.type_in(text, edit song.tune)
  })

  @spellings[line] = Spelling { text, written: line.write(studio.tune) }
}

// Makes a change as part of a burst, and brings back any nudges that earlier typing had lost.
fn change_line(line: Line, make_change: fn(edit Song)) {
  claim if old studio.is_trying_out { studio.save never called }

  if studio.is_trying_out { return }
  before = copy studio.saved_library
  var library = before.edited(make_change)
  lost_nudges.give_back(before, edit library)
  dropped = studio.save(library, :burst)
  song_history.record_in_burst(:line(line), before, studio.saved_library)
  notices.tell_of_edit(before, studio.saved_song)
  match line {
    :melody => follow_melody(before, dropped)
    :chords => follow_chords(before, dropped)
  }
}

fn follow_melody(before: Library, dropped: [Clash]) {
  notices.tell_dropped(dropped)
  if studio.nudge_count <= before.nudge_count() { return }
  notices.withdraw(it => it.upheaval == :melody)

  // If more typing clears the nudges again, that's a new step, so that Undo brings them back.
  song_history.end_burst()
}

// Each change to the chords tries the lost nudges again, and it's no news if they still don't suit.
fn follow_chords(before: Library, dropped: [Clash]) {
  if studio.saved_song.verses != before.song.verses { notices.tell_dropped(dropped) }
  restored = studio.nudge_count - before.nudge_count()
  if restored > 0 { notices.tell_restored(restored) }
}

// An offer to read the chords again. It has the text that their field showed before a change of
// meter, and the tune just after that change.
pub data Offer { text: Text, tune: Tune }

pub var offer: Offer? = none

// The chords keep their beats, though they may have been typed with the new meter in mind.
pub fn set_meter(beats: Meter) {
  text = text_of(:chords)
  edits.change(song => song.tune.beats_per_bar = beats)
  if gives_other_chords(text, studio.tune) { @offer = Offer { text, tune: studio.tune } }
}

// It's as if the text had been typed, but a step of its own.
pub fn accept_offer() {
  text = copy (@offer else return).text
  take_typing(:chords, text)
  song_history.end_burst()
}

task withdraw_offer {
  restart on studio.saved_song.tune

  if @offer?.tune != studio.saved_song.tune { @offer = none }
}
