// What the Melody and Chords fields show, and what typing in them does. field_history.stet has the
// steps that Ctrl+Z goes through there.
import ../music/song { Meter, Tune }
import ../music/typed { Line, gives_other_chords }
import ./song_history
import ./studio

// What was last typed, which is shown as it was spelled until the line is changed some other way.
// `written` is how the page would have written the line just then.
data Spelling { text: Text, written: Text }

var spellings = Map<Line, Spelling>()

pub fn text_of(line: Line) -> Text {
  if line.unread(studio.tune) is some(text) { return text }
  written = line.write(studio.tune)
  last = @spellings.get(line) else return written
  if last.written == written and line.is_spelled_by(last.text, studio.tune) {
    last.text
  } else {
    written
  }
}

// `earlier` is for text that's undone or redone, and is the tune as it was with that text.
pub fn take_typing(line: Line, text: Str, earlier: Tune? = none) {
  studio.change_bit_by_bit(:line(line), song => {
    if earlier is some(tune) { line.put_back(tune, edit song.tune) }
    line.type_in(text, edit song.tune)
  })

  @spellings[line] = Spelling { text, written: line.write(studio.tune) }
}

// An offer to read the chords again. It has the text that their field showed before a change of
// meter, and the tune just after that change.
pub data Offer { text: Text, tune: Tune }

pub var offer: Offer? = none

// The chords keep their beats, though they may have been typed with the new meter in mind.
pub fn set_meter(beats: Meter) {
  text = text_of(:chords)
  studio.change(song => song.tune.beats_per_bar = beats)
  if gives_other_chords(text, studio.tune) { @offer = Offer { text, tune: studio.tune } }
}

// It's as if the text had been typed, but a step of its own.
pub fn accept_offer() {
  text = copy (@offer else return).text
  take_typing(:chords, text)
  song_history.end_burst()
}

task withdraw_offer {
  restart on studio.saved_song.tune

  if @offer?.tune != studio.saved_song.tune { @offer = none }
}
