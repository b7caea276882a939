// Typing a tune's melody or its chords. Text with a mistake in it can't become notes, so it waits
// in the tune, where it's saved and undone along with them.
import ./notation { Mistake, read_harmony, read_melody, write_harmony, write_melody }
import ./song { Tune }

pub table Line | title: Str | example: Str                  | help: Str {
  melody       | "Melody"   | "C4 D E:2 | G:1/2 F#:1/2 G:3" | "A note lasts a beat, or write E4:2, E4:1/2 or E4:1/3. With no octave, it takes the nearest. A dash is a rest."
  chords       | "Chords"   | "C | Am:2 G7:2"               | "A chord lasts a bar, or write G7:2 for two beats."
}

pub fn Line.write(self, tune: Tune) -> Text {
  if self == :melody { write_melody(tune) } else { write_harmony(tune) }
}

// Text can't show a closing rest that's covered, so a line that looks the same is left as it is.
fn Line.read(self, text: Str, tune: Tune) -> Tune {
  match self {
    :melody => {
      typed = read_melody(text)
      melody = if typed.looks_like(tune.melody) { tune.melody } else { typed }
      Tune { ..tune, melody, unread_melody: none }
    }
    :chords => {
      typed = read_harmony(text, tune.beats_per_bar)
      harmony = if typed.looks_like(tune.harmony) { tune.harmony } else { typed }
      Tune { ..tune, harmony, unread_chords: none }
    }
  }
}

pub fn Line.type_in(self, text: Str, edit tune: Tune) {
  tune = @read(text, tune) catch _ {
    if self == :melody { tune.unread_melody = text } else { tune.unread_chords = text }
    return
  }
}

// Text with a mistake can't say what was played under it, so undoing back to some needs this too.
pub fn Line.put_back(self, earlier: Tune, edit tune: Tune) {
  if self == :melody { tune.melody = earlier.melody } else { tune.harmony = earlier.harmony }
}

pub fn Line.unread(self, tune: Tune) -> Text? {
  if self == :melody { tune.unread_melody } else { tune.unread_chords }
}

pub fn Line.mistake(self, tune: Tune) -> Mistake? {
  _ = @read(try @unread(tune), tune) catch mistake { return mistake }
  none
}

// Whether some text says just what the tune has on this line.
pub fn Line.is_spelled_by(self, text: Str, tune: Tune) -> Bool {
  (@read(text, tune) catch _ { return false }) == tune
}

// Whether some text can be read, in the tune's meter, as chords other than those that it has.
pub fn gives_other_chords(text: Str, tune: Tune) -> Bool {
  harmony = read_harmony(text, tune.beats_per_bar) catch _ { return false }
  not harmony.beats.is_empty() and not harmony.looks_like(tune.harmony)
}

// Brings waiting text up to date with a change to its tune. It gives way to a line that's been
// changed on the roll, and chords that were too long may fit in a shorter bar.
pub fn follow_change(before: Tune, edit tune: Tune) {
  if tune.melody != before.melody and tune.unread_melody == before.unread_melody {
    tune.unread_melody = none
  }

  if tune.harmony != before.harmony and tune.unread_chords == before.unread_chords {
    tune.unread_chords = none
  }

  if tune.beats_per_bar != before.beats_per_bar and Line.chords.unread(tune) is some(text) {
    Line.chords.type_in(text, edit tune)
  }
}
