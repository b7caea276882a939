import ./harmony { Harmony }
import ./melody { ticks_per_beat }
import ./sketch { Sketch }

// Each line's closing rest may be missing, covered by its notes or chords, or there to be seen.
data Rested { sketch: Sketch, melody_rest: u8, chords_rest: u8 }

fn Rested.tune(self) -> Tune {
  var tune = @sketch.song(most_beats: 16).tune
  tune.melody.rest_end = @melody_rest
  tune.harmony = Harmony { ..tune.harmony, rest_end: Int(@chords_rest % 20) * ticks_per_beat }
  tune
}

test "typing what a field already says leaves the tune just as it was" (rested: Rested) {
  (line, before) = (each(Line.melody, :chords), rested.tune())
  shown = line.write(before)
  var tune = copy before
  for text in ["{shown} ", "{shown} x", shown.replace("|", ","), " | {shown}"] {
    line.type_in(text, edit tune)
    expect line.mistake(tune) is not none or line.is_spelled_by(text, tune)
  }

  expect tune == before
}

test "typing anything else is taken, closing rest and all" (first: Rested, second: Rested) {
  line = each(Line.melody, :chords)
  var tune = first.tune()

  // This may differ from the tune in nothing but its rests.
  written = Rested { ..second, sketch: each(first.sketch, second.sketch) }.tune()
  text = line.write(Tune { ..tune, melody: written.melody, harmony: written.harmony })
  line.type_in(text, edit tune)
  expect line.write(tune) == text
}
