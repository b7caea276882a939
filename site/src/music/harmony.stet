// A song's chords, and the four voices that play them.
import json { Json }
import ./melody { Note, max_beats, ticks_per_beat }
import ./ring { Place, place_of }

// `upper` is what the three voices over the bass play, in semitones from the root. A seventh chord
// leaves its root to the bass.
pub table Quality  | suffix: Str | upper: [Int; 3] {
  major            | ""          | [0, 4, 7]
  minor            | "m"         | [0, 3, 7]
  seventh          | "7"         | [4, 7, 10]
  minor_seventh    | "m7"        | [3, 7, 10]
  major_seventh    | "maj7"      | [4, 7, 11]
  diminished       | "dim"       | [0, 3, 6]
  half_diminished  | "m7♭5"      | [3, 6, 10]
  augmented        | "aug"       | [0, 4, 8]
  suspended_fourth | "sus4"      | [0, 5, 7]
  suspended_second | "sus2"      | [0, 2, 7]
}

pub Quality is Json

// The root counts semitones from C.
pub data Chord { root: Place, quality: Quality }
pub Chord is Json

pub const voice_count = 4

// The bass stays in the octave above E2, and the others in the octave above F3, so that each voice
// moves only a little from one chord to the next.
const lowest_bass = 40
const lowest_upper = 53

// The chord's pitches, from the bass up.
pub fn Chord.pitches(self) -> List<Int> {
  upper = @quality.upper.map(interval => first_from(lowest_upper, @root + interval))
  [first_from(lowest_bass, @root)] + upper.sorted()
}

fn first_from(lowest: Int, pitch: Int) -> Int { lowest + place_of(pitch - lowest) }

// The chord on each beat, if it has one.
pub data Harmony { beats: List<Chord?> = [] } where beats.size <= max_beats
pub Harmony is Json

pub fn Harmony.at(self, beat: Int) -> Chord? { try @beats.get(beat) }

// Sets the chord of the beats in `from..to`.
pub fn Harmony.set(edit self, from: Int, to: Int, chord: Chord?) {
  var beats = List.filled_by(max_beats, beat => if from <= beat < to { chord } else { @at(beat) })
  beats.truncate((beats.find_last_where(it => it is not none) else -1) + 1)
  self = Harmony { beats }
}

// A chord that's held, in ticks.
pub data Span { start: Int, length: Int, chord: Chord }

// A chord lasts until it changes, and is struck again at each bar line.
pub fn Harmony.spans(self, beats_per_bar: Int) -> List<Span> {
  var spans = List<Span>()
  for beat, slot in @beats {
    chord = slot else continue
    if beat % beats_per_bar != 0 and @at(beat - 1) == chord {
      spans[spans.size - 1].length += ticks_per_beat
    } else {
      spans.push(Span { start: beat * ticks_per_beat, length: ticks_per_beat, chord })
    }
  }

  spans
}

// A line of notes for each voice, from the bass up, with a note for each span.
pub fn Harmony.voices(self, beats_per_bar: Int) -> List<List<Note>> {
  spans = @spans(beats_per_bar)
  List.filled_by(voice_count, voice => spans.map(span => {
    Note { start: span.start, length: span.length, pitch: span.chord.pitches()[voice] }
  }))
}
