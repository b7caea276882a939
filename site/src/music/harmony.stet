// A song's chords, and the four voices that play them.
import json { Json }
import ./melody { Note, RestEnd, RestEndV1, is_in_order, max_beats, quarter_beat, ticks_per_beat }
import ./ring { Place, place_of }

// `upper` is what the three voices over the bass play, in semitones from the root. A seventh chord
// leaves its root to the bass.
pub table Quality  | suffix: Str | upper: [Int; 3] {
  major            | ""          | [0, 4, 7]
  minor            | "m"         | [0, 3, 7]
  seventh          | "7"         | [4, 7, 10]
  minor_seventh    | "m7"        | [3, 7, 10]
  major_seventh    | "maj7"      | [4, 7, 11]
  diminished       | "dim"       | [0, 3, 6]
  half_diminished  | "m7♭5"      | [3, 6, 10]
  augmented        | "aug"       | [0, 4, 8]
  suspended_fourth | "sus4"      | [0, 5, 7]
  suspended_second | "sus2"      | [0, 2, 7]
}

pub Quality is Json

// The root counts semitones from C.
pub data Chord { root: Place, quality: Quality }
pub Chord is Json

pub const voice_count = 4

// The bass stays in the octave above E2, and the others in the octave above F3, so that each voice
// moves only a little from one chord to the next.
const lowest_bass = 40
const lowest_upper = 53

// All the notes of a chord, in semitones from its root, as a book of chords would give them.
spec fn is_chord_tone(quality: Quality, interval: Int) -> Bool {
  match quality {
    :major => interval is 0 | 4 | 7
    :minor => interval is 0 | 3 | 7
    :seventh => interval is 0 | 4 | 7 | 10
    :minor_seventh => interval is 0 | 3 | 7 | 10
    :major_seventh => interval is 0 | 4 | 7 | 11
    :diminished => interval is 0 | 3 | 6
    :half_diminished => interval is 0 | 3 | 6 | 10
    :augmented => interval is 0 | 4 | 8
    :suspended_fourth => interval is 0 | 5 | 7
    :suspended_second => interval is 0 | 2 | 7
  }
}

// The chord's pitches, from the bass up.
pub fn Chord.pitches(self) -> List<Int> {
  claim result.size == 4 and result[0].floor_mod(12) == @root
  claim 40 <= result[0] < 52 and 53 <= result[1] < result[2] < result[3] < 65
  claim every interval in 0..12 {
    is_chord_tone(@quality, interval)
      == any pitch in result { (pitch - @root).floor_mod(12) == interval }
  }

  upper = @quality.upper.map(interval => first_from(lowest_upper, @root + interval))
  [first_from(lowest_bass, @root)] + upper.sorted()
}

fn first_from(lowest: Int, pitch: Int) -> Int { lowest + place_of(pitch - lowest) }

// The notes that some pitches are, whatever their octaves, each once and in order of appearance.
pub fn tones_of(pitches: [Int]) -> List<Place> {
  var tones = List<Place>()
  for pitch in pitches {
    if not tones.has(place_of(pitch)) { tones.push(place_of(pitch)) }
  }

  tones
}

// The chord on each beat, if it has one.
pub data Harmony { beats: List<Chord?> = [], rest_end: RestEnd = 0 }
  where beats.size <= max_beats and rest_end % ticks_per_beat == 0

pub Harmony is Json {
  version = 2

  fn upgrade(take old: HarmonyV1) -> Harmony {
    Harmony { beats: old.beats, rest_end: old.rest_end * quarter_beat }
  }
}

data HarmonyV1 { beats: List<Chord?> = [], rest_end: RestEndV1 = 0 }
  where beats.size <= max_beats and rest_end % 4 == 0

pub HarmonyV1 is Json

// The harmony of some beats, without the empty ones at their end.
pub fn Harmony.trimmed(take beats: List<Chord?>, rest_end: RestEnd = 0) -> Harmony {
  beats.truncate((beats.find_last_where(it => it is not none) else -1) + 1)
  Harmony { beats, rest_end }
}

pub fn Harmony.at(self, beat: Int) -> Chord? { try @beats.get(beat) }

// Whether two harmonies differ at most by a closing rest that their chords have covered.
pub fn Harmony.looks_like(self, other: Harmony) -> Bool {
  end = @beats.size * ticks_per_beat
  @beats == other.beats and max(@rest_end, end) == max(other.rest_end, end)
}

// Sets the chord of the beats in `from..to`.
pub fn Harmony.set(edit self, from: Int, to: Int, chord: Chord?) {
  claim every beat in 0..max_beats {
    @at(beat) == if from <= beat < to { chord } else { (old self).at(beat) }
  }

  claim @beats.is_empty() or @beats[@beats.size - 1] is not none
  claim @rest_end == old @rest_end

  beats = List.filled_by(max_beats, beat => if from <= beat < to { chord } else { @at(beat) })
  self = Harmony.trimmed(beats, rest_end: @rest_end)
}

// A chord that's held, in ticks.
pub data Span { start: Int, length: Int, chord: Chord }

// A chord lasts until it changes, and is struck again at each bar line.
spec fn Harmony.is_struck(self, beat: Int, beats_per_bar: Int) -> Bool {
  beat % beats_per_bar == 0 or @at(beat - 1) != @at(beat)
}

// Whether a chord is struck at tick `start`, and is then written on every beat for `length` ticks.
spec fn Harmony.holds(self, chord: Chord, start: Int, length: Int, beats_per_bar: Int) -> Bool {
  (first, end) = (start / ticks_per_beat, (start + length) / ticks_per_beat)
  start % ticks_per_beat == 0
    and length % ticks_per_beat == 0
    and 0 <= first < end <= @beats.size
    and (every beat in first..end {
      @beats[beat] == chord and @is_struck(beat, beats_per_bar) == (beat == first)
    })
}

// Whether some notes are just what one voice plays of the written chords. Each has its chord's
// pitch, start and length, and every beat that has a chord has a note.
pub spec fn Harmony.is_played_by(self, notes: [Note], voice: Int, beats_per_bar: Int) -> Bool {
  is_in_order(notes)
    and (every note in notes {
      @at(note.start / ticks_per_beat) is some(chord)
        and @holds(chord, note.start, note.length, beats_per_bar)
        and note.pitch == chord.pitches()[voice]
    })
    and (every beat in 0..@beats.size {
      @beats[beat] is none
        or (any note in notes {
          note.start <= beat * ticks_per_beat < note.start + note.length
        })
    })
}

pub fn Harmony.spans(self, beats_per_bar: Int) -> List<Span> {
  claim every span in result { @holds(span.chord, span.start, span.length, beats_per_bar) }
  claim every later in 0..result.size {
    every earlier in 0..later {
      result[earlier].start + result[earlier].length <= result[later].start
    }
  }

  claim every beat in 0..@beats.size {
    @beats[beat] is none
      or (any span in result {
        span.start <= beat * ticks_per_beat < span.start + span.length
      })
  }

  var spans = List<Span>()
  for beat, slot in @beats {
    chord = slot else continue
    if beat % beats_per_bar != 0 and @at(beat - 1) == chord {
      spans[spans.size - 1].length += ticks_per_beat
    } else {
      spans.push(Span { start: beat * ticks_per_beat, length: ticks_per_beat, chord })
    }
  }

  spans
}

// A line of notes for each voice, from the bass up, with a note for each span.
pub fn Harmony.voices(self, beats_per_bar: Int) -> List<List<Note>> {
  claim result.size == 4
  claim every voice in 0..4 { @is_played_by(result[voice], voice, beats_per_bar) }

  spans = @spans(beats_per_bar)
  List.filled_by(voice_count, voice => spans.map(span => {
    Note { start: span.start, length: span.length, pitch: span.chord.pitches()[voice] }
  }))
}
