// Guesses a chord for each beat, by the rule that README.md gives.
import ../music/harmony { Chord, Quality, tones_of }
import ../music/melody { Note, quarter_beat, ticks_per_beat }
import ../music/ring { Place, octave, place_of }
import ../music/song { Meter }
import ./top_line { Stretch }

data Candidate { chord: Chord, tones: List<Place> }

const candidates = Quality.all.flat_map(quality => List.filled_by(octave, root => {
  chord = Chord { root, quality }
  Candidate { chord, tones: tones_of(chord.pitches()) }
}))

const triads = candidates.filter(it => it.chord.quality is :major | :minor)

// A chord is listened for just after its beat, so that it may be struck a little late.
const listening_tick = 2

const pitch_count = 128

// `melody` only helps to choose between chords that fit equally well.
pub fn guess_chords(
  notes: [Note],
  stretch: Stretch,
  beats_per_bar: Meter,
  melody: [Note],
) -> List<Chord?> {
  claim result.size == (stretch.to - stretch.from) / ticks_per_beat

  sounds = sounds_in(notes, stretch)
  in_use = tones_of(heard_in(sounds) + melody.map(note => note.pitch))
  bars = sounds.chunks(beats_per_bar * ticks_per_beat).map(bar => chords_of_bar(bar, in_use))
  List.filled_by(
    sounds.size / ticks_per_beat,
    beat => bars[beat / beats_per_bar][beat % beats_per_bar],
  )
}

// The pitches that sound on each tick. A note that only just laps into a beat is left out of it.
fn sounds_in(notes: [Note], stretch: Stretch) -> List<List<Int>> {
  ticks = stretch.to - stretch.from
  var changes = List.filled((ticks + 1) * pitch_count, 0)
  for note in notes {
    lap = note.end() % ticks_per_beat
    end = if lap <= quarter_beat and lap < note.length { note.end() - lap } else { note.end() }
    changes[(note.start - stretch.from).clamp(0, ticks) * pitch_count + note.pitch] += 1
    changes[(end - stretch.from).clamp(0, ticks) * pitch_count + note.pitch] -= 1
  }

  var held = List.filled(pitch_count, 0), sounds = List.filled(ticks, List<Int>())
  for tick in 0..ticks {
    for pitch in 0..pitch_count {
      held[pitch] += changes[tick * pitch_count + pitch]
      if held[pitch] > 0 { sounds[tick].push(pitch) }
    }
  }

  sounds
}

// Each pitch, once for every tick that it sounds on.
fn heard_in(sounds: [List<Int>]) -> List<Int> { sounds.flat_map(pitches => pitches) }

fn chords_of_bar(bar: [List<Int>], in_use: [Place]) -> List<Chord?> {
  beats = bar.chunks(ticks_per_beat).list()
  is_silent = beats.map(beat => heard_in(beat).is_empty())
  first = is_silent.find(false) else return List.filled(beats.size, none)
  held = beats.map(beat => held_chord(beat[listening_tick]))
  whole = chord_with_all(heard_in(bar), in_use)
  is_broken = whole is not none and held[first] is none

  size = if beats.size % 2 == 0 { bar.size / 2 } else { bar.size }
  List.filled_by(beats.size, beat => {
    if is_broken and beat >= first { return whole }
    if is_silent[beat] or held[beat] is not none { return held[beat] }
    from = beat * ticks_per_beat / size * size
    around = heard_in(bar[from..from + size])
    some(whole else chord_with_all(around, in_use) else nearest_triad(around))
  })
}

// The chord that has these pitches and no others.
fn held_chord(pitches: [Int]) -> Chord? {
  chord = try chord_with_all(pitches, [])
  if tones_of(chord.pitches()).size == tones_of(pitches).size { chord } else { none }
}

// The smallest chord that has all these pitches, with its root in the bass if that can be, and
// then with the fewest notes that the tune doesn't use.
fn chord_with_all(pitches: [Int], in_use: [Place]) -> Chord? {
  (tones, bass) = (tones_of(pitches), place_of(try pitches.min()))
  fitting = candidates.filter(it => tones.all(tone => it.tones.has(tone)))
  fitting.min_by(
    it => (it.tones.size, it.chord.root != bass, it.tones.count(tone => not in_use.has(tone)))
  )?.chord
}

// The major or minor chord whose notes sound for longest.
fn nearest_triad(pitches: [Int]) -> Chord {
  bass = pitches.min().map(place_of)
  best: read Candidate? = triads.max_by(it => {
    (pitches.count(pitch => it.tones.has(place_of(pitch))), it.chord.root == bass)
  })

  best?.chord else panic("there are 24")
}
