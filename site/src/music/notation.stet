// Melodies and chords as people type them, such as "C4 D E:2 | -:1 F#:1/2" and "C Am:2 G7:2". After
// a colon comes a length in beats, a dash is a silence, and bar lines are only there to be read.
import ./harmony { Chord, Harmony, Quality }
import ./key { letter_pitches, letters }
import ./melody { Melody, Note, RestEnd, max_beats, max_ticks, quarter_beat, ticks_per_beat }
import ./ring { octave, place_of }
import ./song { Tune }

pub table Problem | advice: Str {
  not_a_note      | "isn't a note. Write a letter from A to G, as in C4, F#4 or Bb."
  not_a_chord     | "isn't a chord that this page knows. Try C, Am, G7, Dm7, Fmaj7, Bdim or Dsus4."
  odd_length      | "needs a length in twelfths of a beat, such as 2, 1.5, 1/4 or 1/3."
  partial_beat    | "needs a whole number of beats."
  out_of_range    | "is out of range. Notes go from C3 to C7."
  too_long        | "goes past the longest tune, which is 240 beats."
  too_many        | "is one note too many. A melody can have 960."
}

pub data Mistake { word: Text, problem: Problem }

pub fn Mistake.message(self) -> Text { "“{@word}” {@problem.advice}" }

// A note with no octave takes the one nearest to the note before it. The first starts from F♯4.
pub fn read_melody(text: Str) -> Melody {
  var melody = Melody(), previous = 66
  for entry in read_entries(text, ticks_per_beat) {
    melody.rest_end = entry.rest_end()
    if entry.name == "-" { continue }
    pitch = read_pitch(entry.name, previous) else fail entry.mistake(:not_a_note)
    note = Note { start: entry.start, length: entry.length, pitch }
    if not note.fits() { fail entry.mistake(:out_of_range) }
    if not melody.put(note) { fail entry.mistake(:too_many) }
    previous = pitch
  }

  melody
}

// A chord with no length lasts a bar.
pub fn read_harmony(text: Str, beats_per_bar: Int) -> Harmony {
  var harmony = Harmony {}
  for entry in read_entries(text, beats_per_bar * ticks_per_beat) {
    if entry.length % ticks_per_beat != 0 { fail entry.mistake(:partial_beat) }
    harmony = Harmony { ..harmony, rest_end: entry.rest_end() }
    if entry.name == "-" { continue }
    chord = read_chord(entry.name) else fail entry.mistake(:not_a_chord)
    harmony.set(entry.start / ticks_per_beat, (entry.start + entry.length) / ticks_per_beat, chord)
  }

  harmony
}

// A word of the text, and the ticks that it takes.
data Entry { word: Text, name: Text, start: Int, length: Int }

fn Entry.mistake(self, problem: Problem) -> Mistake { Mistake { word: @word, problem } }

// What the line's `rest_end` is, if this is its last word.
fn Entry.rest_end(self) -> RestEnd {
  if @name == "-" { @start + @length } else { 0 }
}

fn read_entries(text: Str, usual_length: Int) -> List<Entry> {
  var entries = List<Entry>(), start = 0
  for word in text.replace("|", " ").replace(",", " ").words() {
    (name, beats) = word.cut(':')
    length = if beats is some(given) {
      read_ticks(given) else fail Mistake { word, problem: :odd_length }
    } else {
      usual_length
    }

    if length > max_ticks - start { fail Mistake { word, problem: :too_long } }
    entries.push(Entry { word, name: in_ascii(name), start, length })
    start += length
  }

  entries
}

fn read_ticks(beats: Str) -> Int? {
  (top, bottom) = beats.cut('/')
  ticks = (try top.to_float()) * F64(ticks_per_beat) / (try (bottom else "1").to_float())
  if ticks >= 1.0 and ticks == ticks.round() { ticks.to_int() } else { none }
}

fn in_ascii(name: Str) -> Text { name.replace("♯", "#").replace("♭", "b") }

// Reads a letter and its sharp or flat, and gives the semitones from C and the rest of the name.
fn read_letter(name: Str) -> (Int, Str)? {
  pitch = letter_pitches[try letters.bytes.find(try name.upper_ascii().bytes.first())]
  rest = name[1..]
  if rest.strip_prefix("#") is some(after) { return (pitch + 1, after) }
  if rest.strip_prefix("b") is some(after) { return (pitch - 1, after) }
  (pitch, rest)
}

fn read_pitch(name: Str, previous: Int) -> Int? {
  (semitones, rest) = try read_letter(name)
  if rest.is_empty() { return previous - 6 + place_of(semitones - previous + 6) }
  if rest.size > 1 { return none }
  semitones + (Int(try rest[0].to_digit(10)) + 1) * octave
}

fn read_chord(name: Str) -> Chord? {
  (semitones, suffix) = try read_letter(name)
  quality = try Quality.all.first_where(it => in_ascii(it.suffix) == suffix)
  Chord { root: place_of(semitones), quality }
}

pub fn write_melody(tune: Tune) -> Text {
  named =
    tune.melody.notes.map(note => (note.start, note.length, tune.key.name_with_octave(note.pitch)))
  write_entries(named, tune.melody.rest_end, ticks_per_beat, tune.ticks_per_bar())
}

pub fn write_harmony(tune: Tune) -> Text {
  spans = tune.harmony.spans(tune.beats_per_bar)
  named = spans.map(span => (span.start, span.length, tune.key.chord_name(span.chord)))
  write_entries(named, tune.harmony.rest_end, tune.ticks_per_bar(), tune.ticks_per_bar())
}

// Each item has a start, a length and a name. The gaps between them are written as silences, and
// so is whatever they leave of the closing rest.
fn write_entries(
  items: [(Int, Int, Text)],
  rest_end: Int,
  usual_length: Int,
  ticks_per_bar: Int,
) -> Text {
  var words = List<Text>(), end = 0
  for (start, length, name) in items {
    if start > end { words.push(write_word("-", start - end, usual_length)) }
    if start > 0 and start % ticks_per_bar == 0 { words.push("|") }
    words.push(write_word(in_ascii(name), length, usual_length))
    end = start + length
  }

  if rest_end > end {
    if end > 0 and end % ticks_per_bar == 0 { words.push("|") }
    words.push(write_word("-", rest_end - end, usual_length))
  }

  words.join(" ")
}

fn write_word(name: Str, length: Int, usual_length: Int) -> Text {
  if length == usual_length { return name }
  if length % quarter_beat == 0 {
    decimals = ["", ".25", ".5", ".75"][length % ticks_per_beat / quarter_beat]
    return "{name}:{length / ticks_per_beat}{decimals}"
  }

  unit = [4, 2].first_where(ticks => length % ticks == 0) else 1
  "{name}:{length / unit}/{ticks_per_beat / unit}"
}
