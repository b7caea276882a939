// Reads a verse off the page, by where things are drawn, and compares it with a song.
import test_tabs { BrowserTab, css }
import ../music/arrangement { arrange }
import ../music/key { Key }
import ../music/melody { Note }
import ../music/ring { Place, Ring }
import ../music/song { Song, without_nudges }

pub fn ring_shown(tab: BrowserTab) -> Ring {
  places = List.filled_by(12, place => place).filter_map(Place.of)
  Ring(places.filter(place => tab.count(css("#socket-{place}[aria-pressed=true]")) == 1))
}

// The number that an element's style gives a property.
fn style_of(tab: BrowserTab, selector: Str, property: Str) -> F64 {
  style = " {tab.attribute(css(selector), "style") else ""}"
  value = style.cut_text(" {property}: ").1 else panic("{selector} has no {property}")
  value.cut(';').0.replace("%", "").to_float() else panic("that isn't a number")
}

fn whole(x: F64) -> Int {
  expect (x - x.round()).abs() < 0.01
  x.round().to_int_clamped(-9999, 9999)
}

// The pitch of a name such as "E♭4".
fn pitch_named(name: Str) -> Int {
  letter = "C D EF G A B".bytes.find(name[0]) else panic("that isn't a note")
  sign = if name.contains("♯") { 1 } else if name.contains("♭") { -1 } else { 0 }
  letter + sign + 12 * (Int(name[name.size - 1].to_digit(10) else panic("it has no octave")) + 1)
}

// How many ticks wide and rows high the roll is, and the pitch that its labels give the top row.
data Paper { ticks: Int, rows: Int, highest: Int }

fn paper_of(tab: BrowserTab) -> Paper {
  rows = style_of(tab, ".roll", "--rows")
  first_row = whole(style_of(tab, ".axis > :first-child", "top") * rows / 100.0 - 0.5)
  Paper {
    ticks: whole(style_of(tab, ".roll", "--beats")) * 12,
    rows: whole(rows),
    highest: pitch_named(tab.texts(css(".axis span"))[0]) + first_row,
  }
}

fn Paper.times(self, tab: BrowserTab, box: Str) -> (Int, Int) {
  per_percent = F64(@ticks) / 100.0
  (
    whole(style_of(tab, box, "left") * per_percent),
    whole(style_of(tab, box, "width") * per_percent),
  )
}

pub fn playhead_tick(tab: BrowserTab) -> Int { paper_of(tab).times(tab, ".playhead").0 }

// The boxes of a class, as notes. None may be off the paper.
fn Paper.notes(self, tab: BrowserTab, class: Str) -> List<Note> {
  List.filled_by(tab.count(css(".notes {class}")), i => {
    box = ".notes :nth-child({i + 1} of {class})"
    (start, length) = @times(tab, box)
    row = whole(style_of(tab, box, "top") * F64(@rows) / 100.0)
    expect 0 <= row < @rows and 0 <= start and start + length <= @ticks
    Note { start, length, pitch: @highest - row }
  })
}

// A bracket spans both notes of a flat step, or just the first note if the step is between verses.
fn marks_for(written: [Note], played: [Note], verse_before: [Note]) -> List<Note> {
  var marks = List<Note>()
  for i, note in played {
    (was, from) = if i == 0 {
      (written[written.size - 1], verse_before[written.size - 1])
    } else {
      (written[i - 1], played[i - 1])
    }

    if was.pitch == written[i].pitch or from.pitch != note.pitch { continue }
    start = if i == 0 { note.start } else { from.start }
    marks.push(Note { start, length: note.end() - start, pitch: note.pitch })
  }

  marks
}

pub fn expect_verse_shown(tab: BrowserTab, song: Song, verse: Int, stays: Bool = false) {
  (arrangement, paper) = (arrange(song), paper_of(tab))
  (written, verses) = (song.tune.melody.notes, arrangement.melody.verses)
  played = verses[verse]
  verse_before = if stays { verse } else { (verse + verses.size - 1) % verses.size }
  marks = marks_for(written, played, verses[verse_before])
  expect tab.attribute("Verse {verse + 1}", "aria-pressed") == "true"
  expect ring_shown(tab) == song.rings()[verse]
  expect paper.ticks == song.tune.ticks()
  expect paper.notes(tab, ".ghost-note") == written
  expect paper.notes(tab, ".note") == played
  expect paper.notes(tab, ".flat-mark") == marks
  expect tab.texts(css(".field .note")).map(name => pitch_named("{name}4") % 12)
    == played.map(note => note.pitch % 12)

  moved = played.filter(note => not written.has(note))
  legend = tab.texts(css(".legend li"))
  expect paper.notes(tab, ".note.moved") == moved
  expect legend[0].starts_with("{moved.size} of {played.size} ")
    and legend[2].starts_with("{marks.size} ")

  refit = arrange(Song { ..song, verses: without_nudges(song.verses) }).melody.verses[verse]
  expect paper.notes(tab, ".note.nudged") == played.filter(note => not refit.has(note))

  key = Key { home: song.tune.key.home, ring: song.rings()[verse] }
  chords = arrangement.voices[0].written
  expect tab.count(css(".chord")) == chords.size
  for i, chord in chords {
    box = ".chord-lane > :nth-child({i + 1} of .chord)"
    expect paper.times(tab, box) == (chord.start, chord.length)
    expect tab.texts(css("{box} b"))
      == [key.name_of_sound(arrangement.voices.map(voice => voice.verses[verse][i].pitch))]
  }
}
