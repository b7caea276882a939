import random
import ./arrangement { arrange }
import ./examples { nudged, song_in, two_blues }
import ./sketch { tuneful_sketch }

fn pitches_of(song: Song) -> List<List<Int>> {
  arrange(song).melody.verses.map(line => line.map(note => note.pitch))
}

test "a nudge is played in its own verse, and leaves the chords alone" {
  var song = two_blues()
  song.verses[0].nudges[2] = 66
  expect pitches_of(song) == [[60, 63, 66, 70, 67, 63, 60], [60, 63, 65, 70, 67, 63, 60]]
  arrangement = arrange(song)
  expect arrangement.voices == arrange(two_blues()).voices and arrangement.clashes == []
  expect arrangement.refit == arrange(two_blues()).melody
}

test "a nudge that would break a rule is left out, and its neighbor is kept" {
  (note, pitch, objection) = each(
    (7, 66, Objection.no_such_note),
    (-1, 66, :no_such_note),
    (0, 63, :home),
    (3, 82, :too_far),
    (3, Int.min_value(), Objection.too_far),
    (3, 69, :off_scale),
    (1, 65, :anchored),
    (4, 66, :anchored),
  )
  var song = two_blues()
  song.verses[0].nudges[2] = 66
  song.verses[0].nudges[note] = pitch
  expect pitches_of(song)[0] == [60, 63, 66, 70, 67, 63, 60]
  expect arrange(song).clashes == [Clash { verse: 0, note, objection }]
}

test "a verse in the original scale plays no nudge" {
  var song = song_in("C4 D F", [:major])
  song.verses[0].nudges[1] = 64
  expect pitches_of(song) == [[60, 62, 65]]
  expect arrange(song).clashes == [Clash { verse: 0, note: 1, objection: :as_written }]
}

test "repeated notes are nudged all together, or not at all" {
  var song = song_in("C4 F F F C", [:blues])
  for note in 1..=2 { song.verses[0].nudges[note] = 66 }
  expect pitches_of(song) == [[60, 65, 65, 65, 60]]
  expect arrange(song).clashes.map(clash => clash.objection) == [:turns_step, :turns_step]
  song.verses[0].nudges[3] = 66
  expect pitches_of(song) == [[60, 66, 66, 66, 60]]
}

// The tune falls from F to D as it comes round, so no verse may start above where any ends.
test "a nudge that relies on another verse's goes when that one does" {
  var song = song_in("D4 A4 F F", [:blues, :blues])
  song.verses[0].nudges = Map.of([0, 2, 3], note => (note, 66))
  song.verses[1].nudges = Map.of([2, 3], note => (note, 66))
  expect pitches_of(song) == [[66, 70, 66, 66], [63, 70, 66, 66]]
  _ = song.verses[1].nudges.swap_remove(2)
  expect pitches_of(song) == [[63, 70, 66, 66], [63, 70, 65, 65]]
  expect arrange(song).clashes.last() == Clash { verse: 0, note: 0, objection: :turns_join }
}

test "a note goes peg by peg, and leaves no nudge once it's back" {
  once = nudged(two_blues(), 2, :up)
  expect pitches_of(once)[0][2] == 66 and pitches_of(nudged(once, 2, :up))[0][2] == 67
  expect nudged(once, 2, :down) == two_blues()
}

test "a note may pass home, but not go an octave from where it's written" {
  var song = two_blues()
  for peg in [72, 75, 77, 78, 79] {
    song = nudged(song, 3, :up)
    expect pitches_of(song)[0] == [60, 63, 65, peg, 67, 63, 60]
  }

  expect nudged(song, 3, :up) fails Clash { verse: 0, note: 3, objection: :too_far }
}

test "a note takes its repeats along, and a neighbor that it would pass" {
  var song = song_in("C4 F F A C", [:minor_pentatonic])
  for pitches in [[67, 67, 70], [70, 70, 70], [72, 72, 72]] {
    song = nudged(song, 2, :up)
    expect pitches_of(song)[0][1..4] == pitches
  }

  expect nudged(song, 2, :up) fails Clash { verse: 0, note: 4, objection: :home }
}

test "a first note takes its own verse's last along, but never another's" {
  level = nudged(song_in("D4 G F", [:blues]), 0, :up)
  expect pitches_of(nudged(level, 0, :up)) == [[66, 67, 66]]
  two_verses = nudged(song_in("D4 G F", [:blues, :blues]), 0, :up)
  expect nudged(two_verses, 0, :up) fails Clash { verse: 0, note: 0, objection: :turns_join }
}

test "a note can't go back to the refit's pitch while another verse's nudge relies on it" {
  var song = song_in("D4 A4 F", [:blues, :blues])
  for (verse, note) in [(1, 2), (0, 0), (0, 0)] { song = nudged(song, note, :up, verse: verse) }
  expect pitches_of(song) == [[66, 70, 66], [63, 70, 66]]
  expect nudged(song, 2, :down, verse: 1) fails Clash { objection: :turns_join, .. }
}

test "the fifth goes one peg aside with Bend, and otherwise stays" {
  expect nudged(two_blues(), 4, :down) fails Clash { objection: :anchored, .. }
  bent = nudged(Song { ..two_blues(), method: :bend }, 4, :down)
  expect pitches_of(bent)[0][4] == 66
  expect nudged(bent, 4, :down) fails Clash { objection: :bent_too_far, .. }
}

// README's rules, word for word, for one verse of `lines`. A third may stay where it was held back.
fn keeps_rules(song: Song, refit: [Note], lines: [List<Int>], verse: Int) -> Bool {
  written = song.tune.melody.notes.map(note => note.pitch)
  (line, ring, home) = (lines[verse], song.rings()[verse], song.tune.key.home)
  (third, last) = (song.tune.third(), written.size - 1)
  if ring == song.tune.original().ring and line != written { return false }
  for i, pitch in line {
    place = (written[i] - home).floor_mod(12)
    if not ring.has(pitch - home) or (pitch - written[i]).abs() >= 12 { return false }
    if place == 0 and pitch != written[i] { return false }
    if i > 0 {
      (was, step) = (written[i] - written[i - 1], pitch - line[i - 1])
      if was * step < 0 or (was == 0 and step != 0) { return false }
    }

    pegs: List<Int> = if place == 7 {
      [7]
    } else if place == third {
      [third, 7 - third]
    } else {
      []
    }

    due = written[i] - place + (pegs.first_where(peg => ring.has(peg)) else continue)
    pegs_aside = ring.between(min(pitch, due) - home, max(pitch, due) - home).size - 1
    if pitch != refit[i].pitch and pegs_aside > (if song.method == :bend { 1 } else { 0 }) {
      return false
    }
  }

  lines.all(a => lines.all(b => (written[0] - written[last]) * (b[0] - a[last]) >= 0))
}

// Tries taking each set of the other notes along, and gives the smallest that keeps the rules.
fn best_nudge(song: Song, verse: Int, note: Int, direction: Direction) -> List<List<Int>>? {
  (before, refit) = (pitches_of(song), arrange(song).refit.verses[verse])
  (from, home) = (before[verse][note], song.tune.key.home)
  pegs = song.rings()[verse].between(-home, 127).map(pitch => pitch + home)
  peg = pegs[(pegs.find(from) else panic("it's off the scale")) + direction.sign]
  var found = List<List<List<Int>>>()
  for chosen in 0..1 << refit.size {
    var lines = before
    for i in 0..refit.size {
      if i == note or (chosen >> i) % 2 == 1 { lines[verse][i] = peg }
    }

    if keeps_rules(song, refit, lines, verse) { found.push(lines) }
  }

  found.min_by(lines => lines[verse].count(pitch => pitch == peg))
}

// Up to five notes that lie close together, in up to three verses.
fn crowded_song(seed: Int) -> Song {
  var sketch = tuneful_sketch(seed)
  sketch.notes.truncate(1 + seed % 5)
  sketch.chords.truncate(1)
  sketch.later_rings.truncate(seed % 3)
  sketch.song()
}

test "a nudge moves the fewest notes that keep the rules, and is refused only if none do" (
  seed: u16,
) {
  var song = crowded_song(seed), rng = random.new(seed)
  if song.tune.melody.notes.is_empty() { return }
  for _ in 0..12 {
    (verse, note) = (rng.below(song.verses.size), rng.below(song.tune.melody.notes.size))
    direction = Direction.all[rng.below(2)]
    if best_nudge(song, verse, note, direction) is some(lines) {
      song = nudged(song, note, direction, verse: verse)
      expect pitches_of(song) == lines and arrange(song).clashes == []
    } else {
      expect nudged(song, note, direction, verse: verse) fails Clash { .. }
    }
  }
}
