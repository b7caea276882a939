// A whole song, refitted. The page draws and plays only what `arrange` returns, and the claims here
// are the page's rules.
import ./key { Key }
import ./line { keeps_role }
import ./lookahead { Method, is_flattened }
import ./melody { Note, is_in_order }
import ./nudges { Clash, Leeway, has_every_nudge, is_nudged_by }
import ./ring { Ring, is_home }
import ./roles { Anchors, Third }
import ./song { Song }
import ./verses { fit_alone, joins_well, leaves_no_room, refit_verses }

// The melody or one voice of the chords, as it's written and as it's played in each verse. Only
// this file can make one or change it.
pub type Part { pub readonly written: List<Note>, pub readonly verses: List<List<Note>> }
  claim is_in_order(@written)
  claim every verse in @verses { has_same_rhythm(@written, verse) }

// `refit` is the melody before it's nudged, and `clashes` has the nudges that it goes without.
pub type Arrangement {
  pub readonly melody: Part,
  pub readonly voices: List<Part>,
  pub readonly refit: Part,
  pub readonly clashes: List<Clash>,
}
  claim @voices.size == 4
  claim every voice in @voices { voice.verses.size == @melody.verses.size }

pub fn arrange(song: Song) -> Arrangement {
  claim result.melody.written == song.tune.melody.notes
  claim every v in 0..4 { result.voices[v].written == song.tune.voices()[v] }
  claim every v in 0..4 {
    song.tune.harmony.is_played_by(result.voices[v].written, v, song.tune.beats_per_bar)
  }

  claim keeps_promises(result.melody, song.tune.original(), song.rings())
  claim every voice in result.voices { keeps_promises(voice, song.tune.original(), song.rings()) }
  claim result.refit.written == song.tune.melody.notes and keeps_anchors_in(song, result.melody)
  claim keeps_roles(
    result.refit,
    song.tune.original(),
    song.tune.third(),
    song.rings(),
    song.method,
  )
  claim every voice in result.voices {
    keeps_roles(voice, song.tune.original(), song.tune.third(), song.rings(), :nearest)
  }

  claim is_nudged_by(song.verses, result.refit.verses, result.melody.verses)
  claim if result.clashes.is_empty() { has_every_nudge(song.verses, result.melody.verses) }

  (original, third, rings) = (song.tune.original(), song.tune.third(), song.rings())
  refit = refit_part(song.tune.melody.notes, original, third, rings, song.method)
  (melody, clashes) = nudge_part(song, refit)

  // Chords take the nearest pegs, so that voices which double a note agree on what it becomes,
  // unless one of them is held back between verses.
  Arrangement {
    melody,
    voices: song.tune.voices().map(voice => refit_part(voice, original, third, rings, :nearest)),
    refit,
    clashes,
  }
}

spec fn keeps_promises(part: Part, original: Key, rings: [Ring]) -> Bool {
  part.verses.size == rings.size
    and (every verse in part.verses { has_same_rhythm(part.written, verse) })
    and (every v in 0..rings.size { is_in_scale(part.verses[v], original.home, rings[v]) })
    and (every verse in part.verses { keeps_home(part.written, verse, original.home) })
    and (every verse in part.verses { keeps_directions(part.written, verse) })
    and (every a in part.verses {
      every b in part.verses { leads_into(part.written, a, b) }
    })
    and (every v in 0..rings.size { rings[v] != original.ring or part.verses[v] == part.written })
    and (every verse in part.verses { stays_within_an_octave(part.written, verse) })
}

spec fn has_same_rhythm(written: [Note], played: [Note]) -> Bool {
  played.size == written.size
    and (every i in 0..written.size {
      played[i].start == written[i].start and played[i].length == written[i].length
    })
}

pub spec fn is_in_scale(played: [Note], home: Int, ring: Ring) -> Bool {
  every note in played { ring.pegs[(note.pitch - home).floor_mod(12)] }
}

pub spec fn keeps_home(written: [Note], played: [Note], home: Int) -> Bool {
  every i in 0..written.size {
    (written[i].pitch - home).floor_mod(12) != 0 or played[i].pitch == written[i].pitch
  }
}

// A rise never falls, a fall never rises, and a repeated note stays repeated.
spec fn keeps_directions(written: [Note], played: [Note]) -> Bool {
  every i in 1..written.size {
    (written[i].pitch < written[i - 1].pitch or played[i].pitch >= played[i - 1].pitch)
      and (written[i].pitch > written[i - 1].pitch or played[i].pitch <= played[i - 1].pitch)
  }
}

// Nor does the step from the end of verse `a` to the start of verse `b` turn round.
spec fn leads_into(written: [Note], a: [Note], b: [Note]) -> Bool {
  last = written.size - 1
  last < 0
    or ((written[0].pitch <= written[last].pitch or b[0].pitch >= a[last].pitch)
      and (written[0].pitch >= written[last].pitch or b[0].pitch <= a[last].pitch))
}

// However strange the ring, no note is thrown into another register.
spec fn stays_within_an_octave(written: [Note], played: [Note]) -> Bool {
  every i in 0..written.size { (played[i].pitch - written[i].pitch).abs() < 12 }
}

// Whether direction needs a note to be held back is judged by the verses as each would be alone.
// If those lead into each other well, they're what's played.
spec fn keeps_roles(
  part: Part,
  original: Key,
  third: Third,
  rings: [Ring],
  method: Method,
) -> Bool {
  require every note in part.written { original.has(note.pitch) }

  pitches = from_home(part.written, original)
  alone = fit_alone(pitches, original.ring, third, rings, method)
  is_crowded = rings.size > 1 and leaves_no_room(pitches, alone)
  part.verses.size == rings.size
    and (every verse in part.verses { verse.size == part.written.size })
    and keeps_anchors(part, original.home, third, rings, method == :bend, is_crowded)
    and (not joins_well(pitches, alone) or is_played_as(part, original.home, alone))
}

// A nudge gives a third or a fifth no more freedom than the refit has.
spec fn keeps_anchors_in(song: Song, melody: Part) -> Bool {
  (home, third) = (song.tune.key.home, song.tune.third())
  keeps_anchors(melody, home, third, song.rings(), song.method == :bend, lacks_room(song))
}

spec fn lacks_room(song: Song) -> Bool {
  (original, third, rings) = (song.tune.original(), song.tune.third(), song.rings())
  pitches = from_home(song.tune.melody.notes, original)
  alone = fit_alone(pitches, original.ring, third, rings, song.method)
  rings.size > 1 and leaves_no_room(pitches, alone)
}

// A third or a fifth is played on its peg, or else on the next one, if it bends or is held back.
spec fn keeps_anchors(
  part: Part,
  home: Int,
  third: Third,
  rings: [Ring],
  may_bend: Bool,
  is_crowded: Bool,
) -> Bool {
  every v in 0..rings.size {
    every i in 0..part.written.size {
      if pitch_in_role(part.written[i].pitch, home, third, rings[v]) is some(due) {
        played = part.verses[v][i].pitch
        played == due
          or (has_no_peg_between(played, due, home, rings[v])
            and (may_bend or (is_crowded and is_held_back(part.written, i, played, due))))
      }
    }
  }
}

// Direction between verses can keep the lower of the first and last notes from being raised.
spec fn is_held_back(written: [Note], i: Int, played: Int, due: Int) -> Bool {
  written[i].pitch == min(written[0].pitch, written[written.size - 1].pitch)
    and played < written[i].pitch < due
}

spec fn is_played_as(part: Part, home: Int, lines: [List<Int>]) -> Bool {
  lines.size == part.verses.size
    and (every v in 0..lines.size {
      lines[v].size == part.verses[v].size
        and (every i in 0..lines[v].size { part.verses[v][i].pitch == home + lines[v][i] })
    })
}

// What a written fifth or the tune's third should become, if the ring has a peg for it.
spec fn pitch_in_role(pitch: Int, home: Int, third: Third, ring: Ring) -> Int? {
  place = (pitch - home).floor_mod(12)
  if (place == 7 or place == third) and ring.pegs[place] { return pitch }
  if place == third and third == 3 and ring.pegs[4] { return pitch + 1 }
  if place == third and third == 4 and ring.pegs[3] { return pitch - 1 }
  none
}

spec fn has_no_peg_between(a: Int, b: Int, home: Int, ring: Ring) -> Bool {
  every pitch in min(a, b) + 1..max(a, b) { not ring.pegs[(pitch - home).floor_mod(12)] }
}

fn refit_part(written: [Note], original: Key, third: Third, rings: [Ring], method: Method) -> Part {
  proved require is_in_order(written)
  proved require every note in written { original.has(note.pitch) }
  claim result.written == written and keeps_promises(result, original, rings)
  claim keeps_roles(result, original, third, rings, method)

  pitches = from_home(written, original)
  lines = refit_verses(pitches, original.ring, third, rings, method)
  part = Part { written, verses: lines.map(line => with_pitches(written, line, original.home)) }
  spec alone = fit_alone(pitches, original.ring, third, rings, method)
  spec is_crowded = rings.size > 1 and leaves_no_room(pitches, alone)
  prove is_played_as(part, original.home, lines)
  proof anchors_are_kept(part, original, third, rings, method == :bend, is_crowded, pitches, lines)
  part
}

// Restates what `refit_verses` says of pitches from home, in terms of notes.
proof fn anchors_are_kept(
  part: Part,
  original: Key,
  third: Third,
  rings: [Ring],
  may_bend: Bool,
  is_crowded: Bool,
  pitches: [Int],
  lines: [List<Int>],
) {
  require pitches.size == part.written.size and lines.size == rings.size
  require every i in 0..pitches.size { pitches[i] == part.written[i].pitch - original.home }
  require pitches.all(pitch => original.ring.has(pitch))
  require lines.all(line => line.size == pitches.size) and is_played_as(part, original.home, lines)
  require every v in 0..rings.size {
    every i in 0..pitches.size {
      anchors = Anchors { original: original.ring, third, ring: rings[v] }
      is_held = is_crowded and pitches[i] == min(pitches[0], pitches[pitches.size - 1])
      keeps_role(anchors, may_bend, is_held, pitches[i], lines[v][i])
    }
  }

  claim keeps_anchors(part, original.home, third, rings, may_bend, is_crowded)
}

fn nudge_part(song: Song, refit: Part) -> (Part, List<Clash>) {
  spec original = song.tune.original()
  proved require keeps_promises(refit, original, song.rings()) and keeps_anchors_in(song, refit)
  claim result.0.written == refit.written and keeps_promises(result.0, original, song.rings())
  claim keeps_anchors_in(song, result.0)
  claim is_nudged_by(song.verses, refit.verses, result.0.verses)
  claim if result.1.is_empty() { has_every_nudge(song.verses, result.0.verses) }

  if not song.has_nudges() { return (refit, []) }
  leeway = Leeway(song, refit)
  (verses, clashes) = leeway.apply()
  part = Part { written: refit.written, verses }
  proof nudges_keep_promises(leeway, part)
  proof nudges_keep_anchors(leeway, part, lacks_room(song))
  (part, clashes)
}

// Rules 1, 2 and 5 to 8, for a note that isn't where the refit put it.
pub spec fn may_be_nudged_to(leeway: Leeway, verse: Int, written: Int, pitch: Int) -> Bool {
  (home, ring) = (leeway.original.home, leeway.rings[verse])
  ring.pegs[(pitch - home).floor_mod(12)]
    and (written - home).floor_mod(12) != 0
    and ring != leeway.original.ring
    and (pitch - written).abs() < 12
    and (pitch_in_role(written, home, leeway.third, ring) is not some(due)
      or pitch == due
      or (leeway.may_bend and has_no_peg_between(pitch, due, home, ring)))
}

proof fn nudges_keep_promises(leeway: Leeway, part: Part) {
  require keeps_promises(leeway.refit, leeway.original, leeway.rings)
  require part.written == leeway.refit.written
  require is_nudged_by(leeway.verses, leeway.refit.verses, part.verses)
    and leeway.keeps_rules(part.verses)

  claim keeps_promises(part, leeway.original, leeway.rings)
}

proof fn nudges_keep_anchors(leeway: Leeway, part: Part, is_crowded: Bool) {
  spec home = leeway.original.home

  require keeps_promises(leeway.refit, leeway.original, leeway.rings)
  require keeps_anchors(leeway.refit, home, leeway.third, leeway.rings, leeway.may_bend, is_crowded)
  require part.written == leeway.refit.written
  require is_nudged_by(leeway.verses, leeway.refit.verses, part.verses)
    and leeway.keeps_rules(part.verses)

  claim keeps_anchors(part, home, leeway.third, leeway.rings, leeway.may_bend, is_crowded)
}

fn from_home(written: [Note], original: Key) -> List<Int> {
  proved require every note in written { original.has(note.pitch) }
  claim result.size == written.size and result.all(pitch => original.ring.has(pitch))
  claim every i in 0..written.size { result[i] == written[i].pitch - original.home }

  written.map(note => note.pitch - original.home)
}

fn with_pitches(written: [Note], line: [Int], home: Int) -> List<Note> {
  List.filled_by(written.size, i => Note { ..written[i], pitch: home + line[i] })
}

// The notes of a verse that repeat the pitch before them, where the written tune moved. The song
// goes round, so a verse's first note is compared with the last of the verse before it, or with its
// own last if the verse is repeated.
pub fn Part.flattened(self, verse: Int, is_repeated: Bool = false) -> List<Int> {
  require 0 <= verse < @verses.size
  claim result == range_list(0, @written.size).filter(i => @has_gone_flat(verse, is_repeated, i))

  var found = List<Int>()
  for i, note in @verses[verse] {
    before = (i - 1).floor_mod(@written.size)
    verse_before = if i == 0 and not is_repeated {
      (verse - 1).floor_mod(@verses.size)
    } else {
      verse
    }

    from = @verses[verse_before][before].pitch
    if is_flattened(@written[before].pitch, @written[i].pitch, from, note.pitch) { found.push(i) }
  }

  found
}

spec fn Part.has_gone_flat(self, verse: Int, is_repeated: Bool, i: Int) -> Bool {
  played = @verses[verse]
  if i > 0 {
    return @written[i].pitch != @written[i - 1].pitch and played[i].pitch == played[i - 1].pitch
  }

  last = @written.size - 1
  listed_before = if verse == 0 { @verses.size - 1 } else { verse - 1 }
  verse_before = if is_repeated { played } else { @verses[listed_before] }
  @written[0].pitch != @written[last].pitch and played[0].pitch == verse_before[last].pitch
}

// How many notes of a verse aren't as written.
pub fn Part.moved_count(self, verse: Int) -> Int {
  require 0 <= verse < @verses.size
  claim result
    == range_list(0, @written.size).count(i => @verses[verse][i].pitch != @written[i].pitch)

  var count = 0
  for i, note in @verses[verse] {
    if note != @written[i] { count += 1 }
  }

  count
}
