// A whole song, refitted. The page draws and plays only what `arrange` returns, and its claims say
// that this keeps the eight rules in rules.stet.
import ./key { Key }
import ./line { keeps_role }
import ./lookahead { Method }
import ./melody { Note, is_in_order }
import ./nudges { Clash, Leeway, has_every_nudge, is_nudged_by }
import ./part { Part, from_home }
import ./ring { Ring }
import ./roles { Anchors, Third }
import ./rules {
  is_played_as, keeps_anchors, keeps_anchors_in, keeps_rules_1_to_6, keeps_rules_7_and_8,
  lacks_room,
}
import ./song { Song }
import ./verses { fit_alone, leaves_no_room, refit_verses }

// `refit` is the melody before it's nudged, and `clashes` has the nudges that it goes without.
// Only this file can make one or change it.
pub type Arrangement {
  pub readonly melody: Part,
  pub readonly voices: List<Part>,
  pub readonly refit: Part,
  pub readonly clashes: List<Clash>,
}
  claim @voices.size == 4
  claim every voice in @voices { voice.verses.size == @melody.verses.size }

pub fn arrange(song: Song) -> Arrangement {
  claim result.melody.written == song.tune.melody.notes
  claim every v in 0..4 { result.voices[v].written == song.tune.voices()[v] }
  claim every v in 0..4 {
    song.tune.harmony.is_played_by(result.voices[v].written, v, song.tune.beats_per_bar)
  }

  claim keeps_rules_1_to_6(result.melody, song.tune.original(), song.rings())
  claim every voice in result.voices {
    keeps_rules_1_to_6(voice, song.tune.original(), song.rings())
  }

  claim result.refit.written == song.tune.melody.notes and keeps_anchors_in(song, result.melody)
  claim keeps_rules_7_and_8(
    result.refit,
    song.tune.original(),
    song.tune.third(),
    song.rings(),
    song.method,
  )
  claim every voice in result.voices {
    keeps_rules_7_and_8(voice, song.tune.original(), song.tune.third(), song.rings(), :nearest)
  }

  claim is_nudged_by(song.verses, result.refit.verses, result.melody.verses)
  claim if result.clashes.is_empty() { has_every_nudge(song.verses, result.melody.verses) }

  (original, third, rings) = (song.tune.original(), song.tune.third(), song.rings())
  refit = refit_part(song.tune.melody.notes, original, third, rings, song.method)
  (melody, clashes) = nudge_part(song, refit)

  // Chords take the nearest pegs, so that voices which double a note agree on what it becomes,
  // unless one of them is held back between verses.
  Arrangement {
    melody,
    voices: song.tune.voices().map(voice => refit_part(voice, original, third, rings, :nearest)),
    refit,
    clashes,
  }
}

fn refit_part(written: [Note], original: Key, third: Third, rings: [Ring], method: Method) -> Part {
  proved require is_in_order(written)
  proved require every note in written { original.has(note.pitch) }
  claim result.written == written and keeps_rules_1_to_6(result, original, rings)
  claim keeps_rules_7_and_8(result, original, third, rings, method)

  pitches = from_home(written, original)
  lines = refit_verses(pitches, original.ring, third, rings, method)
  part = Part(written, lines.map(line => with_pitches(written, line, original.home)))
  spec alone = fit_alone(pitches, original.ring, third, rings, method)
  spec is_crowded = rings.size > 1 and leaves_no_room(pitches, alone)
  prove is_played_as(part, original.home, lines)
  proof anchors_are_kept(part, original, third, rings, method == :bend, is_crowded, pitches, lines)
  part
}

// Restates what `refit_verses` says of pitches from home, in terms of notes.
proof fn anchors_are_kept(
  part: Part,
  original: Key,
  third: Third,
  rings: [Ring],
  may_bend: Bool,
  is_crowded: Bool,
  pitches: [Int],
  lines: [List<Int>],
) {
  require pitches.size == part.written.size and lines.size == rings.size
  require every i in 0..pitches.size { pitches[i] == part.written[i].pitch - original.home }
  require pitches.all(pitch => original.ring.has(pitch))
  require lines.all(line => line.size == pitches.size) and is_played_as(part, original.home, lines)
  require every v in 0..rings.size {
    every i in 0..pitches.size {
      anchors = Anchors { original: original.ring, third, ring: rings[v] }
      is_held = is_crowded and pitches[i] == min(pitches[0], pitches[pitches.size - 1])
      keeps_role(anchors, may_bend, is_held, pitches[i], lines[v][i])
    }
  }

  claim keeps_anchors(part, original.home, third, rings, may_bend, is_crowded)
}

fn nudge_part(song: Song, refit: Part) -> (Part, List<Clash>) {
  spec original = song.tune.original()
  proved require keeps_rules_1_to_6(refit, original, song.rings()) and keeps_anchors_in(song, refit)
  claim result.0.written == refit.written and keeps_rules_1_to_6(result.0, original, song.rings())
  claim keeps_anchors_in(song, result.0)
  claim is_nudged_by(song.verses, refit.verses, result.0.verses)
  claim if result.1.is_empty() { has_every_nudge(song.verses, result.0.verses) }

  if not song.has_nudges() { return (refit, []) }
  leeway = Leeway(song, refit)
  (verses, clashes) = leeway.apply()
  part = Part(refit.written, verses)
  proof nudges_keep_rules_1_to_6(leeway, part)
  proof nudges_keep_anchors(leeway, part, lacks_room(song))
  (part, clashes)
}

proof fn nudges_keep_rules_1_to_6(leeway: Leeway, part: Part) {
  require keeps_rules_1_to_6(leeway.refit, leeway.original, leeway.rings)
  require part.written == leeway.refit.written
  require is_nudged_by(leeway.verses, leeway.refit.verses, part.verses)
    and leeway.keeps_rules(part.verses)

  claim keeps_rules_1_to_6(part, leeway.original, leeway.rings)
}

proof fn nudges_keep_anchors(leeway: Leeway, part: Part, is_crowded: Bool) {
  spec home = leeway.original.home

  require keeps_rules_1_to_6(leeway.refit, leeway.original, leeway.rings)
  require keeps_anchors(leeway.refit, home, leeway.third, leeway.rings, leeway.may_bend, is_crowded)
  require part.written == leeway.refit.written
  require is_nudged_by(leeway.verses, leeway.refit.verses, part.verses)
    and leeway.keeps_rules(part.verses)

  claim keeps_anchors(part, home, leeway.third, leeway.rings, leeway.may_bend, is_crowded)
}

fn with_pitches(written: [Note], line: [Int], home: Int) -> List<Note> {
  List.filled_by(written.size, i => Note { ..written[i], pitch: home + line[i] })
}
