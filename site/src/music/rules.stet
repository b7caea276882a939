// The page's eight rules, numbered as in README.md. This file only says what they are, and
// `arrange`, in arrangement.stet, claims to keep them.
import ./key { Key }
import ./lookahead { Method }
import ./melody { Note }
import ./part { Part, from_home, has_same_rhythm }
import ./ring { Ring }
import ./roles { Third }
import ./song { Song }
import ./verses { fit_alone, joins_well, leaves_no_room }

pub spec fn keeps_rules_1_to_6(part: Part, original: Key, rings: [Ring]) -> Bool {
  part.verses.size == rings.size
    // 3. Every note keeps its start and its length. This is first, so that the notes pair up.
    and (every verse in part.verses { has_same_rhythm(part.written, verse) })
    // 1. Every note is in its verse's scale.
    and (every v in 0..rings.size { is_in_scale(part.verses[v], original.home, rings[v]) })
    // 2. The home note stays home, in its own octave.
    and (every verse in part.verses { keeps_home(part.written, verse, original.home) })
    // 4. No step turns round, within a verse or from any verse into any other.
    and (every verse in part.verses { keeps_directions(part.written, verse) })
    and (every a in part.verses {
      every b in part.verses { leads_into(part.written, a, b) }
    })
    // 5. A verse in the original scale has exactly the original notes.
    and (every v in 0..rings.size { rings[v] != original.ring or part.verses[v] == part.written })
    // 6. No note moves by an octave or more.
    and (every verse in part.verses { stays_within_an_octave(part.written, verse) })
}

pub spec fn is_in_scale(played: [Note], home: Int, ring: Ring) -> Bool {
  every note in played { ring.pegs[(note.pitch - home).floor_mod(12)] }
}

pub spec fn keeps_home(written: [Note], played: [Note], home: Int) -> Bool {
  every i in 0..written.size {
    (written[i].pitch - home).floor_mod(12) != 0 or played[i].pitch == written[i].pitch
  }
}

// A rise never falls, a fall never rises, and a repeated note stays repeated.
spec fn keeps_directions(written: [Note], played: [Note]) -> Bool {
  every i in 1..written.size {
    (written[i].pitch < written[i - 1].pitch or played[i].pitch >= played[i - 1].pitch)
      and (written[i].pitch > written[i - 1].pitch or played[i].pitch <= played[i - 1].pitch)
  }
}

// Nor does the step from the end of verse `a` to the start of verse `b` turn round.
spec fn leads_into(written: [Note], a: [Note], b: [Note]) -> Bool {
  last = written.size - 1
  last < 0
    or ((written[0].pitch <= written[last].pitch or b[0].pitch >= a[last].pitch)
      and (written[0].pitch >= written[last].pitch or b[0].pitch <= a[last].pitch))
}

// However strange the ring, no note is thrown into another register.
spec fn stays_within_an_octave(written: [Note], played: [Note]) -> Bool {
  every i in 0..written.size { (played[i].pitch - written[i].pitch).abs() < 12 }
}

// 7. A written fifth stays as written, on a ring that has its peg.
// 8. So does the tune's third, which takes the other third on a ring that has only that.
//
// Whether direction needs a note to be held back is judged by the verses as each would be alone.
// If those lead into each other well, they're what's played.
pub spec fn keeps_rules_7_and_8(
  part: Part,
  original: Key,
  third: Third,
  rings: [Ring],
  method: Method,
) -> Bool {
  require every note in part.written { original.has(note.pitch) }

  pitches = from_home(part.written, original)
  alone = fit_alone(pitches, original.ring, third, rings, method)
  is_crowded = rings.size > 1 and leaves_no_room(pitches, alone)
  part.verses.size == rings.size
    and (every verse in part.verses { verse.size == part.written.size })
    and keeps_anchors(part, original.home, third, rings, method == :bend, is_crowded)
    and (not joins_well(pitches, alone) or is_played_as(part, original.home, alone))
}

// Rules 7 and 8 for a nudged melody. A nudge gives a third or a fifth no more freedom than the
// refit has.
pub spec fn keeps_anchors_in(song: Song, melody: Part) -> Bool {
  (home, third) = (song.tune.key.home, song.tune.third())
  keeps_anchors(melody, home, third, song.rings(), song.method == :bend, lacks_room(song))
}

pub spec fn lacks_room(song: Song) -> Bool {
  (original, third, rings) = (song.tune.original(), song.tune.third(), song.rings())
  pitches = from_home(song.tune.melody.notes, original)
  alone = fit_alone(pitches, original.ring, third, rings, song.method)
  rings.size > 1 and leaves_no_room(pitches, alone)
}

// A third or a fifth is played on its peg, or else on the next one, if it bends or is held back.
pub spec fn keeps_anchors(
  part: Part,
  home: Int,
  third: Third,
  rings: [Ring],
  may_bend: Bool,
  is_crowded: Bool,
) -> Bool {
  every v in 0..rings.size {
    every i in 0..part.written.size {
      if pitch_in_role(part.written[i].pitch, home, third, rings[v]) is some(due) {
        played = part.verses[v][i].pitch
        played == due
          or (has_no_peg_between(played, due, home, rings[v])
            and (may_bend or (is_crowded and is_held_back(part.written, i, played, due))))
      }
    }
  }
}

// Direction between verses can keep the lower of the first and last notes from being raised.
spec fn is_held_back(written: [Note], i: Int, played: Int, due: Int) -> Bool {
  written[i].pitch == min(written[0].pitch, written[written.size - 1].pitch)
    and played < written[i].pitch < due
}

pub spec fn is_played_as(part: Part, home: Int, lines: [List<Int>]) -> Bool {
  lines.size == part.verses.size
    and (every v in 0..lines.size {
      lines[v].size == part.verses[v].size
        and (every i in 0..lines[v].size { part.verses[v][i].pitch == home + lines[v][i] })
    })
}

// What a written fifth or the tune's third should become, if the ring has a peg for it.
pub spec fn pitch_in_role(pitch: Int, home: Int, third: Third, ring: Ring) -> Int? {
  place = (pitch - home).floor_mod(12)
  if (place == 7 or place == third) and ring.pegs[place] { return pitch }
  if place == third and third == 3 and ring.pegs[4] { return pitch + 1 }
  if place == third and third == 4 and ring.pegs[3] { return pitch - 1 }
  none
}

pub spec fn has_no_peg_between(a: Int, b: Int, home: Int, ring: Ring) -> Bool {
  every pitch in min(a, b) + 1..max(a, b) { not ring.pegs[(pitch - home).floor_mod(12)] }
}
