// Refits a line once for each verse. The step from a verse's last note to the next one's first is a
// step like any other, though the two notes are in different scales.
import ./line { Refit, is_reversed, keeps_role, keeps_rules }
import ./lookahead { Method }
import ./ring { Ring }
import ./roles { Anchors, Third }

// Whether any verse can follow any other, or itself, without turning round the step between them.
// That covers a song that loops, a verse that's repeated, and verses that are put in a new order.
pub fn joins_well(before: [Int], verses: [List<Int>]) -> Bool {
  proved require verses.all(verse => verse.size == before.size)

  last = before.size - 1
  last < 0
    or verses.all(a => verses.all(b => not is_reversed(before[last], before[0], a[last], b[0])))
}

pub fn refit_verses(
  pitches: [Int],
  original: Ring,
  third: Third,
  rings: [Ring],
  method: Method,
) -> List<List<Int>> {
  proved require pitches.all(pitch => original.has(pitch))
  claim result.size == rings.size
  claim every v in 0..rings.size { keeps_rules(original, rings[v], pitches, result[v]) }
  claim joins_well(pitches, result)
  claim every v in 0..rings.size {
    every i in 0..pitches.size {
      anchors = Anchors { original, third, ring: rings[v] }
      may_be_fenced = rings.size > 1 or method == :bend
      is_held = may_be_fenced and pitches[i] == min(pitches[0], pitches[pitches.size - 1])
      keeps_role(anchors, method == :bend, is_held, pitches[i], result[v][i])
    }
  }

  verses = rings.map(ring => Refit { original, third, ring, method }.line(pitches))
  if joins_well(pitches, verses) { return verses }

  // With a fence between the first note and the last, every verse starts on one side of it and ends
  // on the other. That can cost a note its role, so it's only done when it has to be.
  fence = min(pitches[0], pitches[pitches.size - 1])
  rings.map(ring => Refit { original, third, ring, method, fence }.line(pitches))
}
