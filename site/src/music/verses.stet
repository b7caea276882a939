// Refits a line once for each verse. The step from a verse's last note to the next one's first is a
// step like any other, though the two notes are in different scales.
import ./line { Fence, Refit, is_reversed, keeps_role, keeps_rules }
import ./lookahead { Method }
import ./ring { Ring, place_of }
import ./roles { Anchors, Third }

// Whether any verse can follow any other, or itself, without turning round the step between them.
// That covers a song that loops, a verse that's repeated, and verses that are put in a new order.
pub fn joins_well(before: [Int], verses: [List<Int>]) -> Bool {
  proved require verses.all(verse => verse.size == before.size)
  spec end = before.size - 1
  claim result
    == (end < 0
      or (every a in verses {
        every b in verses {
          (before[0] <= before[end] or b[0] >= a[end])
            and (before[0] >= before[end] or b[0] <= a[end])
        }
      }))

  last = before.size - 1
  last < 0
    or verses.all(a => verses.all(b => not is_reversed(before[last], before[0], a[last], b[0])))
}

// Each verse as it would be if no verse came before or after it.
pub fn fit_alone(
  pitches: [Int],
  original: Ring,
  third: Third,
  rings: [Ring],
  method: Method,
) -> List<List<Int>> {
  proved require pitches.all(pitch => original.has(pitch))
  claim result.size == rings.size
  claim every v in 0..rings.size { keeps_rules(original, rings[v], pitches, result[v]) }
  claim every v in 0..rings.size {
    every i in 0..pitches.size {
      anchors = Anchors { original, third, ring: rings[v] }
      keeps_role(anchors, method == :bend, false, pitches[i], result[v][i])
    }
  }

  rings.map(ring => Refit { original, third, ring, method }.line(pitches))
}

// Whether some verse brings the higher of a line's first and last notes down to where the lower is
// written. Raising the lower one at all would then turn round the step to or from that verse.
pub spec fn leaves_no_room(before: [Int], verses: [List<Int>]) -> Bool {
  last = before.size - 1
  last >= 0
    and (any verse in verses {
      (before[0] < before[last] and verse[last] <= before[0])
        or (before[last] < before[0] and verse[0] <= before[last])
    })
}

pub fn refit_verses(
  pitches: [Int],
  original: Ring,
  third: Third,
  rings: [Ring],
  method: Method,
) -> List<List<Int>> {
  proved require pitches.all(pitch => original.has(pitch))
  claim result.size == rings.size
  claim every v in 0..rings.size { keeps_rules(original, rings[v], pitches, result[v]) }
  claim joins_well(pitches, result)
  spec alone = fit_alone(pitches, original, third, rings, method)
  spec is_crowded = rings.size > 1 and leaves_no_room(pitches, alone)
  claim if joins_well(pitches, alone) { result == alone }
  claim every v in 0..rings.size {
    every i in 0..pitches.size {
      anchors = Anchors { original, third, ring: rings[v] }
      is_held = is_crowded and pitches[i] == min(pitches[0], pitches[pitches.size - 1])
      keeps_role(anchors, method == :bend, is_held, pitches[i], result[v][i])
    }
  }

  verses = fit_alone(pitches, original, third, rings, method)
  if joins_well(pitches, verses) { return verses }

  // With a fence between the first note and the last, every verse starts on one side of it and ends
  // on the other. That can cost a note its role, so it's only done when it has to be.
  fence = fence_for(pitches, original, third, rings, verses)
  spec place = place_of(fence.pitch)
  prove method == :bend
    or is_crowded
    or fence.limit > fence.pitch
    or (every ring in rings { Anchors { original, third, ring }.below(place) <= place })
  rings.map(ring => Refit { original, third, ring, method, fence }.line(pitches))
}

// The fence stands at the lower of the first and last notes. If that's a minor third that a ring
// raises, it lets it be raised, so long as the verses leave room for that.
fn fence_for(
  pitches: [Int],
  original: Ring,
  third: Third,
  rings: [Ring],
  verses: [List<Int>],
) -> Fence {
  proved require not pitches.is_empty() and verses.all(verse => verse.size == pitches.size)
  proved require pitches[0] != pitches[pitches.size - 1]
  claim result.pitch == min(pitches[0], pitches[pitches.size - 1])
  claim result.limit == result.pitch
    or (third == 3 and place_of(result.pitch) == 3 and result.limit == result.pitch + 1)
  claim result.limit > result.pitch
    or leaves_no_room(pitches, verses)
    or (every ring in rings {
      Anchors { original, third, ring }.below(place_of(result.pitch)) <= place_of(result.pitch)
    })

  last = pitches.size - 1
  (low, high_end) = if pitches[0] < pitches[last] { (pitches[0], last) } else { (pitches[last], 0) }
  place = place_of(low)
  is_raised = rings.any(ring => Anchors { original, third, ring }.below(place) > place)
  has_room = verses.all(verse => verse[high_end] > low)
  Fence { pitch: low, limit: if is_raised and has_room { low + 1 } else { low } }
}
