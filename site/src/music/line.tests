import ./lookahead { is_flattened }
import ./scales { Scale }

fn from_major(scale: Scale, method: Method, pitches: [Int]) -> List<Int> {
  Refit { original: Scale.major.ring, third: 4, ring: scale.ring, method }.line(pitches)
}

expect from_major(:minor, :look_ahead, [0, 4, 9, 11, 12, -1, -3]) == [0, 3, 8, 10, 12, -2, -4]
expect from_major(:bugle, :look_ahead, []) == []

// The minor pentatonic has no second, so D has to share C or E♭.
test "a note with no peg looks ahead to see which neighbor is free" {
  expect from_major(:minor_pentatonic, :look_ahead, [7, 2, 4]) == [7, 0, 3]
  expect from_major(:minor_pentatonic, :look_ahead, [7, 2, 0]) == [7, 3, 0]
  expect from_major(:minor_pentatonic, :nearest, [7, 2, 4]) == [7, 3, 3]
}

test "it looks past any number of repeated notes" {
  expect from_major(:minor_pentatonic, :look_ahead, [2, 2, 2, 2, 2, 4]) == [0, 0, 0, 0, 0, 3]
}

test "a step flattens where there's no room, unless notes may bend" {
  expect from_major(:minor_pentatonic, :look_ahead, [0, 2, 4, 0]) == [0, 3, 3, 0]
  expect from_major(:minor_pentatonic, :bend, [0, 2, 4, 0]) == [0, 3, 5, 0]
}

test "a ring with only its home peg leaves octaves of home" {
  refit = Refit { original: Scale.major.ring, third: 4, ring: Ring([]), method: :look_ahead }
  expect refit.line([0, 7, 4, 11, 12, -1]) == [0, 12, 0, 12, 12, 0]
}

test "no note crosses a fence" {
  refit = Refit { original: Ring([2, 4]), third: 4, ring: Ring([5, 7]), method: :look_ahead }
  expect refit.line([2, 4]) == [5, 7]
  expect Refit { ..refit, fence: Fence { pitch: 2, limit: 2 } }.line([2, 4]) == [0, 7]
}

// The pitches of a scale that some generated numbers pick, from about an octave and a half.
fn tune_in(ring: Ring, picks: [u8]) -> List<Int> {
  pitches = ring.between(-5, 14)
  picks.map(pick => pitches[Int(pick) % pitches.size])
}

fn flattened_steps(before: [Int], after: [Int]) -> Int {
  var count = 0
  for i in 1..before.size {
    if before[i - 1] != before[i] and after[i - 1] == after[i] { count += 1 }
  }

  count
}

// What the page says of each method, written out without costs or windows.
fn pitches_in_role(refit: Refit, pitch: Int) -> List<Int> {
  target = Roles(refit.original, refit.third, refit.ring).target(pitch)
  if refit.method == :nearest or is_home(pitch) { return [target.nearest] }
  if refit.method == :look_ahead or target.is_shared() { return [target.below, target.above] }
  pegs = refit.ring.between(target.nearest - octave, target.nearest + octave)
  at = pegs.find(target.nearest) else panic("a target is a peg")
  pegs[at - 1..at + 2]
}

// Behind a fence, a note keeps those that are on its side, or else gets as near to them as it can.
fn pitches_allowed(refit: Refit, pitch: Int) -> List<Int> {
  in_role = pitches_in_role(refit, pitch)
  fence = refit.fence else return in_role
  is_low = pitch <= fence.pitch
  allowed =
    in_role.filter(option => if is_low { option <= fence.limit } else { option >= fence.limit })
  if not allowed.is_empty() { return allowed }
  if is_low {
    return refit.ring.between(fence.limit - octave, fence.limit).reversed()[..1]
  }

  refit.ring.between(fence.limit, fence.limit + octave)[..1]
}

// Every line that keeps its notes' roles and its steps' directions.
fn all_lines(refit: Refit, pitches: [Int]) -> List<List<Int>> {
  last = pitches.last() else return [[]]
  var lines = List<List<Int>>()
  for start in all_lines(refit, pitches[..pitches.size - 1]) {
    for next in pitches_allowed(refit, last) {
      if start.last() is some(from) {
        old_step = last - pitches[pitches.size - 2]
        if old_step * (next - from) < 0 or (old_step == 0 and next != from) { continue }
      }

      lines.push(start + [next])
    }
  }

  lines
}

test "no line that keeps the roles flattens less" (
  original: Ring,
  third: Third,
  ring: Ring,
  method: Method,
  picks: [u8; 6],
) {
  expect_best_line(Refit { original, third, ring, method }, tune_in(original, picks))
}

fn expect_best_line(refit: Refit, pitches: [Int]) {
  line = refit.line(pitches)
  rivals = all_lines(refit, pitches)
  expect rivals.has(line)
  expect rivals.map(rival => flattened_steps(pitches, rival)).min()
    == flattened_steps(pitches, line)
}

test "nor does any line behind a fence, at whichever of its notes that stands" (
  original: Ring,
  third: Third,
  ring: Ring,
  method: Method,
  picks: [u8; 6],
) {
  pitches = tune_in(original, picks)
  for pitch in Set.of(pitches) {
    fence = Fence { pitch, limit: pitch }
    expect_best_line(Refit { original, third, ring, method, fence }, pitches)
  }
}

// Generated tunes seldom crowd round a third, so this tries all those of three notes that do.
test "nor does any line whose minor third is held back, or let through the fence" {
  original = Ring([2, 3, 4, 5, 7])
  ring = each(
    Scale.major.ring,
    Scale.hirajoshi.ring,
    Scale.bugle.ring,
    Ring([1, 2, 3, 4]),
    Ring([5, 6, 8, 9, 11]),
  )
  method = each(Method.nearest, :look_ahead, :bend)
  refit = Refit { original, third: 3, ring, method, fence: Fence { pitch: 3, limit: each(3, 4) } }
  for a in original.places() {
    for b in original.places() {
      for c in original.places() { expect_best_line(refit, [a, b, c]) }
    }
  }
}

test "notes that have pegs of their own take them, and nothing flattens" (
  original: Ring,
  third: Third,
  ring: Ring,
  method: Method,
  picks: List<u8>,
) {
  roles = Roles(original, third, ring)
  pitches = tune_in(original, picks).filter(pitch => not roles.target(pitch).is_shared())
  line = Refit { original, third, ring, method }.line(pitches)
  expect line == pitches.map(pitch => roles.target(pitch).nearest)
  expect flattened_steps(pitches, line) == 0
}

test "a note bends only if a step would be lost with it on its own peg" (
  original: Ring,
  third: Third,
  ring: Ring,
  picks: List<u8>,
) {
  pitches = tune_in(original, picks)
  line = Refit { original, third, ring, method: :bend }.line(pitches)
  roles = Roles(original, third, ring)
  for i, pitch in pitches {
    target = roles.target(pitch)
    if target.is_shared() or line[i] == target.nearest { continue }
    before = pitches[..i].find_last_where(other => other != pitch)
    after = pitches[i..].find_where(other => other != pitch).map(offset => i + offset)
    neighbors = [before, after].filter_map(it => it)
    expect neighbors.any(at => (pitches[at] - pitch) * (line[at] - target.nearest) <= 0)
  }
}
