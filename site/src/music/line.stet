// Refits one line of pitches to one ring. The rules are kept here, whatever the look-ahead prefers:
// each note has a window that it can't leave, and the windows always leave the next note a way to
// go in the right direction.
import ./lookahead { Advice, Method }
import ./ring { Ring, is_home, octave, place_of }
import ./roles { Anchors, Roles, Third }

// A step may flatten, but it may not turn round.
pub fn is_reversed(old_from: Int, old_to: Int, from: Int, to: Int) -> Bool {
  (old_from < old_to and from > to) or (old_from > old_to and from < to)
}

// Notes that are written at or below `pitch` are played at or below `limit`, and the others at or
// above it. verses.stet sets one when a verse would otherwise lead into another the wrong way.
pub data Fence { pitch: Int, limit: Int }

pub fn Fence.allows(self, written: Int, played: Int) -> Bool {
  if written <= @pitch { played <= @limit } else { played >= @limit }
}

// A change of scale. A fence's limit is its own pitch, unless it lets a minor third be raised.
pub data Refit { original: Ring, third: Third, ring: Ring, method: Method, fence: Fence? = none }
  where fence is not some(set)
    or set.limit == set.pitch
    or (third == 3 and place_of(set.pitch) == 3 and set.limit - 1 == set.pitch)

// The rules for one verse, with the pitches `before` and `after` it's refitted.
pub spec fn keeps_rules(original: Ring, ring: Ring, before: [Int], after: [Int]) -> Bool {
  after.size == before.size
    and (every i in 0..before.size { ring.has(after[i]) })
    and (every i in 0..before.size {
      if is_home(before[i]) { after[i] == before[i] }
    })
    and (every i in 0..before.size {
      if ring == original { after[i] == before[i] }
    })
    and (every i in 0..before.size { (after[i] - before[i]).abs() < octave })
    and (every i in 1..before.size { follows(before[i - 1], before[i], after[i - 1], after[i]) })
}

// A note doesn't pass an anchor's peg, or if it may bend, the peg beyond that. A third that's held
// back from a peg above it takes the next one down.
pub spec fn keeps_role(
  anchors: Anchors,
  may_bend: Bool,
  is_held: Bool,
  before: Int,
  after: Int,
) -> Bool {
  place = place_of(before)
  (low, high) = (before - place + anchors.below(place), before - place + anchors.above(place))
  low <= after <= high
    or ((may_bend or (is_held and after < before < low))
      and (every pitch in after + 1..low { not anchors.ring.pegs[pitch.floor_mod(octave)] })
      and (every pitch in high + 1..after { not anchors.ring.pegs[pitch.floor_mod(octave)] }))
}

// Within a verse, a repeated note also stays repeated.
pub fn follows(old_from: Int, old_to: Int, from: Int, to: Int) -> Bool {
  not is_reversed(old_from, old_to, from, to) and (old_from != old_to or from == to)
}

pub fn Refit.line(self, pitches: [Int]) -> List<Int> {
  proved require pitches.all(pitch => @original.has(pitch))
  claim keeps_rules(@original, @ring, pitches, result)
  claim every i in 0..pitches.size {
    keeps_role(@anchors(), @method == :bend, @is_fenced_at(pitches[i]), pitches[i], result[i])
  }

  claim if @fence is some(fence) {
    every i in 0..pitches.size { fence.allows(pitches[i], result[i]) }
  }

  if @ring == @original { return pitches }
  windows = pitches.map(pitch => @window(pitch))
  advice = Advice(pitches, windows, Roles(@original, @third, @ring), @method)
  var line = List<Int>()
  for i, pitch in pitches {
    invariant line.size == i and every done in 0..i { @may_become(pitches[done], line[done]) }

    previous = line.last()
    options = if previous is some(from) {
      @ways_on(pitches[i - 1], pitch, from, windows[i])
    } else {
      windows[i]
    }

    // No choice, however poor, leaves a later note with nowhere to go.
    prove not options.is_empty()
    line.push(options.min_by(option => advice.cost(i, previous, option)) else panic("no way on"))
  }

  line
}

fn home_below(pitch: Int) -> Int { pitch - place_of(pitch) }

fn home_above(pitch: Int) -> Int {
  if is_home(pitch) { pitch } else { home_below(pitch) + octave }
}

// A note stays between the home notes on either side of it, which are in every scale. So a rising
// line can always go on rising, and a home note has just one choice.
fn Refit.may_become(self, pitch: Int, option: Int) -> Bool {
  @ring.has(option)
    and home_below(pitch) <= option <= home_above(pitch)
    and (@fence is not some(fence) or fence.allows(pitch, option))
    and @respects_anchors(pitch, option - home_below(pitch))
}

fn Refit.anchors(self) -> Anchors { Anchors { original: @original, third: @third, ring: @ring } }

fn Refit.is_fenced_at(self, pitch: Int) -> Bool {
  @fence is some(fence) and fence.pitch == pitch and fence.limit == pitch
}

// A note also stays between the pegs of the anchors on either side of it, so an anchor stays on its
// own. Bend may go one peg further, and so does a third that's held back. `to` is a place up to 12.
fn Refit.respects_anchors(self, pitch: Int, to: Int) -> Bool {
  place = place_of(pitch)
  (low, high) = (@anchors().below(place), @anchors().above(place))
  low <= to <= high
    or ((@method == :bend or (low > place and @is_fenced_at(pitch)))
      and not @ring.has_between(to, low)
      and not @ring.has_between(high, to))
}

// Whether some options include the home below a note, the peg of an anchor beside it, or a peg that
// a third can be held back on.
spec fn Refit.has_refuge(self, pitch: Int, options: [Int]) -> Bool {
  place = place_of(pitch)
  options.has(pitch - place)
    or options.has(pitch - place + @anchors().below(place))
    or options.has(pitch - place + @anchors().above(place))
    or options.has(pitch - place + 1)
    or options.has(pitch - place + 2)
}

// All the pitches that a note may become, from low to high.
fn Refit.window(self, pitch: Int) -> List<Int> {
  claim every option: Int { result.has(option) == @may_become(pitch, option) }
  claim @has_refuge(pitch, result)

  @ring.between(home_below(pitch), home_above(pitch)).filter(option => @may_become(pitch, option))
}

// The part of a note's window that's open to it, once the note before it has become `from`.
fn Refit.ways_on(self, old_from: Int, old_to: Int, from: Int, window: [Int]) -> List<Int> {
  proved require @may_become(old_from, from)
  proved require every to: Int { window.has(to) == @may_become(old_to, to) }
  proved require @has_refuge(old_to, window)
  claim every to in result {
    @may_become(old_to, to) and follows(old_from, old_to, from, to)
  }

  claim result.has(from) or @has_refuge(old_to, result)

  window.filter(to => follows(old_from, old_to, from, to))
}
