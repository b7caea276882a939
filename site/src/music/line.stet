// Refits one line of pitches to one ring. The rules are kept here, whatever the look-ahead prefers:
// each note has a window that it can't leave, and the windows always leave the next note a way to
// go in the right direction.
import ./lookahead { Advice, Method }
import ./ring { Ring, is_home, octave, place_of }
import ./roles { Roles, Third }

// A step may flatten, but it may not turn round.
pub fn is_reversed(old_from: Int, old_to: Int, from: Int, to: Int) -> Bool {
  (old_from < old_to and from > to) or (old_from > old_to and from < to)
}

// A change of scale. A `fence` is a pitch that no note may cross, which verses.stet sets when one
// verse would otherwise lead into another the wrong way.
pub data Refit { original: Ring, third: Third, ring: Ring, method: Method, fence: Int? = none }

// The rules for one verse, with the pitches `before` and `after` it's refitted.
pub spec fn keeps_rules(original: Ring, ring: Ring, before: [Int], after: [Int]) -> Bool {
  after.size == before.size
    and (every i in 0..before.size { ring.has(after[i]) })
    and (every i in 0..before.size {
      if is_home(before[i]) { after[i] == before[i] }
    })
    and (every i in 0..before.size {
      if ring == original { after[i] == before[i] }
    })
    and (every i in 0..before.size { (after[i] - before[i]).abs() < octave })
    and (every i in 1..before.size { follows(before[i - 1], before[i], after[i - 1], after[i]) })
}

// Within a verse, a repeated note also stays repeated.
pub fn follows(old_from: Int, old_to: Int, from: Int, to: Int) -> Bool {
  not is_reversed(old_from, old_to, from, to) and (old_from != old_to or from == to)
}

pub fn Refit.line(self, pitches: [Int]) -> List<Int> {
  proved require pitches.all(pitch => @original.has(pitch))
  claim keeps_rules(@original, @ring, pitches, result)
  claim if @fence is some(fence) {
    every i in 0..pitches.size {
      if pitches[i] <= fence { result[i] <= fence } else { result[i] >= fence }
    }
  }

  if @ring == @original { return pitches }
  windows = pitches.map(pitch => @window(pitch))
  advice = Advice(pitches, windows, Roles(@original, @third, @ring), @method)
  var line = List<Int>()
  for i, pitch in pitches {
    invariant line.size == i and every done in 0..i { @may_become(pitches[done], line[done]) }

    previous = line.last()
    options = if previous is some(from) {
      @ways_on(pitches[i - 1], pitch, from)
    } else {
      @window(pitch)
    }

    // No choice, however poor, leaves a later note with nowhere to go.
    prove not options.is_empty()
    line.push(options.min_by(option => advice.cost(i, previous, option)) else panic("no way on"))
  }

  line
}

fn home_below(pitch: Int) -> Int { pitch - place_of(pitch) }

fn home_above(pitch: Int) -> Int {
  if is_home(pitch) { pitch } else { home_below(pitch) + octave }
}

// A note stays between the home notes on either side of it, which are in every scale. So a rising
// line can always go on rising, and a home note has just one choice.
fn Refit.may_become(self, pitch: Int, option: Int) -> Bool {
  @ring.has(option)
    and home_below(pitch) <= option <= home_above(pitch)
    and (@fence is not some(fence)
      or if pitch <= fence { option <= fence } else { option >= fence })
}

// All the pitches that a note may become, from low to high.
fn Refit.window(self, pitch: Int) -> List<Int> {
  claim every option: Int { result.has(option) == @may_become(pitch, option) }
  claim result.has(home_below(pitch)) or result.has(home_above(pitch))

  @ring.between(home_below(pitch), home_above(pitch)).filter(option => @may_become(pitch, option))
}

// The part of a note's window that's open to it, once the note before it has become `from`.
fn Refit.ways_on(self, old_from: Int, old_to: Int, from: Int) -> List<Int> {
  proved require @may_become(old_from, from)
  claim every to in result {
    @may_become(old_to, to) and follows(old_from, old_to, from, to)
  }

  claim result.has(from) or result.has(home_below(old_to)) or result.has(home_above(old_to))

  @window(old_to).filter(to => follows(old_from, old_to, from, to))
}
