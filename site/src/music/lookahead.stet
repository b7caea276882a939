// Weighs a note's choices by all that follows it. Nothing here can break a rule, since line.stet
// only asks it to choose among pitches that keep them.
import json { Json }
import ./line { follows }
import ./melody { max_notes }
import ./ring { octave }
import ./roles { Roles, Target }

pub table Method | title: Str    | explanation: Str {
  nearest        | "Nearest peg" | "A note with no peg of its own always takes the nearest one."
  look_ahead     | "Look ahead"  | "A note with no peg of its own takes whichever neighbor keeps the tune moving."
  bend           | "Bend"        | "Any note but home may step one peg aside, to save a rise or a fall."
}

pub Method is Json

// The weights are far enough apart that no amount of one outweighs the one before: keep each note's
// role, then flatten as few steps as possible, and then stay near the nearest peg.
const cost_of_straying = 100_000_000
const cost_of_flattening = 100_000

// That has to hold on the longest line, where every note may be almost an octave from its peg.
expect max_notes * octave < cost_of_flattening
expect max_notes * (cost_of_flattening + octave) < cost_of_straying

pub fn is_flattened(old_from: Int, old_to: Int, from: Int, to: Int) -> Bool {
  old_from != old_to and from == to
}

// A pitch that a note might take, and the least that this costs from there to the end of the line.
data Choice { pitch: Int, cost: Int }

pub type Advice { pitches: List<Int>, method: Method, choices: List<List<Choice>> }

// Works backward from the last note, so that each note knows what its choices lead to.
pub fn Advice.new(pitches: [Int], options: [List<Int>], roles: Roles, method: Method) -> Advice {
  var advice = Advice { pitches, method, choices: List.filled(pitches.size, []) }
  for i in reverse 0..pitches.size {
    target = roles.target(pitches[i])
    choices = options[i].map(pitch => {
      own_cost = role_cost(pitch, target, options[i], method)
      Choice { pitch, cost: own_cost + advice.cost_after(i, pitch) }
    })

    advice.choices[i] = choices
  }

  advice
}

// The least that the rest of the line costs, if note `i` goes from `previous` to `pitch`.
pub fn Advice.cost(self, i: Int, previous: Int?, pitch: Int) -> Int {
  choice = @choices[i].first_where(it => it.pitch == pitch) else panic("that wasn't an option")
  from = previous else return choice.cost
  choice.cost + @step_cost(i, from, pitch)
}

fn Advice.cost_after(self, i: Int, pitch: Int) -> Int {
  if i + 1 == @pitches.size { return 0 }
  ways_on = @choices[i + 1].filter(it => follows(@pitches[i], @pitches[i + 1], pitch, it.pitch))
  ways_on.map(it => it.cost + @step_cost(i + 1, pitch, it.pitch)).min() else panic("no way on")
}

fn Advice.step_cost(self, i: Int, from: Int, to: Int) -> Int {
  is_flat = is_flattened(@pitches[i - 1], @pitches[i], from, to)
  if is_flat and @method != :nearest { cost_of_flattening } else { 0 }
}

fn role_cost(pitch: Int, target: Target, options: [Int], method: Method) -> Int {
  pegs_away = options.count(peg => pitch <= peg < target.below or target.above < peg <= pitch)
  leeway = if method == :bend and not target.is_shared() { 1 } else { 0 }
  max(pegs_away - leeway, 0) * cost_of_straying + (pitch - target.nearest).abs()
}
