// Flies very small disturbances of a balance on a crease, where drag has another slope on each
// side. A wobble keeps crossing from side to side, so it needn't grow even though it would if one
// side's slope held all round.
//
// Unlike the nudge's and a release's flights, these never leave the balance by enough to matter. So
// they take cheap steps of one length, with the twists of crease.stet and not the full equations.
import math { tau }
import random
import ./attitude { Attitude }
import ./crease { Sectors }
import ./geometry { Matrix, Vector }
import ./motion { most_steps }
import ./twist { Model }

// A flight is watched in this many equal stretches.
const stretches = 10

// A disturbance grows if one stretch's peak is this many times an earlier one's. With no damping,
// one that stays small can still beat, or wander, to several times its size.
const growth = 16.0

// It may be growing too slowly for that, if its peak rises this much in the flight's second half.
const creep = 1.01

// A disturbance starts at about 1, in a unit that's too small to matter. These sizes end its
// flight.
const vanished = 1e-9
const runaway = 1e9

// The most of a radian that the fastest wobble goes through in a step.
const longest_step = 0.2

data Disturbance { turn: Vector, turning: Vector }

// Six that favor no axis, and their opposites, which meet other twists.
fn disturbances(balance: Attitude) -> List<Disturbance> {
  var rng = random.new(1), all = List<Disturbance>()
  for _ in 0..6 {
    turn = any_way(edit rng, balance)
    turning = any_way(edit rng, balance)
    all += [Disturbance { turn, turning }, Disturbance { turn: -turn, turning: -turning }]
  }

  all
}

fn any_way(edit rng: random.Rng, balance: Attitude) -> Vector {
  balance.ahead() * (2 * rng.float() - 1)
    + balance.right() * (2 * rng.float() - 1)
    + balance.down() * (2 * rng.float() - 1)
}

// The largest turn and the fastest turning. Both are watched, since a wide, slow swing about an
// axis that's faintly held can hide a growing wobble in the turn.
data Peak { turn: F64, turning: F64 }

fn Peak.exceeds(self, other: Peak, times: F64) -> Bool {
  @turn > other.turn * times or @turning > other.turning * times
}

type Course = stays_small | creeps | grows

// Euler's equations near the balance are inertia θ'' + coupling θ' = twist(θ).
type Leapfrog {
  sectors: Sectors,
  coupling: Matrix,
  response: Matrix,  // the change in turning that a twist makes in one step
  step: F64,
  steps: Size,  // in each stretch
}

// This is the leapfrog rule, which neither feeds a wobble nor drains it.
fn Leapfrog.course(edit self, start: Disturbance) -> Course {
  var turn = start.turn, turning = start.turning, peaks = List<Peak>()
  for _ in 0..stretches {
    var peak = Peak { turn: 0, turning: 0 }
    for _ in 0..@steps {
      turn += turning * (@step / 2)
      turning += @response.apply(@sectors.twist(turn) - @coupling.apply(turning))
      turn += turning * (@step / 2)

      (angle, speed) = (turn.length(), turning.length())
      if angle + speed < vanished { return :stays_small }
      if not (angle < runaway) { return :grows }
      peak = Peak { turn: max(peak.turn, angle), turning: max(peak.turning, speed) }
    }

    if peaks.any(earlier => peak.exceeds(earlier, growth)) { return :grows }
    peaks.push(peak)
  }

  if peaks[stretches - 1].exceeds(peaks[stretches / 2 - 1], creep) { :creeps } else { :stays_small }
}

// Returns a rate that no wobble on these slopes is much faster than. The orbit's spin adds about 1.
fn fastest_wobble(model: Model, slopes: [Matrix]) -> F64 {
  inverse = model.inertia.inverse() else panic("a model's inertia has an inverse")
  var fastest = 0.0
  for slope in slopes {
    // Its eigenvalues are the squares of the rates. Squaring it again tightens the bound on them.
    stiffness = inverse.times(slope)
    Matrix { x, y, z } = stiffness.times(stiffness)
    fastest = max(fastest, (x.length() + y.length() + z.length()).pow(0.25))
  }

  fastest + 1
}

// Says whether small disturbances are seen to stay small for `orbits`. They aren't if one grows, if
// they all creep, or if the satellite wobbles too fast to follow for that long. `slopes` are those
// on the balance's sides.
pub fn stays_small(
  model: Model,
  balance: Attitude,
  slopes: [Matrix],
  coupling: Matrix,
  orbits: F64,
) -> Bool {
  step = longest_step / fastest_wobble(model, slopes)
  steps =
    (orbits * tau / step / stretches).ceil().to_int(1, most_steps / stretches) else return false
  resistance = model.inertia / step + coupling / 2
  response = resistance.inverse() else panic("a step has one solution")

  var leapfrog = Leapfrog { sectors: Sectors(model, balance), coupling, response, step, steps }
  var all_creep = true
  for start in disturbances(balance) {
    match leapfrog.course(start) {
      :grows => return false
      :stays_small => all_creep = false
      :creeps => {}
    }
  }

  not all_creep
}
