// Finds a satellite's balances by settling from many attitudes, and lists each of them once.
import math { tau }
import parallel
import extra/space { Quat }
import ./attitude { Attitude }
import ./families { thin_out }
import ./geometry { Vector, yaw_pitch_roll }
import ./settling { Rest, is_balanced, settle }
import ./twist { Model }

// Returns the 24 attitudes that are square to the orbit, and then `count` more, spread evenly.
pub fn starting_attitudes(count: Size) -> List<Attitude> {
  var starts = List<Attitude>()
  for (pitch, roll) in [(0.0, 0.0), (0, 180), (0, 90), (0, -90), (90, 0), (-90, 0)] {
    for yaw in [0.0, 180, 90, -90] {
      starts.push(Attitude { rotation: yaw_pitch_roll(yaw, pitch, roll) })
    }
  }

  // Marc Alexa's super-Fibonacci spiral (CVPR 2022).
  for index in 0..count {
    along = F64(index) + 0.5
    (inner, outer) = ((along / F64(count)).sqrt(), (1 - along / F64(count)).sqrt())
    (a, b) = (tau * along / 2.0.sqrt(), tau * along / 1.533751168755204)
    parts = [inner * a.sin(), inner * a.cos(), outer * b.sin(), outer * b.cos()]
    starts.push(Attitude { rotation: Quat { parts } })
  }

  starts
}

pub spec fn has_no_repeats(rests: [Rest]) -> Bool {
  every j in 0..rests.size {
    every i in 0..j { not rests[i].attitude.is_same(rests[j].attitude) }
  }
}

// Keeps the first of each rotation.
fn merge(found: [Rest]) -> List<Rest> {
  claim has_no_repeats(result)
  claim every rest in found {
    any kept in result {
      identical(kept, rest) or kept.attitude.is_same(rest.attitude)
    }
  }

  claim every kept in result {
    any rest in found { identical(kept, rest) }
  }

  var merged = List<Rest>()
  for rest in found {
    if not merged.any(kept => kept.attitude.is_same(rest.attitude)) { merged.push(rest) }
  }

  merged
}

fn settle_all(model: Model, starts: [Attitude]) -> List<Rest> {
  parallel.map(starts, start => settle(model, start)).filter_map(rest => rest)
}

// Returns the balances that the starts lead to, with the one that aims the camera best first.
pub fn find_rests(model: Model, camera: Vector, starts: [Attitude]) -> List<Rest> {
  claim has_no_repeats(result)
  claim every rest in result { is_balanced(model, rest.attitude) }

  var found = merge(settle_all(model, starts))

  // Every balance has a twin that's rolled over, so an upside-down one is never left to luck.
  twins = found.map(rest => Rest { ..rest, attitude: rest.attitude.rolled_over() })
  found += twins.filter(twin => is_balanced(model, twin.attitude))
  prove every rest in found { is_balanced(model, rest.attitude) }
  found.sort_by(rest => rest.attitude.aim_error(camera))
  merge(thin_out(model, found))
}
