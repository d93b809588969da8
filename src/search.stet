// Finds a satellite's balances, and lists each of them once. It settles from many starts, merges
// the repeats, and keeps one member of each family. Then it adds the balances that starts can step
// over, which lie round a faintly held axis.
import math { tau }
import parallel
import extra/space { Quat }
import ./attitude { Attitude }
import ./faint { rests_around }
import ./families { families_ignore_order, is_one_family, thin_out }
import ./geometry { Vector, yaw_pitch_roll }
import ./repeats { Seen }
import ./settling { Rest, has_no_repeats, is_balanced, settle }
import ./twist { Model }

// Returns the 24 attitudes that are square to the orbit, and then `count` more, spread evenly.
pub fn starting_attitudes(count: Size) -> List<Attitude> {
  claim result.size == 24 + count

  var starts = List<Attitude>()
  for (pitch, roll) in [(0.0, 0.0), (0, 180), (0, 90), (0, -90), (90, 0), (-90, 0)] {
    for yaw in [0.0, 180, 90, -90] {
      starts.push(Attitude { rotation: yaw_pitch_roll(yaw, pitch, roll) })
    }
  }

  // Marc Alexa's super-Fibonacci spiral (CVPR 2022).
  for index in 0..count {
    along = F64(index) + 0.5
    (inner, outer) = ((along / F64(count)).sqrt(), (1 - along / F64(count)).sqrt())
    (a, b) = (tau * along / 2.0.sqrt(), tau * along / 1.533751168755204)
    parts = [inner * a.sin(), inner * a.cos(), outer * b.sin(), outer * b.cos()]
    starts.push(Attitude { rotation: Quat { parts } })
  }

  starts
}

spec fn stands_for(kept: Rest, rest: Rest) -> Bool {
  identical(kept, rest) or kept.attitude.is_same(rest.attitude)
}

spec fn has_rotation(rests: [Rest], rest: Rest) -> Bool {
  any kept in rests { stands_for(kept, rest) }
}

spec fn holds_just(seen: Seen, rests: [Rest]) -> Bool {
  every attitude: Attitude {
    seen.holds(attitude) == any rest in rests { identical(rest.attitude, attitude) }
  }
}

// Adds the first of each rotation that `merged` doesn't have yet.
fn merge(edit merged: List<Rest>, found: [Rest]) {
  claim if has_no_repeats(old merged) { has_no_repeats(merged) }
  claim every rest in found { has_rotation(merged, rest) }
  claim every rest in old merged {
    any kept in merged { identical(kept, rest) }
  }

  claim every kept in merged {
    (any rest in old merged { identical(kept, rest) })
      or (any rest in found { identical(kept, rest) })
  }

  var seen = Seen()
  for index, kept in merged {
    invariant holds_just(seen, merged[..index])

    seen.add(kept.attitude)
  }

  for rest in found {
    invariant holds_just(seen, merged)

    if not seen.has_same(rest.attitude) {
      seen.add(rest.attitude)
      merged.push(rest)
    }
  }
}

fn settle_all(model: Model, starts: [Attitude]) -> List<Rest> {
  claim every rest in result { is_balanced(model, rest.attitude) }
  claim every start in starts {
    if settle(model, start) is some(rest) {
      any settled in result { identical(settled, rest) }
    }
  }

  parallel.map(starts, start => settle(model, start)).filter_map(rest => rest)
}

fn twin_of(rest: Rest) -> Rest { Rest { ..rest, attitude: rest.attitude.rolled_over() } }

spec fn has_twin(model: Model, rests: [Rest], rest: Rest) -> Bool {
  if is_balanced(model, twin_of(rest).attitude) { has_rotation(rests, twin_of(rest)) }
}

// Every balance has a twin that's rolled over, so an upside-down one is never left to luck.
fn twins(model: Model, rests: [Rest]) -> List<Rest> {
  claim every twin in result { is_balanced(model, twin.attitude) }
  claim every rest in rests {
    if is_balanced(model, twin_of(rest).attitude) {
      any twin in result { identical(twin, twin_of(rest)) }
    }
  }

  var found = List<Rest>()
  for rest in rests {
    twin = twin_of(rest)
    if is_balanced(model, twin.attitude) { found.push(twin) }
  }

  found
}

// Returns each rotation that a start leads to, and its twin. Nothing is merged after this, since a
// second merge could drop the balance that stands for one that the first had dropped.
fn distinct_rests(model: Model, starts: [Attitude]) -> List<Rest> {
  claim has_no_repeats(result)
  claim every rest in result { is_balanced(model, rest.attitude) }
  claim every start in starts {
    if settle(model, start) is some(rest) {
      any kept in result { stands_for(kept, rest) and has_twin(model, result, kept) }
    }
  }

  settled = settle_all(model, starts)
  var found = List<Rest>()
  merge(edit found, settled)
  merge(edit found, twins(model, found))
  prove every rest in settled {
    any kept in found { stands_for(kept, rest) and has_twin(model, found, kept) }
  }

  found
}

proof fn repeats_ignore_order(rests: [Rest], others: [Rest]) {
  require is_permutation(rests, others)

  claim if has_no_repeats(others) { has_no_repeats(rests) }

  prove every a in others {
    every b in others {
      a.attitude.is_same(b.attitude) == b.attitude.is_same(a.attitude)
    }
  }
}

fn sort_by_aim(edit rests: List<Rest>, camera: Vector) {
  claim is_permutation(rests, old rests)
  claim if has_no_repeats(old rests) { has_no_repeats(rests) }
  claim every j in 0..rests.size {
    every i in 0..j {
      not (rests[i].attitude.aim_error(camera) > rests[j].attitude.aim_error(camera))
    }
  }

  spec unsorted = rests
  rests.sort_by(rest => rest.attitude.aim_error(camera))
  proof repeats_ignore_order(rests, unsorted)
}

// Each balance that was `found` is listed, or else a member of its family that aims no worse.
spec fn loses_none(model: Model, camera: Vector, found: [Rest], listed: [Rest]) -> Bool {
  every rest in found {
    any kept in listed {
      identical(kept, rest)
        or (is_one_family(model, found, kept, rest)
          and not (kept.attitude.aim_error(camera) > rest.attitude.aim_error(camera)))
    }
  }
}

// Returns the balances that the starts lead to, with just the best aim of each family.
fn rests_from_starts(model: Model, camera: Vector, starts: [Attitude]) -> List<Rest> {
  claim has_no_repeats(result)
  claim every rest in result { is_balanced(model, rest.attitude) }
  claim loses_none(model, camera, distinct_rests(model, starts), result)

  var found = distinct_rests(model, starts)
  sort_by_aim(edit found, camera)
  proof families_ignore_order(model, found, distinct_rests(model, starts))

  thin_out(model, found)
}

// Returns every balance that's found, with the one that aims the camera best first.
pub fn find_rests(model: Model, camera: Vector, starts: [Attitude]) -> List<Rest> {
  claim has_no_repeats(result)
  claim every rest in result { is_balanced(model, rest.attitude) }
  claim loses_none(model, camera, distinct_rests(model, starts), result)

  // Each balance that lies round a faint axis from those is listed too, and so is its twin.
  claim every rest in rests_around(model, rests_from_starts(model, camera, starts)) {
    has_rotation(result, rest) and has_twin(model, result, rest)
  }

  var found = rests_from_starts(model, camera, starts)
  missed = rests_around(model, found)
  merge(edit found, missed)
  merge(edit found, twins(model, missed))
  prove every rest in missed { has_twin(model, found, rest) }

  sort_by_aim(edit found, camera)
  found
}
