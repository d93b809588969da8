// A symmetric satellite can balance all the way round an axis. The search then lands on hundreds of
// points of one family, which this reduces to one.
//
// Two loose balances are in one family if a walk gets from one to the other by way of loose
// balances. Walks are slow, so the plan is to take few of them:
//
// 1. A balance's label stands for its family, and is the position of that family's first member.
//    The balances are labeled in order, and just those whose label is their own position are kept.
// 2. A scout is a loose balance that looks for its family, by walking toward the nearest scout of
//    each family so far. If it reaches none, it starts a family. If it reaches several, they become
//    one.
// 3. Among a few thousand balances, every loose one is a scout. Among more, only an even sample has
//    to be. The others are sorted into regions, and each walks to the nearest earlier one in its
//    region and takes its label. Those walks are short, and run on all cores. One that fails makes
//    a scout.
import parallel
import ./attitude { Attitude }
import ./geometry { Vector, yaw_pitch_roll }
import ./settling { Rest, has_no_repeats, settle }
import ./singular { Decomposition }
import ./twist { Model }

const stride = 2.0.to_radians()

// A hold of this share of the largest twist is clearly not loose.
const clear_hold = 1e-6

// The even sample of scouts has this many at most.
const most_scouts = 4096

// Regions are measured from an attitude that's square to nothing, so that no family lies along a
// border.
const region_size = 0.4  // radians
const landmark = Attitude { rotation: yaw_pitch_roll(17, 29, 41) }

// Says whether a walk toward `to` gets there without leaving the loose balances.
fn is_joined(model: Model, from: Attitude, to: Attitude) -> Bool {
  var here = from
  loop {
    gap = here.turn_to(to)
    if gap.length() <= stride { return true }

    next = settle(model, here.turned(gap * (stride / gap.length()))) else return false
    if not next.is_loose or next.attitude.turn_to(to).length() > gap.length() - stride / 4 {
      return false
    }

    here = next.attitude
  }
}

spec fn is_in(group: [Attitude], rest: Rest) -> Bool {
  any member in group { identical(member, rest.attitude) }
}

// No walk joins a loose balance inside the group to one outside it.
spec fn is_cut_off(model: Model, rests: [Rest], group: [Attitude]) -> Bool {
  every a in rests {
    every b in rests {
      if a.is_loose and b.is_loose and is_joined(model, a.attitude, b.attitude) returns true {
        is_in(group, a) == is_in(group, b)
      }
    }
  }
}

// A chain of walks between the loose `rests` links the two, since no group that's cut off parts
// them.
pub spec fn is_one_family(model: Model, rests: [Rest], a: Rest, b: Rest) -> Bool {
  a.is_loose and b.is_loose and every group: List<Attitude> {
    if is_cut_off(model, rests, group) { is_in(group, a) == is_in(group, b) }
  }
}

pub proof fn families_ignore_order(model: Model, rests: [Rest], others: [Rest]) {
  require is_permutation(rests, others)

  claim every a in rests {
    every b in rests {
      if is_one_family(model, rests, a, b) { is_one_family(model, others, a, b) }
    }
  }
}

spec fn is_labeled_well(model: Model, rests: [Rest], labels: [Int]) -> Bool {
  labels.size <= rests.size and every i, label in labels {
    0 <= label <= i
      and labels[label] == label
      and (label == i or is_one_family(model, rests, rests[label], rests[i]))
  }
}

fn region_of(attitude: Attitude) -> [Int; 3] {
  place = landmark.turn_to(attitude) / region_size
  [
    place.x.floor().to_int_clamped(),
    place.y.floor().to_int_clamped(),
    place.z.floor().to_int_clamped(),
  ]
}

// Returns the nearest of `neighbors` that comes before the balance at `index`, if they're joined.
fn joined_neighbor(model: Model, rests: [Rest], index: Size, neighbors: [Size]) -> Size? {
  require index < rests.size

  claim if result is some(earlier) {
    earlier < index and is_one_family(model, rests, rests[earlier], rests[index])
  }

  Rest { attitude, is_loose } = rests[index]
  before = neighbors[..neighbors.partition_point(other => other < index)]
  nearest = try before.max_by(other => attitude.closeness(rests[other].attitude))
  is_linked = nearest < index
    and is_loose
    and rests[nearest].is_loose
    and is_joined(model, attitude, rests[nearest].attitude)
  if is_linked { nearest } else { none }
}

// Returns an earlier member of each balance's family, or none for those that have to scout for it.
fn earlier_members(model: Model, rests: [Rest]) -> List<Size?> {
  claim result.size == rests.size and every i, member in result {
    if member is some(earlier) {
      earlier < i and is_one_family(model, rests, rests[earlier], rests[i])
    }
  }

  var regions = Map<[Int; 3], List<Size>>()
  for index, rest in rests {
    if rest.is_loose {
      regions.get_or_insert(region_of(rest.attitude), []).push(index)
    }
  }

  spacing = rests.size.ceil_div(most_scouts)
  parallel.filled_by(rests.size, index => {
    if index % spacing != 0 and regions.get(region_of(rests[index].attitude)) is some(neighbors) {
      joined_neighbor(model, rests, index, neighbors)
    } else {
      none
    }
  })
}

// Says whether a turn is mostly about a balance's loose axes. A square satellite's other families
// have its long axis tilted by 90°, and over 0.7 of any turn to those is clearly held.
fn is_along(hold: Decomposition, turn: Vector) -> Bool {
  hold.strong_part(turn, clear_hold).length() <= max(stride, 0.6 * turn.length())
}

// Returns the scout of each family that's nearest to `attitude`.
fn nearest_scouts(attitude: Attitude, rests: [Rest], labels: [Int], scouts: [Size]) -> List<Size> {
  claim every scout in result { scouts.has(scout) }

  var by_label = Map<Int, Size>()
  for scout in scouts {
    invariant every _, nearest in by_label { scouts.has(nearest) }

    edit nearest = by_label.get_or_insert(labels[scout], scout)
    if attitude.closeness(rests[scout].attitude) > attitude.closeness(rests[nearest].attitude) {
      nearest = scout
    }
  }

  by_label.values()
}

// Returns those of the `goals` that a walk from `start` reaches. A walk that's across its family is
// slow and nearly always fails, so those are only tried if none along it arrives.
fn reached_goals(model: Model, start: Attitude, rests: [Rest], goals: [Size]) -> List<Size> {
  claim every goal in result {
    goals.has(goal) and is_joined(model, start, rests[goal].attitude)
  }

  hold = Decomposition(model.hold(start))
  along = goals.filter(goal => is_along(hold, start.turn_to(rests[goal].attitude)))
  reached = along.filter(goal => is_joined(model, start, rests[goal].attitude))
  if not reached.is_empty() { return reached }

  across = goals.filter(goal => not is_along(hold, start.turn_to(rests[goal].attitude)))
  across.filter(goal => is_joined(model, start, rests[goal].attitude))
}

// Returns the labels of the families that a new scout is joined to.
fn joined_families(
  model: Model,
  rests: [Rest],
  labels: [Int],
  scouts: [Size],
  new_scout: Rest,
) -> List<Int> {
  proved require new_scout.is_loose and any rest in rests { identical(rest, new_scout) }
  proved require labels.size <= rests.size
  proved require every scout in scouts { scout < labels.size and rests[scout].is_loose }

  claim every label in result {
    any member in 0..labels.size {
      labels[member] == label and is_one_family(model, rests, rests[member], new_scout)
    }
  }

  goals = nearest_scouts(new_scout.attitude, rests, labels, scouts)
  reached_goals(model, new_scout.attitude, rests, goals).map(scout => labels[scout])
}

// Returns each balance's label. One that stands alone has its own position.
fn label_families(model: Model, rests: [Rest]) -> List<Int> {
  claim result.size == rests.size and is_labeled_well(model, rests, result)

  members = earlier_members(model, rests)
  var labels = List<Int>(), scouts = List<Size>()
  for index in 0..rests.size {
    // Relabeling keeps this true, since every family in `joined` is linked through the new balance.
    invariant labels.size == index and is_labeled_well(model, rests, labels)
    invariant every scout in scouts { scout < index and rests[scout].is_loose }

    if not rests[index].is_loose {
      labels.push(index)
    } else if members[index] is some(earlier) {
      labels.push(labels[earlier])
    } else {
      // This scout may turn out to join several families that had seemed to be apart.
      joined = joined_families(model, rests, labels, scouts, rests[index])
      first = joined.min() else index
      if joined.size > 1 {
        labels = labels.map(label => if joined.has(label) { first } else { label })
      }

      labels.push(first)
      scouts.push(index)
    }
  }

  labels
}

// Keeps every balance that stands alone, and the first of each family of loose ones.
pub fn thin_out(model: Model, rests: [Rest]) -> List<Rest> {
  claim every i, rest in rests {
    any first in 0..=i {
      (first == i or is_one_family(model, rests, rests[first], rest))
        and (any kept in result { identical(kept, rests[first]) })
    }
  }

  claim every kept in result {
    any rest in rests { identical(kept, rest) }
  }

  claim if has_no_repeats(rests) { has_no_repeats(result) }

  labels = label_families(model, rests)
  var kept = List<Rest>()
  for index, rest in rests {
    if labels[index] == index { kept.push(rest) }
  }

  kept
}
