// A symmetric satellite can balance all the way round an axis. The search then lands on hundreds of
// points of one family, which this reduces to one.
import parallel
import ./attitude { Attitude }
import ./geometry { Vector, yaw_pitch_roll }
import ./settling { Rest, has_no_repeats, settle }
import ./singular { Decomposition }
import ./twist { Model }

const stride = 2.0.to_radians()

// A hold of this share of the largest twist is clearly not loose.
const clear_hold = 1e-6

// About this many balances look for every family that they're joined to. Of any more, each only has
// to be joined to a neighbor.
const most_scouts = 4096

// Neighbors are sought in regions of this size. They're measured from an attitude that's square to
// nothing, so that no family lies along a border.
const region_size = 0.4  // radians
const landmark = Attitude { rotation: yaw_pitch_roll(17, 29, 41) }

// Says whether a walk toward `to` gets there without leaving the loose balances.
fn is_joined(model: Model, from: Attitude, to: Attitude) -> Bool {
  var here = from
  loop {
    gap = here.turn_to(to)
    if gap.length() <= stride { return true }

    next = settle(model, here.turned(gap * (stride / gap.length()))) else return false
    if not next.is_loose or next.attitude.turn_to(to).length() > gap.length() - stride / 4 {
      return false
    }

    here = next.attitude
  }
}

spec fn is_in(group: [Attitude], rest: Rest) -> Bool {
  any member in group { identical(member, rest.attitude) }
}

// No walk joins a loose balance inside the group to one outside it.
spec fn is_cut_off(model: Model, rests: [Rest], group: [Attitude]) -> Bool {
  every a in rests {
    every b in rests {
      if a.is_loose and b.is_loose and is_joined(model, a.attitude, b.attitude) returns true {
        is_in(group, a) == is_in(group, b)
      }
    }
  }
}

// A chain of walks between the loose `rests` links the two, since no group that's cut off parts
// them.
pub spec fn is_one_family(model: Model, rests: [Rest], a: Rest, b: Rest) -> Bool {
  a.is_loose and b.is_loose and every group: List<Attitude> {
    if is_cut_off(model, rests, group) { is_in(group, a) == is_in(group, b) }
  }
}

pub proof fn families_ignore_order(model: Model, rests: [Rest], others: [Rest]) {
  require is_permutation(rests, others)

  claim every a in rests {
    every b in rests {
      if is_one_family(model, rests, a, b) { is_one_family(model, others, a, b) }
    }
  }
}

spec fn is_labeled_well(model: Model, rests: [Rest], labels: [Int]) -> Bool {
  labels.size <= rests.size and every i, label in labels {
    0 <= label <= i
      and labels[label] == label
      and (label == i or is_one_family(model, rests, rests[label], rests[i]))
  }
}

fn region_of(attitude: Attitude) -> [Int; 3] {
  place = landmark.turn_to(attitude) / region_size
  [
    place.x.floor().to_int_clamped(),
    place.y.floor().to_int_clamped(),
    place.z.floor().to_int_clamped(),
  ]
}

// Returns the nearest of `neighbors` that comes before the balance at `index`, if they're joined.
fn joined_neighbor(model: Model, rests: [Rest], index: Size, neighbors: [Size]) -> Size? {
  require index < rests.size

  claim if result is some(earlier) {
    earlier < index and is_one_family(model, rests, rests[earlier], rests[index])
  }

  Rest { attitude, is_loose } = rests[index]
  before = neighbors[..neighbors.partition_point(other => other < index)]
  nearest = try before.max_by(other => attitude.closeness(rests[other].attitude))
  is_linked = nearest < index
    and is_loose
    and rests[nearest].is_loose
    and is_joined(model, attitude, rests[nearest].attitude)
  if is_linked { nearest } else { none }
}

// Returns an earlier member of each balance's family, or none for those that have to scout for it.
fn earlier_members(model: Model, rests: [Rest]) -> List<Size?> {
  claim result.size == rests.size and every i, member in result {
    if member is some(earlier) {
      earlier < i and is_one_family(model, rests, rests[earlier], rests[i])
    }
  }

  var regions = Map<[Int; 3], List<Size>>()
  for index, rest in rests {
    if rest.is_loose {
      regions.get_or_insert(region_of(rest.attitude), []).push(index)
    }
  }

  spacing = rests.size.ceil_div(most_scouts)
  parallel.filled_by(rests.size, index => {
    if index % spacing != 0 and regions.get(region_of(rests[index].attitude)) is some(neighbors) {
      joined_neighbor(model, rests, index, neighbors)
    } else {
      none
    }
  })
}

// Says whether a turn is mostly about a balance's loose axes. A square satellite's other families
// have its long axis tilted by 90°, and over 0.7 of any turn to those is clearly held.
fn is_along(hold: Decomposition, turn: Vector) -> Bool {
  hold.strong_part(turn, clear_hold).length() <= max(stride, 0.6 * turn.length())
}

// Returns the labels of the families that the next balance to be labeled is joined to. It walks
// toward each one's nearest scout.
fn joined_families(model: Model, rests: [Rest], labels: [Int], scouts: [Size]) -> List<Int> {
  require labels.size < rests.size
  proved require rests[labels.size].is_loose
  proved require every scout in scouts { scout < labels.size and rests[scout].is_loose }

  claim every label in result {
    any member in 0..labels.size {
      labels[member] == label and is_one_family(model, rests, rests[member], rests[labels.size])
    }
  }

  attitude = rests[labels.size].attitude
  var nearest = Map<Int, Size>()
  for scout in scouts {
    invariant every family, member in nearest {
      member < labels.size and labels[member] == family and rests[member].is_loose
    }

    edit member = nearest.get_or_insert(labels[scout], scout)
    if attitude.closeness(rests[scout].attitude) > attitude.closeness(rests[member].attitude) {
      member = scout
    }
  }

  // A walk that's across the family is slow and nearly always fails, so it's only a last resort.
  hold = Decomposition(model.hold(attitude))
  for wants_along in [true, false] {
    joined = nearest.filter_map((label, member) => {
      goal = rests[member].attitude
      is_tried = is_along(hold, attitude.turn_to(goal)) == wants_along
      if is_tried and is_joined(model, attitude, goal) { some(label) } else { none }
    })

    if not joined.is_empty() { return joined }
  }

  []
}

// Returns a number for each balance's family, which is the position of its first member. One that
// stands alone has its own position.
fn label_families(model: Model, rests: [Rest]) -> List<Int> {
  claim result.size == rests.size and is_labeled_well(model, rests, result)

  members = earlier_members(model, rests)
  var labels = List<Int>(), scouts = List<Size>()
  for index in 0..rests.size {
    // Relabeling keeps this true, since every family in `joined` is linked through the new balance.
    invariant labels.size == index and is_labeled_well(model, rests, labels)
    invariant every scout in scouts { scout < index and rests[scout].is_loose }

    if not rests[index].is_loose {
      labels.push(index)
    } else if members[index] is some(earlier) {
      labels.push(labels[earlier])
    } else {
      // This balance may turn out to join several families that had seemed to be apart.
      joined = joined_families(model, rests, labels, scouts)
      first = joined.min() else index
      if joined.size > 1 {
        labels = labels.map(label => if joined.has(label) { first } else { label })
      }

      labels.push(first)
      scouts.push(index)
    }
  }

  labels
}

// Keeps every balance that stands alone, and the first of each family of loose ones.
pub fn thin_out(model: Model, rests: [Rest]) -> List<Rest> {
  claim every i, rest in rests {
    any first in 0..=i {
      (first == i or is_one_family(model, rests, rests[first], rest))
        and (any kept in result { identical(kept, rests[first]) })
    }
  }

  claim every kept in result {
    any rest in rests { identical(kept, rest) }
  }

  claim if has_no_repeats(rests) { has_no_repeats(result) }

  labels = label_families(model, rests)
  var kept = List<Rest>()
  for index, rest in rests {
    if labels[index] == index { kept.push(rest) }
  }

  kept
}
