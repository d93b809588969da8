// A symmetric satellite can balance all the way round an axis. The search then lands on hundreds of
// points of one family, which this reduces to one.
import ./attitude { Attitude }
import ./settling { Rest, has_no_repeats, settle }
import ./twist { Model }

const stride = 2.0.to_radians()

// Says whether a walk toward `to` gets there without leaving the loose balances.
fn is_joined(model: Model, from: Attitude, to: Attitude) -> Bool {
  var here = from
  loop {
    gap = here.turn_to(to)
    if gap.length() <= stride { return true }

    next = settle(model, here.turned(gap * (stride / gap.length()))) else return false
    if not next.is_loose or next.attitude.turn_to(to).length() > gap.length() - stride / 4 {
      return false
    }

    here = next.attitude
  }
}

spec fn is_in(group: [Attitude], rest: Rest) -> Bool {
  any member in group { identical(member, rest.attitude) }
}

// No walk joins a loose balance inside the group to one outside it.
spec fn is_cut_off(model: Model, rests: [Rest], group: [Attitude]) -> Bool {
  every a in rests {
    every b in rests {
      if a.is_loose and b.is_loose and is_joined(model, a.attitude, b.attitude) returns true {
        is_in(group, a) == is_in(group, b)
      }
    }
  }
}

// A chain of walks between the loose `rests` links the two, since no group that's cut off parts
// them.
pub spec fn is_one_family(model: Model, rests: [Rest], a: Rest, b: Rest) -> Bool {
  a.is_loose and b.is_loose and every group: List<Attitude> {
    if is_cut_off(model, rests, group) { is_in(group, a) == is_in(group, b) }
  }
}

pub proof fn families_ignore_order(model: Model, rests: [Rest], others: [Rest]) {
  require is_permutation(rests, others)

  claim every a in rests {
    every b in rests {
      if is_one_family(model, rests, a, b) { is_one_family(model, others, a, b) }
    }
  }
}

spec fn is_labeled_well(model: Model, rests: [Rest], labels: [Int]) -> Bool {
  labels.size <= rests.size and every i, label in labels {
    0 <= label <= i
      and labels[label] == label
      and (label == i or is_one_family(model, rests, rests[label], rests[i]))
  }
}

// Returns the labels of the families that the next balance to be labeled is joined to.
fn joined_families(model: Model, rests: [Rest], labels: [Int]) -> List<Int> {
  require labels.size < rests.size

  claim every label in result {
    any member in 0..labels.size {
      labels[member] == label and is_one_family(model, rests, rests[member], rests[labels.size])
    }
  }

  Rest { attitude, is_loose } = rests[labels.size]
  if not is_loose { return [] }

  var nearest = Map<Int, Size>()
  for earlier, label in labels {
    invariant every family, member in nearest {
      member < labels.size and labels[member] == family and rests[member].is_loose
    }

    if not rests[earlier].is_loose { continue }
    edit member = nearest.get_or_insert(label, earlier)
    if attitude.closeness(rests[earlier].attitude) > attitude.closeness(rests[member].attitude) {
      member = earlier
    }
  }

  nearest.filter_map((label, member) => {
    if is_joined(model, attitude, rests[member].attitude) { some(label) } else { none }
  })
}

// Returns a number for each balance's family, which is the position of its first member. One that
// stands alone has its own position.
fn label_families(model: Model, rests: [Rest]) -> List<Int> {
  claim result.size == rests.size and is_labeled_well(model, rests, result)

  var labels = List<Int>()
  for index in 0..rests.size {
    // Relabeling keeps this true, since every family in `joined` is linked through the new balance.
    invariant labels.size == index and is_labeled_well(model, rests, labels)

    // This balance may turn out to join several families that had seemed to be apart.
    joined = joined_families(model, rests, labels)
    first = joined.min() else index
    labels = labels.map(label => if joined.has(label) { first } else { label })
    labels.push(first)
  }

  labels
}

// Keeps every balance that stands alone, and the first of each family of loose ones.
pub fn thin_out(model: Model, rests: [Rest]) -> List<Rest> {
  claim every i, rest in rests {
    any first in 0..=i {
      (first == i or is_one_family(model, rests, rests[first], rest))
        and (any kept in result { identical(kept, rests[first]) })
    }
  }

  claim every kept in result {
    any rest in rests { identical(kept, rest) }
  }

  claim if has_no_repeats(rests) { has_no_repeats(result) }

  labels = label_families(model, rests)
  var kept = List<Rest>()
  for index, rest in rests {
    if labels[index] == index { kept.push(rest) }
  }

  kept
}
