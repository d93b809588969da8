// A symmetric satellite can balance all the way round an axis. The search then lands on hundreds of
// points of one family, which this reduces to one.
import ./attitude { Attitude }
import ./settling { Rest, settle }
import ./twist { Model }

const stride = 2.0.to_radians()

// Says whether a walk toward `to` gets there without leaving the loose balances.
fn is_joined(model: Model, from: Attitude, to: Attitude) -> Bool {
  var here = from
  loop {
    gap = here.turn_to(to)
    if gap.length() <= stride { return true }

    next = settle(model, here.turned(gap * (stride / gap.length()))) else return false
    if not next.is_loose or next.attitude.turn_to(to).length() > gap.length() - stride / 4 {
      return false
    }

    here = next.attitude
  }
}

// Returns a number for each attitude's family, which is the position of its first member.
fn label_families(model: Model, attitudes: [Attitude]) -> List<Int> {
  var labels = List<Int>()
  for index, attitude in attitudes {
    var nearest = Map<Int, Attitude>()
    for earlier, label in labels {
      edit member = nearest.get_or_insert(label, attitudes[earlier])
      if attitude.closeness(attitudes[earlier]) > attitude.closeness(member) {
        member = attitudes[earlier]
      }
    }

    // This attitude may turn out to join several families that had seemed to be apart.
    joined = nearest.filter_map((label, member) => {
      if is_joined(model, attitude, member) { some(label) } else { none }
    })

    first = joined.min() else index
    for edit label in labels {
      if joined.has(label) { label = first }
    }

    labels.push(first)
  }

  labels
}

// Keeps every balance that stands alone, and the first of each family of loose ones.
pub fn thin_out(model: Model, rests: [Rest]) -> List<Rest> {
  claim every rest in rests {
    rest.is_loose or (any kept in result { identical(kept, rest) })
  }

  claim every kept in result {
    any rest in rests { identical(kept, rest) }
  }

  loose = rests.filter(rest => rest.is_loose).map(rest => rest.attitude)
  labels = label_families(model, loose)
  var kept = List<Rest>(), position = 0
  for rest in rests {
    if not rest.is_loose or labels[position] == position { kept.push(rest) }
    if rest.is_loose { position += 1 }
  }

  kept
}
