// The family tree of a night's flames. Time runs up it, and each flame has a lane across it.
import ./fire { Flame }

// A flame's lane stays taken for a while after it dies, to leave room for its name.
const name_share = 0.1

pub data Branch { parent: Int?, born: Int, ended: Int, generation: Int, lane: F64 = 0.0 }

// There's a branch for each flame, in the same order.
pub fn branches_of(flames: [Flame], now: Int) -> List<Branch> {
  claim result.size == flames.size
  claim every id, flame in flames {
    result[id].parent == flame.parent and result[id].born == flame.born
  }

  var branches = List<Branch>()
  for flame in flames {
    generation = if flame.parent is some(parent) { branches[parent].generation + 1 } else { 1 }
    ended = flame.death?.tick else now
    branches.push(Branch { parent: flame.parent, born: flame.born, ended, generation })
  }

  lanes = lanes_for(branches, F64(now) * name_share)
  for id, edit branch in branches { branch.lane = lanes[id] }
  branches
}

// The flame that burned latest, and of several such, the one furthest from the match.
pub fn heir(branches: [Branch]) -> Int? {
  best = try branches.map(branch => (branch.ended, branch.generation)).max()
  branches.find_where(branch => (branch.ended, branch.generation) == best)
}

// Packing the branches to the left and to the right, and splitting the difference, centers them.
fn lanes_for(branches: [Branch], margin: F64) -> List<F64> {
  order = left_to_right(branches)
  from_left = pack(branches, order, margin)
  from_right = pack(branches, order.reversed(), margin)
  List.filled_by(branches.size, id => F64(from_left[id] - from_right[id]) / 2.0)
}

// Each flame is born right beside its parent, so the limb between them has nothing to cross. It
// goes on whichever side has fewer of that parent's descendants so far.
fn left_to_right(branches: [Branch]) -> List<Int> {
  sizes = family_sizes(branches)
  var order = List<Int>(), leans = List.filled(branches.size, 0)
  for id, branch in branches {
    parent = branch.parent else {
      order.push(id)
      continue
    }

    at = order.find(parent) else panic("a parent is older than its child")
    goes_right = if leans[parent] == 0 { at * 2 >= order.size } else { leans[parent] < 0 }
    order.insert(if goes_right { at + 1 } else { at }, id)
    leans[parent] += if goes_right { sizes[id] } else { -sizes[id] }
  }

  order
}

// How many flames descend from each one, counting itself.
fn family_sizes(branches: [Branch]) -> List<Int> {
  var sizes = List.filled(branches.size, 1)
  for id, branch in reverse branches {
    if branch.parent is some(parent) { sizes[parent] += sizes[id] }
  }

  sizes
}

// Gives each branch the first lane past those that come before it and burned at the same time.
fn pack(branches: [Branch], order: [Int], margin: F64) -> List<Int> {
  var lanes = List.filled(branches.size, 0)
  for at, id in order {
    for other in order[..at] {
      (a, b) = (branches[id], branches[other])
      if F64(max(a.born, b.born) - min(a.ended, b.ended)) <= margin {
        lanes[id] = max(lanes[id], lanes[other] + 1)
      }
    }
  }

  lanes
}
