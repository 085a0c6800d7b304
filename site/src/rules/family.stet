// The family tree of a night's flames. Time runs up it, and at each height the flames that were
// burning stand side by side, so the tree is widest when the market was brightest.
import ./fire { Flame }
import ./geometry { ease }

// These are shares of the tree's height. A branch peels away from its parent, keeps its room for a
// while after it dies so that its name will fit, and then lets its neighbors close in.
const peeling = 0.13
const naming = 0.05
const closing = 0.3

pub data Branch { parent: Int?, born: Int, ended: Int, generation: Int }

pub type Family {
  // There's a branch for each flame, in the same order.
  pub readonly branches: List<Branch>,
  left_to_right: List<Int>,
  ticks: F64,
}

pub fn Family.new(flames: [Flame], now: Int) -> Family {
  claim result.branches.size == flames.size
  claim every id, flame in flames {
    result.branches[id].parent == flame.parent and result.branches[id].born == flame.born
  }

  // A branch ends when its flame died, and is one generation after its parent.
  claim every id, flame in flames { result.branches[id].ended == (flame.death?.tick else now) }
  claim every branch in result.branches {
    match branch.parent {
      none => branch.generation == 1
      some(parent) => result.branches.get(parent)?.generation == branch.generation - 1
    }
  }

  var branches = List<Branch>()
  for flame in flames {
    generation = if flame.parent is some(parent) { branches[parent].generation + 1 } else { 1 }
    ended = flame.death?.tick else now
    branches.push(Branch { parent: flame.parent, born: flame.born, ended, generation })
  }

  Family { left_to_right: arrange(branches), branches, ticks: F64(max(1, now)) }
}

// Each flame is born right beside its parent, so that it has no other branch to cross. It goes on
// the side that has fewer flames burning, which keeps the tree upright.
fn arrange(branches: [Branch]) -> List<Int> {
  var order = List<Int>()
  for id, branch in branches {
    parent = branch.parent else {
      order.push(id)
      continue
    }

    at = order.find(parent) else panic("a parent is older than its child")
    on_left = order[..at].count(other => branches[other].ended >= branch.born)
    on_right = order[at + 1..].count(other => branches[other].ended >= branch.born)
    order.insert(if on_right < on_left { at + 1 } else { at }, id)
  }

  order
}

// The furthest generation among the flames from this number on.
pub fn Family.generations(self, from: Size = 0) -> Int {
  @branches[from..].map(branch => branch.generation).max() else 0
}

// The flame that burned latest, and of several such, the one furthest from the match.
pub fn Family.heir(self) -> Int? {
  ranks = @branches.map(branch => (branch.ended, branch.generation))
  ranks.find(try ranks.max())
}

// How far each branch is from the tree's middle at a tick, where grown branches stand 1 apart.
pub fn Family.lanes_at(self, tick: Int) -> List<F64> {
  widths = @branches.map(branch => @room(branch, tick) * (1.0 - @decay(branch, tick)))
  var lanes = List.filled(widths.size, 0.0), edge = -widths.sum() / 2.0
  for id in @left_to_right {
    lanes[id] = edge + widths[id] / 2.0
    edge += widths[id]
  }

  for id, branch in @branches {
    parent = branch.parent else continue

    // A brief flame peels away faster, or its parent would hide it.
    span = min(peeling * @ticks, F64(max(1, branch.ended - branch.born)))
    lanes[id] = lanes[parent] + (lanes[id] - lanes[parent]) * growth(F64(tick - branch.born), span)
  }

  lanes
}

fn growth(age: F64, span: F64) -> F64 {
  youth = (1.0 - age / span).clamp(0.0, 1.0)
  1.0 - youth * youth * youth
}

// A branch that reaches the top has a whole lane there, so its neighbors may part before it's born.
fn Family.room(self, branch: Branch, tick: Int) -> F64 {
  (born, span) = (F64(branch.born), peeling * @ticks)
  start = if F64(branch.ended) < @ticks { born } else { min(born, @ticks - span) }
  growth(F64(tick) - start, span)
}

fn Family.decay(self, branch: Branch, tick: Int) -> F64 {
  ease(naming, naming + closing, F64(tick - branch.ended) / @ticks)
}
