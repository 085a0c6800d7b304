import ./fire { Death }

fn flame(parent: Int?, born: Int, died: Int?) -> Flame {
  Flame { candle: 0, parent, born, death: died.map(tick => Death { tick, cause: :blown_out }) }
}

test "a small family has its generations, its spans and its heir" {
  branches =
    branches_of([flame(none, 0, none), flame(0, 10, 40), flame(1, 20, none), flame(2, 30, 90)], 100)
  expect branches.map(branch => (branch.generation, branch.ended))
    == [(1, 100), (2, 40), (3, 100), (4, 90)]
  expect heir(branches) == 2
}

test "a lone flame stands in the middle, and its children go to either side" {
  expect branches_of([flame(none, 0, 5)], 5)[0].lane == 0.0
  twins = branches_of([flame(none, 0, none), flame(0, 1, none), flame(0, 1, none)], 9)
  expect twins.map(branch => branch.lane) == [0.0, -1.0, 1.0]
}

test "flames that burn together never share a lane, and no limb crosses one" (
  births: List<(u8, u8)>,
) {
  var flames: List<Flame> = [flame(none, 0, none)]
  for at, (choice, life) in births {
    born = 10 * at
    living =
      List.filled_by(flames.size, id => id).filter(id => (flames[id].death?.tick else born) >= born)
    flames.push(flame(living[Int(choice) % living.size], born, born + Int(life)))
  }

  branches = branches_of(flames, 10 * births.size + 255)
  for id, child in branches {
    parent = branches[child.parent else continue]
    for elder in branches[..id].filter(other => other.ended >= child.born) {
      expect (elder.lane - child.lane).abs() >= 1.0
      expect not (min(parent.lane, child.lane) < elder.lane < max(parent.lane, child.lane))
    }
  }
}
