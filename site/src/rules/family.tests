import ./fire { Death }

fn flame(parent: Int?, born: Int, died: Int?) -> Flame {
  Flame { candle: 0, parent, born, death: died.map(tick => Death { tick, cause: :blown_out }) }
}

test "a small family has its generations, its spans and its heir" {
  kin = Family([flame(none, 0, none), flame(0, 10, 40), flame(1, 20, none), flame(2, 30, 90)], 100)
  expect kin.branches.map(branch => branch.ended) == [100, 40, 100, 90]
  expect kin.generations() == 4 and kin.heir() == 2
}

test "a lone flame stands in the middle, and its children go to either side" {
  kin = Family([flame(none, 0, none), flame(0, 50, none), flame(0, 50, none)], 100)
  expect kin.lanes_at(50) == [0.0, 0.0, 0.0]
  expect kin.lanes_at(100) == [0.0, -1.0, 1.0]
}

test "flames that are lit just before dawn each get a lane of their own" {
  kin = Family([flame(none, 0, none), flame(0, 14_200, none), flame(1, 14_300, none)], 14_400)
  expect kin.lanes_at(14_400) == [1.0, 0.0, -1.0]
}

// A flame is lit every 10 ticks. Each pair chooses its parent, and says how long it burns.
fn flames_of(births: [(u8, u8)]) -> List<Flame> {
  var flames: List<Flame> = [flame(none, 0, none)]
  for at, (choice, life) in births {
    born = 10 * at
    living =
      List.filled_by(flames.size, id => id).filter(id => (flames[id].death?.tick else born) >= born)
    flames.push(flame(living[Int(choice) % living.size], born, born + Int(life)))
  }

  flames
}

test "a branch starts on its parent, and grown branches keep apart" (births: List<(u8, u8)>) {
  kin = Family(flames_of(births), 10 * births.size + 255)
  for id, child in kin.branches {
    parent = child.parent else continue
    (at_birth, at_end) = (kin.lanes_at(child.born), kin.lanes_at(child.ended))
    expect at_birth[id] == at_birth[parent]
    if F64(child.ended - child.born) < peeling * kin.ticks { continue }
    for elder in 0..id {
      expect kin.branches[elder].ended < child.ended or (at_end[elder] - at_end[id]).abs() > 0.999
    }
  }
}

test "the flames that see the dawn stand a lane apart, however young" (
  births: List<(u8, u8)>,
  wait: u8,
) {
  dawn = 10 * births.size + 1 + Int(wait)
  flames = flames_of(births)
    .map(lit => if (lit.death?.tick else 0) > dawn { Flame { ..lit, death: none } } else { lit })
  lanes = Family(flames, dawn).lanes_at(dawn)
  for id, survivor in flames {
    if survivor.death is not none { continue }
    for elder in 0..id {
      expect flames[elder].death is not none or (lanes[elder] - lanes[id]).abs() > 0.999
    }
  }
}
