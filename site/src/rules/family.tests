import ./fire { Death }

fn flame(parent: Int?, born: Int, died: Int?) -> Flame {
  Flame { candle: 0, parent, born, death: died.map(tick => Death { tick, cause: :blown_out }) }
}

test "a small family has its generations, its spans and its heir" {
  kin = Family([flame(none, 0, none), flame(0, 10, 40), flame(1, 20, none), flame(2, 30, 90)], 100)
  expect kin.branches.map(branch => branch.ended) == [100, 40, 100, 90]
  expect kin.generations() == 4 and kin.heir() == 2
}

test "a lone flame stands in the middle, and its children go to either side" {
  kin = Family([flame(none, 0, none), flame(0, 50, none), flame(0, 50, none)], 100)
  expect kin.lanes_at(50) == [0.0, 0.0, 0.0]
  expect kin.lanes_at(100) == [0.0, -1.0, 1.0]
}

test "flames that are lit just before dawn each get a lane of their own" {
  kin = Family([flame(none, 0, none), flame(0, 14_200, none), flame(1, 14_300, none)], 14_400)
  expect kin.lanes_at(14_400) == [1.0, 0.0, -1.0]
}

test "a branch starts on its parent, and grown branches keep apart" (births: List<(u8, u8)>) {
  var flames: List<Flame> = [flame(none, 0, none)]
  for at, (choice, life) in births {
    born = 10 * at
    living =
      List.filled_by(flames.size, id => id).filter(id => (flames[id].death?.tick else born) >= born)
    flames.push(flame(living[Int(choice) % living.size], born, born + Int(life)))
  }

  kin = Family(flames, 10 * births.size + 255)
  for id, child in kin.branches {
    parent = child.parent else continue
    (at_birth, at_end) = (kin.lanes_at(child.born), kin.lanes_at(child.ended))
    expect at_birth[id] == at_birth[parent]
    if F64(child.ended - child.born) < peeling * kin.ticks { continue }
    for elder in 0..id {
      expect kin.branches[elder].ended < child.ended or (at_end[elder] - at_end[id]).abs() > 0.999
    }
  }
}
