import ./annal { made_up }

test "the kept flame is one flame, which may outlast a whole night" {
  chronicle = Chronicle([made_up(3, handed_on: 2), made_up(1), made_up(2, handed_on: 2)])
  expect chronicle.flames.map(flame => flame.parent) == [none, 0, 1, 2, 2, 2, 5]
  expect chronicle.flames[2].born == 5760 and chronicle.flames[2].death?.tick == 2 * 43_200 + 3600
  expect chronicle.flames[4].born == 43_200 + 4800 and chronicle.shrine_flame == 6
  expect chronicle.lineage(6) == [6, 5, 2, 1, 0]
  expect chronicle.lineage(6).map(id => chronicle.owner_of_flame(id).title())
    == ["Shrine", "Taper", "Shrine", "Taper", "Shrine"]
}

test "a night's totals are its own, but its generations count from the match" {
  nights = [made_up(9, handed_on: 6, coins: 50), made_up(4, handed_on: 2, coins: 7), made_up(0)]
  expect Chronicle(nights[..1]).totals(0)
    == Totals { coins: 50, flames_lit: 10, generations: 8, walkouts: 1 }
  expect Chronicle(nights[..2]).totals(1)
    == Totals { coins: 7, flames_lit: 4, generations: 10, walkouts: 1 }
  expect Chronicle(nights).totals(2)
    == Totals { coins: 0, flames_lit: 0, generations: 9, walkouts: 1 }
  expect Chronicle(nights).totals(0)
    == Totals { coins: 57, flames_lit: 14, generations: 10, walkouts: 3 }
}
