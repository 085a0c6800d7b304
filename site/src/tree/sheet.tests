test "a name keeps away from a neighbor's tip if it can, but passes by it sooner than go unnamed" {
  (tip, rival) = (point(100.0, 100.0), point(130.0, 115.0))
  var roomy = Sheet(point(0.0, 0.0), point(200.0, 200.0), [], [])
  expect roomy.place("Spices", tip, false, [rival])?.start.x == 89.0
  var cramped = Sheet(point(100.0, 90.0), point(200.0, 110.0), [], [])
  expect cramped.place("Spices", tip, false, [rival])?.start.x == 111.0
  expect cramped.place("Honey", tip, false, [rival]) is none
}
