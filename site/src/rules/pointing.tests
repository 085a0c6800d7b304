import ./geometry { point }
import ./nights { first_stall, struck, with_one_stall_lit }

test "a lantern and a screen that crowds it can each be chosen" {
  var night = struck()
  night.screens[2].center = point(625.0, 360.0)
  expect target_at(night, point(612.0, 360.0)) == :lantern(:shrine)
  expect target_at(night, point(625.0, 360.0)) == :screen(2)
  expect target_at(night, point(565.0, 360.0)) == :lantern(:shrine)
}

test "the bubble over a lantern stands for it" {
  expect target_at(struck(), point(630.0, 310.0)) == :lantern(:shrine)
}

test "a stall stands for its lantern, and an empty pitch is just ground" {
  night = with_one_stall_lit()
  expect target_at(night, point(420.0, 100.0)) == :lantern(first_stall(night))
  expect target_at(night, point(800.0, 120.0)) == :ground
}

test "a screen that's taken by one end doesn't jump, or interrupt an errand" {
  var night = struck()
  expect not press(edit night, point(600.0, 360.0))
  expect press(edit night, point(450.0, 340.0))
  chores.drag_to(edit night, point(460.0, 300.0))
  expect night.screens[1].center == point(440.0, 326.0)
  expect night.lamplighter.errand == :tend(:shrine)
}
