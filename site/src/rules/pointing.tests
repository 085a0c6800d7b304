import ./bubbles { bubbles_in }
import ./geometry { point }
import ./helpers { first_stall, let_pass, struck, with_one_stall_lit }

test "a lantern and a screen that crowds it can each be chosen" {
  var night = struck()
  night.screens[2].center = point(625.0, 360.0)
  expect target_at(night, [], point(612.0, 360.0)) == :lantern(:shrine)
  expect target_at(night, [], point(625.0, 360.0)) == :screen(2)
  expect target_at(night, [], point(565.0, 360.0)) == :lantern(:shrine)
}

test "the ground round a lantern stands for it" {
  expect target_at(struck(), [], point(630.0, 310.0)) == :lantern(:shrine)
}

test "a stall stands for its lantern, and an empty pitch is just ground" {
  night = with_one_stall_lit()
  expect target_at(night, [], point(420.0, 100.0)) == :lantern(first_stall(night))
  expect target_at(night, [], point(800.0, 120.0)) == :ground
}

fn moved(bubble: Bubble, middle: Point) -> Bubble {
  Bubble { ..bubble, tip: bubble.tip + middle - bubble.middle() }
}

test "a bubble wins over a nearer lantern or stall, but not over a shade or a screen" {
  var night = struck()
  let_pass(edit night, 15)
  [plums, noodles] = bubbles_in(night) else panic("two stalls are calling")
  for (place, target) in [
    (point(600.0, 335.0), Target.lantern(plums.owner)),
    (point(760.0, 620.0), Target.lantern(plums.owner)),
    (point(600.0, 345.0), Target.lantern(:shrine)),
    (point(430.0, 366.0), Target.screen(1)),
  ] {
    expect target_at(night, [moved(plums, place), noodles], place) == target
  }
}

test "where two bubbles overlap, the one on top wins, but not by a corner that's rounded off" {
  var night = struck()
  let_pass(edit night, 15)
  [plums, noodles] = bubbles_in(night) else panic("two stalls are calling")
  overlapping = [plums, moved(noodles, plums.middle() + point(noodles.width / 2.0, 12.0))]
  expect [point(-5.0, 5.0), point(5.0, 5.0), point(1.0, 1.0)].map(
    offset => target_at(night, overlapping, plums.middle() + offset)
  ) == [Target.lantern(plums.owner), :lantern(noodles.owner), :lantern(plums.owner)]
}

test "a screen that's taken by one end doesn't jump, or interrupt an errand" {
  var night = struck()
  expect not press(edit night, [], point(600.0, 360.0))
  expect press(edit night, [], point(450.0, 340.0))
  chores.drag_to(edit night, point(460.0, 300.0))
  expect night.screens[1].center == point(440.0, 326.0)
  expect night.lamplighter.errand == :tend(:shrine)
}

type Move = click(u8, u8) | drag(u8, u8) | tend(u8) | lift | pinch

fn anywhere(x: u8, y: u8) -> Point { point(F64(x), F64(y)) * 5.0 - point(30.0, 30.0) }

test "whatever the player does, no flame burns unseen" (seed: u8, moves: List<Move>) {
  set_time_limit(120s)
  var night = struck(seed: seed)
  for move in moves {
    owners = night.lantern_owners()
    match move {
      :click(x, y) => _ = press(edit night, bubbles_in(night), anywhere(x, y))
      :drag(x, y) => chores.drag_to(edit night, anywhere(x, y))
      :tend(choice) => night.set_errand(:tend(owners[Int(choice) % owners.size]))
      :lift => chores.lift_or_drop(edit night)
      :pinch => night.pinch_taper()
    }

    let_pass(edit night, 2)
    in_view = night.lantern_owners() + [Owner.lamplighter]
    expect in_view.count(owner => night.candle_of(owner).is_lit()) == night.fire.living_count()
    expect night.candle_of(:lamplighter).position == night.lamplighter.position
  }
}
