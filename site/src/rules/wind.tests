import ./geometry { direction }

fn westerly(take obstacles: List<Obstacle>) -> Wind {
  Wind { heading: point(1.0, 0.0), speed: 100.0, obstacles }
}

test "an empty square has the same wind everywhere" (x: u8, y: u8) {
  expect westerly([]).at(point(F64(x), F64(y))) == point(100.0, 0.0)
}

test "a screen calms its lee and nowhere else, wherever the wind is from" (turn: u8) {
  heading = direction(F64(turn))
  side = heading.perpendicular()
  wind = Wind { heading, speed: 100.5, obstacles: [:flat(point(0.0, 0.0), side * 50.0)] }
  expect wind.force_at(heading * 40.0) == 12
  expect wind.force_at(heading * -40.0) == 100
  expect wind.force_at(heading * 40.0 + side * 70.0) == 100
  expect wind.force_at(heading * 220.0) == 100
}

test "a screen that's edge on to the wind shelters nothing" {
  wind = westerly([:flat(point(0.0, 0.0), point(50.0, 0.0))])
  expect wind.force_at(point(70.0, 0.0)) == 100
}

test "a slanted screen's lee begins at the screen itself" {
  wind = westerly([:flat(point(0.0, 0.0), point(40.0, 40.0))])
  expect wind.force_at(point(5.0, 20.0)) == 100
  expect wind.force_at(point(-5.0, -20.0)) == 12
}

test "the wind funnels between two stalls, and drops behind each" {
  wind = westerly([:round(point(0.0, -100.0), 50.0), :round(point(0.0, 100.0), 50.0)])
  expect wind.force_at(point(0.0, 0.0)) == 150
  expect wind.force_at(point(70.0, 100.0)) < 10
}

test "a gust travels downwind" {
  now = Wind { ..westerly([]), gustiness: 0.5, gust_time: 2.0 }
  later = Wind { ..now, gust_time: 4.0 }
  expect now.force_at(point(0.0, 0.0)) == 149 and now.force_at(point(420.0, 0.0)) == 100
  expect later.force_at(point(420.0, 0.0)) == 149
}
