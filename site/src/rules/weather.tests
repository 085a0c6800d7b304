import ./geometry { distance, point }

expect quarter(point(1.0, 0.0)) == "west" and quarter(point(0.0, 1.0)) == "north"
expect quarter(point(-1.0, -0.1)) == "east" and quarter(point(1.0, -1.0)) == "southwest"

fn weather_of(seed: u16) -> Weather {
  var rng = random.new(seed)
  Weather(edit rng)
}

test "the wind holds, and then veers to where the forecast said" (seed: u16) {
  weather = weather_of(seed)
  dusk = weather.open_wind(0.0).heading
  expect weather.forecast(18.0) is none
  coming = weather.forecast(20.0) else panic("there's no forecast")
  expect distance(weather.open_wind(23.0).heading, dusk) < 1e-9
  expect distance(weather.open_wind(30.0).heading, coming) < 1e-9
  expect distance(coming, dusk) > 0.8
}

test "the wind rises all night, and never jumps" (seed: u16) {
  weather = weather_of(seed)
  for second in 0..night_seconds {
    (now, soon) = (weather.open_wind(F64(second)), weather.open_wind(F64(second + 1)))
    expect soon.speed > now.speed and distance(soon.heading, now.heading) < 0.45
  }

  expect weather.forecast(239.0) is none
}

test "added speed changes the wind's speed, and nothing else" (seed: u16, second: u8) {
  var rng = random.new(seed)
  usual = weather_of(seed).open_wind(F64(second))
  expect Weather(edit rng, added_speed: 16).open_wind(F64(second))
    == Wind { ..usual, speed: usual.speed + 16.0 }
}
