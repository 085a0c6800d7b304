// These tests play the same night on the page and by the rules alone. The rules say where the wind
// has carried the smoke, and the canvas has to show it there.
import test_tabs { TestColor, wait }
import ../helpers/player { color_at, load_night }
import ../rules/geometry { Point, distance, point }
import ../rules/night { Night }
import ../rules/helpers { struck }
import ../rules/smoke { Source }
import ../rules/square { Shape }

with test_tabs

// These are seconds into the night. The wind veers between the first two.
const southerly = 8
const southwesterly = 30
const gust = 35
const untrimmed = 53

fn night_after(shape: Shape, seconds: Int) -> (Night, Smoke) {
  var night = struck(shape: shape), drifting = Smoke()
  for _ in 0..seconds * 60 {
    night.tick()
    drifting.tick(night)
  }

  (night, drifting)
}

// How much more of a color the page paints at each place after this long than it did before there
// was any smoke.
fn gain_after(
  shape: Shape,
  seconds: Int,
  places: [Point],
  part: fn(TestColor) -> Int,
) -> List<Int> {
  tab = load_night(shape: shape)
  bare = places.map(place => part(color_at(tab, place)))
  tab.click("Strike the match")
  wait(1s * seconds)
  List.filled_by(places.size, at => part(color_at(tab, places[at])) - bare[at])
}

fn pallor_after(shape: Shape, seconds: Int, places: [Point]) -> List<Int> {
  gain_after(shape, seconds, places, color => color.g)
}

// Whether smoke is all that can have changed a place's color.
fn is_open_paving(night: Night, place: Point) -> Bool {
  bubble_reach = if night.shape == :tall { 140.0 } else { 105.0 }
  night.shape.confine(place) == place
    and distance(place, night.shape.shrine()) > 290.0
    and night.carts().all(cart => distance(place, cart.position) > 85.0)
    and night.market.stalls.all(
      stall => distance(place, stall.pitch.center) > 75.0
        and distance(place, stall.pitch.lantern) > bubble_reach
    )
}

// The smoke of one kind that has faded in, and hasn't begun to fade out.
fn thick(drifting: Smoke, source: Source) -> List<Wisp> {
  drifting.wisps.filter(wisp => wisp.source == source and 0.3 < wisp.progress() < 0.5)
}

// Whether a place is within a second's drift of a wisp, either upwind or downwind, or close to
// that.
fn is_in_streak(wisp: Wisp, place: Point) -> Bool {
  (way, offset) = (wisp.velocity.normalize_or_zero(), place - wisp.position)
  offset.length() < 30.0 + wisp.velocity.length() and offset.cross(way).abs() < 30.0
}

test "each wisp is painted where the wind has carried it, as a streak along that wind" {
  set_time_limit(5m)
  shape = each(Shape.wide, Shape.tall)
  seconds = each(southerly, southwesterly)
  (night, drifting) = night_after(shape, seconds)
  places = thick(drifting, :haze)
    .flat_map(
      wisp => [-0.4, 0.0, 0.4].map(time => wisp.position + night.wind.at(wisp.position) * time)
    )
    .filter(place => is_open_paving(night, place))
  expect places.size > 50
  expect pallor_after(shape, seconds, places).filter(paler => paler < 3) == []
}

test "no smoke is painted outside those streaks" {
  set_time_limit(5m)
  shape = each(Shape.wide, Shape.tall)
  seconds = each(southerly, southwesterly)
  (night, drifting) = night_after(shape, seconds)
  places = List
    .filled_by(120 * 72, at => shape.place(F64(at % 120), F64(at / 120)) * 10.0)
    .filter(place => is_open_paving(night, place))
    .filter(place => not drifting.wisps.any(wisp => is_in_streak(wisp, place)))
  expect places.size > 50
  expect pallor_after(shape, seconds, places).filter(paler => paler != 0) == []
}

// Firelight adds about 10 to the paving's blue, and haze up to 20 more. A wick's smoke is thicker.
const plume_blue = 35

test "a wick's own smoke is painted downwind of it, where the wind has carried it" {
  set_time_limit(10m)
  shape = each(Shape.wide, Shape.tall)

  // The bearings are in degrees clockwise from north. A long wick gives soot.
  (seconds, source, least_bearing, most_bearing) = each(
    (southerly, Source.flame, -22.5, 22.5),
    (southwesterly, Source.flame, 45.0, 90.0),
    (untrimmed, Source.soot, 45.0, 90.0),
  )
  (_, drifting) = night_after(shape, seconds)
  offsets = thick(drifting, source).map(wisp => wisp.position - shape.shrine())
  expect offsets.size > 2
  expect offsets.all(
    offset => least_bearing < offset.x.atan2(-offset.y).to_degrees() < most_bearing
  )

  places = offsets.flat_map(offset => [shape.shrine() + offset, shape.shrine() - offset])
  for gains in gain_after(shape, seconds, places, color => color.b).chunks(2) {
    (downwind, upwind) = (gains[0], gains[1])
    expect upwind < plume_blue <= downwind
  }
}

// How far the trails stand out from their sides, for the wisps in a wind of such a force.
fn ridges_after(seconds: Int, is_chosen: fn(Int) -> Bool) -> List<Int> {
  (night, drifting) = night_after(:wide, seconds)
  var crossings = List<Point>()
  for wisp in thick(drifting, :haze).filter(wisp => is_chosen(night.wind.force_at(wisp.position))) {
    for spot in wisp.trail[1..wisp.trail.size - 1].filter(spot => is_open_paving(night, spot)) {
      side = night.wind.at(spot).normalize_or_zero().perpendicular() * 3.0
      crossings.extend([spot - side, spot, spot + side])
    }
  }

  pallor_after(:wide, seconds, crossings)
    .chunks(3)
    .map(paler => paler[1] - (paler[0] + paler[2]) / 2)
}

test "in a gust, a bright thread marks the way that each wisp came" {
  set_time_limit(120s)
  ridges = ridges_after(gust, force => force > 90)
  expect ridges.size > 5
  expect ridges.filter(ridge => ridge < 10) == []
}

// The help says that a bright thread is a danger even to a trimmed lantern.
test "in a wind that harms only a long wick, threads are far fainter than where a lantern gutters" {
  set_time_limit(4m)
  faint = ridges_after(gust, force => 76 <= force <= 85)
  bright = ridges_after(gust, force => force > 100)
  expect faint.size > 5 and bright.size > 2
  expect faint.filter(ridge => bright.any(other => other < 2 * ridge)) == []
}

test "in a breeze that harms no flame, there are no threads" {
  set_time_limit(120s)
  ridges = ridges_after(southerly, force => force < 75)
  expect ridges.size > 50
  expect ridges.filter(ridge => ridge >= 10) == []
}
