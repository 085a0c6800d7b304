// Rectangles at any tilt, which stand for the room that words and lines take up.
import ../rules/geometry { Point, point }

// A rectangle whose length lies along the unit vector `way`.
pub data Patch { center: Point, way: Point = point(1.0, 0.0), half_length: F64, half_width: F64 }

// How far it extends from its center, along a unit vector.
fn Patch.reach(self, axis: Point) -> F64 {
  @half_length * @way.dot(axis).abs() + @half_width * @way.cross(axis).abs()
}

// Two rectangles are apart just when there's a gap between them along one of their sides.
pub fn Patch.is_apart_from(self, other: Patch) -> Bool {
  @has_gap_along(@way, other)
    or @has_gap_along(@way.perpendicular(), other)
    or @has_gap_along(other.way, other)
    or @has_gap_along(other.way.perpendicular(), other)
}

fn Patch.has_gap_along(self, axis: Point, other: Patch) -> Bool {
  (other.center - @center).dot(axis).abs() > @reach(axis) + other.reach(axis)
}

// A quick test, which rules out most of what's far away.
pub fn Patch.may_come_within(self, gap: F64, place: Point) -> Bool {
  limit = gap + @half_length + @half_width
  (@center.y - place.y).abs() < limit and (@center.x - place.x).abs() < limit
}

pub fn Patch.is_between(self, low: Point, high: Point) -> Bool {
  (across, down) = (@reach(point(1.0, 0.0)), @reach(point(0.0, 1.0)))
  low.x + across <= @center.x <= high.x - across and low.y + down <= @center.y <= high.y - down
}
