// Lets a test draw in meters on a flat map, and lay that map anywhere on the globe.

import ./outline { Corner }
import ./sphere { Point, earth_radius }

pub table Place | latitude: F64 | longitude: F64 {
  kautokeino    | 69.0          | 23.0
  wrangel       | 71.2          | 180.0
  north_pole    | 90.0          | 0.0
  near_the_pole | 89.995        | -100.0
  south_pole    | -90.0         | 45.0
  null_island   | 0.0           | 0.0
}

// The map touches the globe at the place, and is projected from the Earth's center. So a straight
// line on it is a great circle, and its meters are true within a few kilometers of the place.
pub fn Place.corner(self, east: F64, north: F64) -> Corner {
  tilt = @latitude.to_radians()
  outward = earth_radius * tilt.cos() - north * tilt.sin()
  upward = earth_radius * tilt.sin() + north * tilt.cos()
  longitude = @longitude + east.atan2(outward).to_degrees()
  Corner {
    latitude: upward.atan2(outward.hypot(east)).to_degrees(),
    longitude: (longitude + 180.0).floor_mod(360.0) - 180.0,
  }
}

pub fn Place.point(self, east: F64, north: F64) -> Point {
  corner = @corner(east, north)
  sphere.point_at(corner.latitude, corner.longitude)
}

pub fn Place.ring(self, outline: [(F64, F64)]) -> List<Corner> {
  outline.map(((east, north)) => @corner(east, north))
}

// A square around the place, whose sides are `reach` meters from it.
pub fn Place.square(self, reach: F64) -> List<Corner> {
  @ring([(-reach, -reach), (reach, -reach), (reach, reach), (-reach, reach)])
}
