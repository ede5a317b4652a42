const meters_per_degree = 111_195.08

fn arc(from: (F64, F64), to: (F64, F64)) -> Arc {
  Arc.between(point_at(from.0, from.1), point_at(to.0, to.1)) else panic("not an arc")
}

test "a degree is as long across the date line or the pole as anywhere else" {
  expect distance(point_at(69.0, 23.0), point_at(70.0, 23.0)).is_near(meters_per_degree, 0.01)
  expect distance(point_at(0.0, 179.5), point_at(0.0, -179.5)).is_near(meters_per_degree, 0.01)
  expect distance(point_at(89.5, 10.0), point_at(89.5, -170.0)).is_near(meters_per_degree, 0.01)
}

test "a distance may be more than a quarter of the way round" {
  expect distance(point_at(80.0, 23.0), point_at(-70.0, 23.0))
    .is_near(150.0 * meters_per_degree, 1.0)
}

test "a short distance is right to a micrometer" {
  expect distance(point_at(69.0, 23.0), point_at(69.000001, 23.0)).is_near(0.111195, 1e-6)
}

test "no arc joins a point to itself or to its opposite" {
  expect Arc.between(point_at(90.0, 0.0), point_at(90.0, 77.0)) is none
  expect Arc.between(point_at(10.0, 180.0), point_at(10.0, -180.0)) is none
  expect Arc.between(point_at(10.0, 20.0), point_at(-10.0, -160.0)) is none
}

test "the closest point of an arc is alongside, or else at an end" {
  edge = arc((0.0, 170.0), (0.0, -170.0))
  for (longitude, closest) in [(175.0, 175.0), (-180.0, 180.0), (160.0, 170.0), (-10.0, -170.0)] {
    expect distance(edge.closest_to(point_at(5.0, longitude)), point_at(0.0, closest)) < 1e-6
  }
}

test "an arc's pole is a quarter of the globe from it" {
  pole = point_at(90.0, 0.0)
  closest = arc((0.0, 10.0), (0.0, 20.0)).closest_to(pole)
  expect distance(pole, closest).is_near(90.0 * meters_per_degree, 1.0)
}
