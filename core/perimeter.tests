import ./places { Place }

// Rings drawn on a flat map. Their edges are listed in a mixed order, as seams can leave them.
data Drawing { place: Place, rings: List<List<(F64, F64)>>, forks: List<(F64, F64)> = [] }

// Each spot has to be on just one edge.
fn Drawing.has_way(self, from: (F64, F64), to: (F64, F64), meters: F64) -> Bool {
  var edges = List<Arc>()
  for ring in @rings {
    for index, corner in ring {
      next = ring[(index + 1) % ring.size]
      edge = Arc.between(@point(corner), @point(next)) else panic("not an edge")
      edges.insert(edges.size / 2, edge)
    }
  }

  perimeter = Perimeter(edges, @forks.map(fork => @point(fork)))
  way = perimeter.way_between(spot_on(edges, @point(from)), spot_on(edges, @point(to)))
  way == meters or way.is_near(meters, 0.001)
}

fn Drawing.point(self, spot: (F64, F64)) -> Point { @place.point(spot.0, spot.1) }

fn spot_on(edges: [Arc], point: Point) -> Spot {
  edge = edges.find_where(edge => edge.passes(point)) else panic("not on an edge")
  Spot { edge, meters: sphere.distance(edges[edge].from, point) }
}

fn square(west: F64, south: F64, side: F64) -> List<(F64, F64)> {
  [(west, south), (west + side, south), (west + side, south + side), (west, south + side)]
}

test "the way along a ring is the shorter of the two" {
  map = Drawing { place: each(Place.all), rings: [square(0.0, 0.0, 100.0)] }
  expect map.has_way((10.0, 0.0), (30.0, 0.0), 20.0)
  expect map.has_way((0.0, 10.0), (100.0, 20.0), 130.0)
  expect map.has_way((0.0, 90.0), (100.0, 80.0), 130.0)
  expect map.has_way((20.0, 0.0), (0.0, 30.0), 50.0)
}

test "no way joins two rings that don't touch" {
  rings: List<List<(F64, F64)>> = [square(0.0, 0.0, 900.0), square(300.0, 300.0, 300.0)]
  map = Drawing { place: each(Place.all), rings }
  expect map.has_way((0.0, 450.0), (300.0, 450.0), F64.infinity())
  expect map.has_way((600.0, 400.0), (300.0, 400.0), 500.0)
}

test "a way may lead through forks, from one ring to another" {
  rings = List.filled_by(4, index => square(100.0 * F64(index), 100.0 * F64(index), 100.0))
  forks: List<(F64, F64)> = [(100.0, 100.0), (200.0, 200.0), (300.0, 300.0)]
  map = Drawing { place: each(Place.all), rings, forks }
  expect map.has_way((100.0, 90.0), (80.0, 100.0), 30.0)
  expect map.has_way((10.0, 0.0), (400.0, 350.0), 740.0)
}
