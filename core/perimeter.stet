// Measures the shortest way along a zone's boundary, from one spot on it to another.
//
// A boundary is one ring or more. A *fork* is a corner where it touches itself, so that a walk has
// a choice of ways. A *stretch* runs from a fork to the next, or all round a ring that has none.

import ./sphere { Arc, Point }

// A spot on the boundary, by the meters from the start of its edge.
pub data Spot { edge: Size, meters: F64 }

// The same, by the meters from the start of its stretch.
data Post { stretch: Size, meters: F64 }

// A ring without forks starts and ends at a number of its own, which is past those of the forks.
data Stretch { start: Size, end: Size, meters: F64 }

// `posts` has the start of each edge, and `ways` has the meters between any two forks.
pub type Perimeter { posts: List<Post>, stretches: List<Stretch>, ways: List<List<F64>> }
  claim every post in @posts { post.stretch < @stretches.size }

pub spec fn Perimeter.edge_count(self) -> Int { @posts.size }

// The edges may be in any order, but each has to end where another starts.
pub fn Perimeter.new(edges: [Arc], forks: [Point]) -> Perimeter {
  claim result.edge_count() == edges.size

  starts = edges.map(edge => forks.find_where(fork => sphere.is_same_spot(fork, edge.from)))
  var posts = List.filled(edges.size, Post { stretch: 0, meters: 0.0 })
  var is_walked = List.filled(edges.size, false), stretches = List<Stretch>()

  // Walks set out from the forks first, so the edges that they leave over are in rings without any.
  for round, needs_fork in [true, false] {
    invariant every edge, post in posts { not is_walked[edge] or post.stretch < stretches.size }
    invariant round < 2 or every edge in 0..edges.size { is_walked[edge] }

    for first, start in starts {
      invariant needs_fork or every edge in 0..first { is_walked[edge] }

      if is_walked[first] or (needs_fork and start is none) { continue }

      var at = first, meters = 0.0
      loop {
        invariant every edge, post in posts {
          not is_walked[edge] or post.stretch <= stretches.size
        }

        posts[at] = Post { stretch: stretches.size, meters }
        is_walked[at] = true
        meters += edges[at].meters()
        at = edge_after(edges, at)
        if is_walked[at] or starts[at] is not none { break }
      }

      own = forks.size + first
      stretches.push(Stretch { start: start else own, end: starts[at] else own, meters })
    }
  }

  Perimeter { posts, stretches, ways: ways_between_forks(forks.size, stretches) }
}

// That's the next one in the list, except where a seam was left out.
fn edge_after(edges: [Arc], index: Size) -> Size {
  require index < edges.size

  claim result < edges.size

  end = edges[index].to
  next = (index + 1) % edges.size
  if sphere.is_same_spot(edges[next].from, end) { return next }
  edges.find_min_by(edge => (edge.from - end).length_squared()) else next
}

fn ways_between_forks(count: Size, stretches: [Stretch]) -> List<List<F64>> {
  var neighbors = List.filled(count, List<(F64, Size)>())
  for Stretch { start, end, meters } in stretches {
    if start < count and end < count {
      neighbors[start].push((meters, end))
      neighbors[end].push((meters, start))
    }
  }

  List.filled_by(count, start => ways_from(start, neighbors))
}

// This is Dijkstra's search.
fn ways_from(start: Size, neighbors: [List<(F64, Size)>]) -> List<F64> {
  proved require start < neighbors.size
  proved require every steps in neighbors {
    every step in steps { step.1 < neighbors.size }
  }

  var ways = List.filled(neighbors.size, F64.infinity()), queue = Heap<(F64, Size)>()
  queue.push((0.0, start), is_nearer)
  while queue.pop(is_nearer) is some((meters, fork)) {
    invariant every waiting in queue.unordered() { waiting.1 < neighbors.size }

    if not meters < ways[fork] { continue }
    ways[fork] = meters
    for (step, next) in neighbors[fork] {
      invariant every waiting in queue.unordered() { waiting.1 < neighbors.size }

      queue.push((meters + step, next), is_nearer)
    }
  }

  ways
}

fn is_nearer(a: (F64, Size), b: (F64, Size)) -> Bool { a.0 < b.0 }

// Returns the meters along the boundary, which are infinite if it doesn't join the spots.
pub fn Perimeter.way_between(self, from: Spot, to: Spot) -> F64 {
  proved require from.edge < @edge_count() and to.edge < @edge_count()

  start = @post_at(from)
  end = @post_at(to)
  var least = F64.infinity()
  if start.stretch == end.stretch { least = (start.meters - end.meters).abs() }
  for (exit, before) in @stretches[start.stretch].ends_from(start) {
    for (entry, after) in @stretches[end.stretch].ends_from(end) {
      between = if exit == entry { 0.0 } else { @ways.get(exit)?.get(entry) else continue }
      least = min(least, before + between + after)
    }
  }

  least
}

fn Perimeter.post_at(self, spot: Spot) -> Post {
  proved require spot.edge < @edge_count()

  corner = @posts[spot.edge]
  Post { ..corner, meters: corner.meters + spot.meters }
}

// The stretch's two ends, each with the meters to it.
fn Stretch.ends_from(self, post: Post) -> [(Size, F64); 2] {
  [(@start, post.meters), (@end, @meters - post.meters)]
}
