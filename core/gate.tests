import ./places { Place }

fn position_at(seconds: Int, east: F64, margin: F64 = 35.0) -> Position {
  Position { time: Moment.from_seconds(seconds), point: Place.wrangel.point(east, 0.0), margin }
}

// Offers fixes, as seconds and meters east, and tells what became of each.
fn verdicts(fixes: [(Int, F64)]) -> Text {
  var gate = Gate(), told = List<Text>()
  for (seconds, east) in fixes {
    position = position_at(seconds, east)
    told.push(if gate.is_stale(position.time) { "stale" } else { gate.admit(position).name })
  }

  told.join(" ")
}

test "a fix is stale if it repeats the last date, or is no later than the one before" {
  expect verdicts([(60, 0.0), (120, 0.0), (each(0, 60, 120), 0.0), (121, 0.0)])
    == "follows follows stale follows"
}

test "a wild date is forgotten once a fix has come before it" {
  expect verdicts([
    (60, 0.0),
    (9_000_000, 0.0),
    (8_000_000, 0.0),
    (120, 0.0),
    (60, 0.0),
    (180, 0.0),
  ]) == "follows follows rewound rewound stale follows"
}

test "after two rising wild dates, an honest fix looks like an old one" {
  expect verdicts([(60, 0.0), (8_000_000, 0.0), (9_000_000, 0.0), (120, 0.0)])
    == "follows follows follows stale"
}

test "a rewound fix is no jump, wherever it is, and the next is judged against it" {
  east = each(0.0, 50_000.0)
  expect verdicts([(60, 0.0), (9_000_000, 0.0), (120, east), (180, east + 2000.0)])
    == "follows follows rewound jump"
}

test "the fix after a jump is never one, but the fix after that may be" {
  expect verdicts([(0, 0.0), (60, 9000.0), (120, -9000.0), (180, 9000.0)])
    == "follows jump follows jump"
}

test "both fixes' margins add to the reach" {
  (first, second) = each((15.0, 500.0), (500.0, 15.0))
  (east, verdict) = each((2014.0, Verdict.follows), (2016.0, Verdict.jump))
  var gate = Gate()
  _ = gate.admit(position_at(0, 0.0, first))
  expect gate.admit(position_at(60, east, second)) == verdict
}
