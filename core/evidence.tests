// Plays one fix for each letter, and returns a letter for each change. `I` and `O` are clear fixes
// inside and outside, and `i` and `o` are too close to the boundary to be clear. `S` is a clear
// still inside.
fn play(start: Presence, fixes: Str, interval: Duration = 1m) -> Text {
  play_at(start, fixes, List.filled_by(fixes.size, index => interval * index))
}

fn play_at(start: Presence, fixes: Str, times: [Duration]) -> Text {
  var tally = Tally { presence: start }, changes = ""
  for index, letter in fixes.bytes {
    side: Side = if letter is 'I' | 'i' | 'S' { :inside } else { :outside }
    time = Moment.epoch() + times[index]
    is_clear = letter is 'I' | 'O' | 'S'
    next = tally.after(Sighting { side, is_clear, time, is_still: letter == 'S' })
    changes.add(match change(tally.presence, next.presence) {
      :nothing => "."
      :entered => "E"
      :left => "L"
      :found_inside => "+"
      :found_outside => "-"
      :passed_through => "P"
      :approaching => "A"
      :called_off => "C"
    })

    tally = next
  }

  changes
}

test "the first side to be confirmed is a finding, and not a crossing" {
  expect play(:unknown, "IIII") == "..+."
  expect play(:unknown, "ioiOOO") == ".....-"
}

test "a crossing is reported on the third clear fix, and once" {
  expect play(:outside, "OoiIIIIiIoIIIOOOO") == ".....E.........L."
}

test "an unclear fix beyond the boundary keeps the count, and one behind it starts over" {
  expect play(:outside, "IiiIiI", 30s) == ".....E"
  expect play(:outside, "IIoIIOIII") == "........E"
}

test "the count lapses when unclear fixes part two clear ones by over two minutes" {
  expect play(:outside, "IIiI", 60s) == "...E"
  expect play(:outside, "IIiIII", 61s) == ".....E"
  expect play(:outside, "III", 24h) == "..E"
}

test "a third fix waits for a fourth if it took two minutes longer than the others spanned" {
  expect play_at(:outside, "IIII", [0s, 30s, 180s, 181s]) == "..E."
  expect play_at(:outside, "IIII", [0s, 30s, 181s, 182s]) == "...E"
  expect play_at(:outside, "IIII", [0h, 4h, 8h + 2m, 12h]) == "..E."
  expect play_at(:outside, "IIII", [0h, 4h, 12h, 16h]) == "...E"
}

test "a silence can't supply the minute that a burst of fixes lacks" {
  expect play_at(:outside, "IIIIIO", [0s, 1s, 2s, 3s, 6h, 7h]) == "......"
}

test "dozing and wild fixes report nothing" {
  expect play(:outside, "oiiiiiiioIoiIiioOIO") == "..................."
}

test "a burst of fixes has to last a minute" {
  expect play(:outside, "IIIIIIO", 10s) == "......."
  expect play(:outside, "IIIIIII", 10s) == "......E"
}

test "a still isn't one of the three fixes, and doesn't start their count over" {
  expect play(each(:outside, :unknown), "ISSSISSSO") == "........."
  expect play(:outside, "ISISI") == "....E"
  expect play(:outside, "iSSIII") == ".....E"
}

test "a still can't complete a burst of fixes, or be the fourth after a silence" {
  expect play_at(:outside, "IIISSI", [0s, 1s, 2s, 1m, 2m, 3m]) == ".....E"
  expect play_at(:outside, "IIISSI", [0s, 30s, 6h, 7h, 8h, 9h]) == ".....E"
}

test "a silence is measured from the last still" {
  expect play_at(:outside, "IISI", [0s, 30s, 6h, 6h + 30s]) == "...E"
  expect play_at(:outside, "IISII", [0s, 30s, 1m, 6h, 7h]) == "....E"
}

test "a fix is clear beyond twice its error and 15 meters" {
  expect not Sighting(35.0, 10.0, Moment.epoch()).is_clear
  expect Sighting(-35.1, 10.0, Moment.epoch()).is_clear
}
