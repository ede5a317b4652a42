// Plays one fix for each letter, and returns a letter for each change. `I` and `O` are clear fixes
// inside and outside, and `i` and `o` are too close to the boundary to be clear.
fn play(start: Presence, fixes: Str, interval: Duration = 1m) -> Text {
  var tally = Tally { presence: start }, changes = ""
  for index, letter in fixes.bytes {
    side: Side = if letter is 'I' | 'i' { :inside } else { :outside }
    time = Moment.epoch() + interval * index
    next = tally.after(Sighting { side, is_clear: letter is 'I' | 'O', time })
    changes.add(match change(tally.presence, next.presence) {
      :nothing => "."
      :entered => "E"
      :left => "L"
      :found_inside => "+"
      :found_outside => "-"
    })

    tally = next
  }

  changes
}

test "the first side to be confirmed is a finding, and not a crossing" {
  expect play(:unknown, "IIII") == "..+."
  expect play(:unknown, "ioiOOO") == ".....-"
}

test "a crossing is reported on the third clear fix, and once" {
  expect play(:outside, "OoiIIIIiIoIIIOOOO") == ".....E.........L."
}

test "an unclear fix beyond the boundary keeps the count, and one behind it starts over" {
  expect play(:outside, "IiiIiI", 30s) == ".....E"
  expect play(:outside, "IIoIIOIII") == "........E"
}

test "the count lapses when unclear fixes part two clear ones by over two minutes" {
  expect play(:outside, "IIiI", 60s) == "...E"
  expect play(:outside, "IIiIII", 61s) == ".....E"
  expect play(:outside, "III", 24h) == "..E"
}

test "dozing and wild fixes report nothing" {
  expect play(:outside, "oiiiiiiioIoiIiioOIO") == "..................."
}

test "a burst of fixes has to last a minute" {
  expect play(:outside, "IIIIIIO", 10s) == "......."
  expect play(:outside, "IIIIIII", 10s) == "......E"
}

test "a fix is clear beyond twice its error and 15 meters" {
  expect not Sighting(35.0, 10.0, Moment.epoch()).is_clear
  expect Sighting(-35.1, 10.0, Moment.epoch()).is_clear
}
