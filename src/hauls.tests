fn marker(line: Str) -> Marker? { Phrases {}.marker_in(line) }

expect marker("Haul 3 started") == :started(3)
expect marker("04:15 *** HAUL #12 ENDED: 210 fish ***") == :ended(12)
expect marker("Haul ended.") == :ended(none)
expect Phrases { starts: "Lögn # hafin" }.marker_in("LÖGN 4 HAFIN") == :started(4)

test "other talk of hauls marks nothing" {
  expect marker(each("2) End haul", "Haul ended? (y/n) n", "Last haul ended at 4", "")) is none
  expect marker(each("Haul 3 not ended", "2) Haul ended", "[2] Haul ended")) is none
}

// Plays lines, with "answer" for each of the crew's, and returns those that ended a haul.
fn endings(lines: [Str], start: Tracker = Tracker {}) -> List<Int> {
  var tracker = copy start, found = List<Int>()
  for at, line in lines {
    if line == "answer" { tracker.note_answer() }
    if marker(line) is some(seen) and tracker.note(seen) { found.push(at) }
  }

  found
}

expect endings(["Haul 1 started", "answer", "Haul 1 ended", "Haul 1 ended"]) == [2]
expect endings(["Haul 1 started", "answer", "Haul ended"]) == [2]
expect endings(["answer", "Haul 1 ended"]) == []

test "a report about an earlier haul doesn't end this one" {
  expect endings(["Haul started", "answer", "Haul started", "Haul ended", "Haul ended"]) == [4]
  expect endings([
    "Haul 2 started",
    "answer",
    "Haul 1 started",
    each("", "answer"),
    "Haul 1 ended",
    "Haul 2 ended",
  ]) == [5]
  expect endings(["Haul 2 started", "answer", "Haul 1 started", "Haul ended", "Haul ended"]) == [4]
}

test "a haul whose end was missed gives way to the next" {
  expect endings(["Haul 1 started", "answer", "Haul 2 started", "answer", "Haul 2 ended"]) == [4]

  last_trip = Tracker { current: Haul { number: 40 }, is_resumed: true }
  expect endings(["Haul 1 started", "answer", "Haul 1 ended"], last_trip) == [2]
}
