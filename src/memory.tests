test "answers are learned only when the haul ends" {
  var memory = Memory()
  memory.track_haul_and_relearn(:started(1))
  memory.record("species", "cod")
  memory.record("species", none)
  memory.track_haul_and_relearn(:ended(7))
  expect memory.habits("species") == []

  memory.track_haul_and_relearn(:ended(1))
  expect memory.habits("species") == ["cod"]
}

test "the oldest answers are forgotten" {
  var memory = Memory()
  memory.track_haul_and_relearn(:started(1))
  for count in 1..=502 { memory.record("hooks", "{count}") }
  memory.track_haul_and_relearn(:ended(1))
  expect memory.habits("hooks") == List.filled_by(500, at => "{at + 3}")
}

fn named(names: [Text]) -> List<Identity> {
  names.map(name => Identity { name, detail: "", key: "1" })
}

test "a menu keeps its first options until the haul ends" {
  var memory = Memory()
  memory.track_haul_and_relearn(:started(1))
  memory.record("choice", "add")
  _ = memory.place_menu("choice", named(["add", "end"]))
  expect memory.place_menu("choice", named(["add", "undo", "end"])) == MenuPlaces {
    topic: "choice",
    first: ["add\t", "end\t"],
    late: ["undo\t"],
    holders: named(["add", "end", "undo"]),
    showings: [fingerprint(named(["add", "end"])), fingerprint(named(["add", "end", "undo"]))],
  }

  memory.track_haul_and_relearn(:ended(1))
  expect memory.place_menu("choice", named(["add", "undo", "end"])).late == []
}

test "menus that share a question have places of their own" {
  var memory = Memory()
  _ = memory.place_menu("choice", named(["add", "back", "quit"]))
  expect memory.place_menu("choice", named(["cod", "ling", "back", "quit"])).late == []
}
