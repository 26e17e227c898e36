test "answers are learned only when the haul ends" {
  var memory = Memory()
  memory.note(:started(1))
  memory.record("species", "cod")
  memory.record("species", none)
  memory.note(:ended(7))
  expect memory.habits("species") == []

  memory.note(:ended(1))
  expect memory.habits("species") == ["cod"]
}

test "the oldest answers are forgotten" {
  var memory = Memory()
  memory.note(:started(1))
  for count in 1..=502 { memory.record("hooks", "{count}") }
  memory.note(:ended(1))
  expect memory.habits("hooks") == List.filled_by(500, at => "{at + 3}")
}

test "a menu keeps its first options until the haul ends" {
  var memory = Memory()
  memory.note(:started(1))
  memory.record("choice", "add")
  _ = memory.pin("choice", ["add", "end"])
  expect memory.pin("choice", ["add", "undo", "end"])
    == Pin { topic: "choice", first: ["add", "end"], late: ["undo"] }

  memory.note(:ended(1))
  expect memory.pin("choice", ["add", "undo", "end"]).late == []
}

test "menus that share a question are pinned apart" {
  var memory = Memory()
  _ = memory.pin("choice", ["add", "back", "quit"])
  expect memory.pin("choice", ["cod", "ling", "back", "quit"]).late == []
}
