import ./hauls { Phrases }
import ./memory { Memory }
import ./screens { Screen }

fn choosing_species() -> Session {
  now = Clock.monotonic()
  var session = Session(Screen(46, 8, Phrases {}), Memory(), now)
  _ = session.print("Haul 2 started\r\n1) Cod  2) Ling  3) Saithe  4) Tusk\r\nSpecies: ", now)
  _ = session.tick(:lines, now + 1s)
  session
}

test "the buttons are drawn below the log" {
  lines = draw(choosing_species(), :lines, (46, 12)).text().lines().map(line => copy line)
  expect lines[2] == "Species:"
  expect lines[8..] == [
    " Haul 2 | Species:",
    " [1]         [2]         [3]         [4]",
    " Cod         Ling        Saithe",
    "                         … Other…",
  ]
}

expect fit(["Blue ling", "Cod"], 5, 3) == ["Blue ", "ling", "Cod"]
expect fit(["Cod", "Ling", "a", "b"], 9, 2) == ["Cod, Ling", "a b"]
expect fit(["Cod", "Ling", "Saithe", "Skate", "Tusk"], 9, 2) == ["Cod, Ling", "… Tusk"]

test "any size of terminal can be drawn" {
  size = (each(1, 10, 21, 22, 300), each(1, 2, 6, 8, 90))
  expect draw(choosing_species(), :lines, size).text().starts_with("H")
}
