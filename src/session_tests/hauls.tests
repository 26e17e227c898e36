// Which haul is under way, and that paths change only when one ends.
import ./deck { Deck, clear, species }

test "paths hold through a haul, and shorten after it" {
  var deck = Deck.showing("Haul 1 started\n" + species)
  for next in ["", "", "Haul 1 ended\nHaul 2 started\n"] {
    deck.press("32")
    deck.print("t\n{next}{species}")
    deck.wait(150ms)
  }

  deck.press("2")  // Tusk has taken Ling's button.
  expect deck.typed == "t\rt\rt\rt\r"
}

test "a prompt that stays up from one haul to the next gets the new paths" {
  var deck = Deck.showing("Haul 1 started\n" + species)
  deck.press("32")
  deck.wait(3s)
  deck.print("{clear}Haul 1 ended\n{species}")
  deck.wait(150ms)
  deck.press("2")  // Tusk has taken Ling's button.
  expect deck.typed == "t\rt\r"
}

test "a haul's menu doesn't take the places of one from between hauls" {
  var deck = Deck.showing("b) Begin  q) Quit  r) Report  s) Setup\nChoice: ")
  deck.press("1")
  deck.ask("Haul 1 started\na) Add fish  e) End  q) Quit  r) Report  s) Setup\nChoice: ")
  expect deck.buttons()[0] == "Add fish"
}

fn menu_with(is_listed: [Bool]) -> Text {
  var menu = "0) Back\n"
  for at, name in ["Cod", "Haddock", "Ling", "Saithe", "Skate", "Tusk"] {
    if is_listed[at] { menu.add("{at + 1}) {name}\n") }
  }

  menu + "Species: "
}

test "a haul's buttons are the same whatever was on offer before it" (
  before: [Bool; 6],
  during: [Bool; 6],
) {
  var deck = Deck.showing(menu_with(before))
  deck.ask("Haul 1 started\n" + menu_with(during))
  expect deck.buttons() == Deck.showing("Haul 1 started\n" + menu_with(during)).buttons()
}

test "a menu that's on offer as a haul starts has that haul's buttons" (
  before: [Bool; 6],
  during: [Bool; 6],
) {
  var deck = Deck.showing(menu_with(before))
  deck.print("{clear}\nSpecies\n{menu_with(during)}")
  deck.wait(150ms)
  deck.print("\u{1b}7\u{1b}[HHaul 1 started\u{1b}8")
  deck.wait(150ms)
  expect deck.buttons() == Deck.showing("Haul 1 started\n" + menu_with(during)).buttons()
}

test "a haul goes on through a report of two pages, even after a restart" {
  var deck = Deck.showing("")
  deck.land_tusk("Haul 2 started\n")
  deck.restart()
  deck.turn_page("Haul 1 started\n")
  deck.ask("Haul 1 ended\n{species}")
  expect deck.choose("Tusk") == "32"
}

test "a haul goes on through a report that comes before its first answer" {
  expect Deck.showing("Haul 2 started\nHaul 1 started\nHaul 1 ended\n").haul() == 2
}

test "a haul goes on if the one before it is said to have ended only afterward" {
  var deck = Deck.showing("")
  deck.land_tusk("Haul 1 started\n")
  deck.print("{clear}Haul 2 started\nHaul 1 ended\n")
  expect deck.haul() == 2
}

test "a haul goes on no longer than its trip, even if nothing was answered in it" {
  var deck = Deck.showing("Haul 40 started\n")
  deck.restart()
  deck.land_tusk("")
  deck.land_tusk("Haul 1 started\n")
  expect deck.haul() == 1
}

type Doing = lands | restarts | reads_report | pages_through_report | sees_start_again

test "the crew's haul is the log's, and is learned from just when it ends" (
  trip: [(List<Doing>, Bool); 2],
) {
  var deck = Deck.showing("Haul 5 started\n"), landed = 0
  for at, (doings, is_end_first) in trip {
    (haul, learned) = (5 + at, landed)
    for doing in doings.first_items(6) + [:lands] {
      match doing {
        :lands => {
          deck.land_tusk("")
          landed += 1
        }
        :restarts => deck.restart()
        :reads_report => deck.ask("Haul 2 started\nHaul 2 ended\n")
        :pages_through_report => {
          deck.turn_page("Haul 2 started\n")
          deck.ask("Haul 2 ended\n")
        }
        :sees_start_again => deck.ask("Haul {haul} started\n")
      }

      expect deck.haul() == haul and deck.session.memory.habits("species").size == learned
    }

    (end, start) = ("Haul {haul} ended\n", "Haul {haul + 1} started\n")
    deck.ask(if is_end_first { end + start } else { start + end })
    expect deck.haul() == haul + 1 and deck.session.memory.habits("species").size == landed
  }
}
