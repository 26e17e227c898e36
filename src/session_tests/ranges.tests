// How numbers are offered, and keep their presses as a range narrows.
import ./deck { Deck }

test "numbers that have gone leave their buttons blank" {
  var deck = Deck.showing("Haul 1 started\n")
  deck.enter_boxes("1-40", "1331")
  deck.enter_boxes("1-20", "")
  expect deck.buttons() == ["1 to 13", "14 to 20", "Other…"]
  deck.press("2")
  expect deck.buttons() == ["14 to 18", "19 to 20", ""]
  deck.press("3")
  expect deck.buttons() == ["14 to 18", "19 to 20", ""] and deck.typed == "12\r"
}

test "a wider range has paths of its own, and leaves the first one's alone" {
  var deck = Deck.showing("Haul 1 started\n")
  deck.enter_boxes("1-40", "1331")
  deck.enter_boxes("1-60", "")
  deck.choose("60")
  deck.enter_boxes(each("1-40", "1-30"), "1331")
  expect deck.typed == "12\r60\r12\r"
}

test "a range that was already on offer when the haul started keeps its presses" {
  var deck = Deck.showing("\nBoxes (1-40): ")
  deck.print("\u{1b}7\u{1b}[HHaul 1 started\u{1b}8")
  deck.press("1331")
  deck.enter_boxes("1-30", "1331")
  expect deck.typed == "12\r12\r"
}

test "a range keeps its presses from the haul's start line, even if it wasn't answered" {
  var deck = Deck.showing("Haul 2 started\nBoxes (1-40): ")
  deck.ask("Haul 1 ended\nBoxes (1-30): ")
  deck.press("1331")
  expect deck.typed == "12\r"
}

test "a range's presses aren't kept outside its haul" {
  var deck = Deck.showing(each("", "Haul 1 started\n"))
  deck.enter_boxes("1-40", "")
  deck.ask("Save? (y/n) ")
  deck.press("1")
  deck.print(each("\nHaul 1 ended\n", "\nHaul 1 ended\nHaul 2 started\n"))
  deck.enter_boxes("1-30", "1331")
  expect deck.typed == "n\r10\r"
}

test "the presses for a number that has gone enter no other" {
  var deck = Deck.showing("Haul 1 started\n")
  deck.enter_boxes("1-40", "")
  wanted = each(1..=40)
  presses = deck.choose("{wanted}")
  (low, high) = each((1, 20), (1, 30), (5, 20), (16, 40), (23, 23))
  deck.enter_boxes("{low}-{high}", "")
  pauses = each([400ms, 400ms], [1m, 1m], [400ms, 700ms], [700ms, 400ms])
  for at, press in presses.char_list() {
    deck.press("{press}")
    deck.wait(pauses[at % 2])
  }

  expect deck.typed == "{wanted}\r".repeat(if low <= wanted <= high { 2 } else { 1 })
}

test "slow presses for a number that has gone stop short of another, which one more press enters" {
  var deck = Deck.showing("Haul 1 started\n")
  deck.enter_boxes("1-40", "")
  presses = deck.choose("4")
  deck.enter_boxes("5-20", "")
  for press in presses.chars {
    deck.press("{press}")
    deck.wait(700ms)
  }

  expect deck.typed == "4\r"
  expect deck.choose("11").size == 1 and deck.typed == "4\r11\r"
}

test "after a blank button, a choice goes on once the crew has paused, and Back works at once" {
  var deck = Deck.showing("Haul 1 started\n")
  deck.enter_boxes("1-40", "1331")
  deck.enter_boxes("1-20", "23")
  deck.press("4")
  expect deck.buttons() == ["1 to 13", "14 to 20", "Other…"]
  deck.wait(500ms)
  deck.press("1331")
  expect deck.typed == "12\r12\r"
}

test "numbers are shown and sent as their range writes them" {
  var deck = Deck.showing("Haul started\nBearing (000-359): ")
  expect deck.status() == "Hauling | Bearing (000-359):" and deck.buttons()[0] == "000 to 119"
  deck.choose("007")
  deck.ask("Hold (-30..-2): ")
  expect deck.buttons()[0] == "-30 to -21"
  deck.choose("-18")
  expect deck.typed == "007\r-18\r"
}
