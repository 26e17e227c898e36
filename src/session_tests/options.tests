// How an option keeps its presses and its habits as totals and look-alikes come and go.
import ./deck { Deck, Label, typable }

// The five species, each in `form` with its total in place of the #.
fn with_totals(form: Str, totals: [Int]) -> Text {
  var menu = ""
  for at, name in ["Cod", "Haddock", "Ling", "Tusk", "Wolffish"] {
    menu.add("{at + 1}) {name}{form.replace("#", "{totals[at]}")}\n")
  }

  menu + "Species: "
}

test "the press that logged one cod logs the next" {
  form = each(": #", " - # kg", " [total #]")
  var deck = Deck.showing("Haul 1 started\n")
  for total in 0..2 {
    deck.ask(with_totals(form, [total, 0, 0, 0, 0]))
    deck.press("1")
  }

  expect deck.typed == "1\r1\r"
}

test "a running total doesn't move its option" {
  var deck = Deck.showing("Haul 1 started\n"), totals = [0; 5]
  for (at, presses) in [(0, "1"), (4, "31"), (3, "23"), (2, "22"), (0, "1"), (4, "31")] {
    deck.ask(with_totals(": #", totals))
    deck.press(presses)
    totals[at] += 1
  }

  expect deck.typed == "1\r5\r4\r3\r1\r5\r"
}

test "an option is learned without its total" {
  form = each(" - #2.5 kg", " [total #]", " ...... #")
  var deck = Deck.showing("Haul 1 started\n")
  for total in 1..=3 {
    deck.ask(with_totals(form, [0, 0, 0, 0, total]))
    deck.press("31")
  }

  deck.ask("Haul 1 ended\nHaul 2 started\n" + with_totals(form, [0; 5]))
  deck.press("1")
  expect deck.typed == "5\r5\r5\r5\r"
}

test "other numbers are part of an option's name" {
  var deck = Deck.showing("Haul 1 started\n")
  for _ in 0..3 {
    deck.ask("1) Cod 1-2 kg\n2) Cod 2-4 kg\n3) Cod 4-7 kg\nSize: ")
    deck.press("31")
  }

  deck.ask("Haul 1 ended\nHaul 2 started\n1) Cod 4-7 kg\n2) Cod 1-2 kg\n3) Cod 2-4 kg\nSize: ")
  deck.press("2")
  expect deck.typed == "3\r3\r3\r1\r"
}

const products = "1) Cod     gutted\n2) Cod     whole\n3) Ling    gutted\nProduct: "

test "look-alikes show their further columns, and one keeps its presses when the other leaves" {
  var deck = Deck.showing("Haul 1 started\n" + products)
  expect deck.buttons() == ["Cod gutted", "Cod whole", "Ling,Other…"]
  deck.press("1")
  deck.ask(products)
  deck.press("2")
  deck.ask("1) Cod     whole\n2) Ling    gutted\nProduct: ")
  expect deck.buttons() == ["", "Cod", "Ling,Other…"]
  deck.press("2")
  expect deck.typed == "1\r2\r1\r"
}

test "an option keeps its presses when its look-alike joins, and when that one is left alone" {
  var deck = Deck.showing("Haul 1 started\n1) Cod     whole\n2) Ling    gutted\nProduct: ")
  deck.press("1")
  deck.ask(products)
  deck.press("1")
  deck.ask(products)
  deck.press("331")  // Other…, New this haul…, and the first there.
  deck.ask("1) Ling    gutted\n2) Cod     gutted\nProduct: ")
  deck.press("331")
  expect deck.typed == "1\r2\r1\r2\r"
}

test "look-alikes with nothing else to show have their keys" {
  var deck = Deck.showing("Haul 1 started\n1) Cod\n2) Cod\n3) Ling\nProduct: ")
  expect deck.buttons() == ["1) Cod", "2) Cod", "Ling,Other…"]
  key = each("1", "2")
  deck.press(key)
  expect deck.typed == "{key}\r"
}

test "look-alikes are learned apart by their words, and not by their totals or keys" {
  var deck = Deck.showing("Haul 1 started\n")
  for total in 0..3 {
    deck.ask("1) Cod  fillet  0\n2) Cod  gutted  0\n3) Cod  roe  0\n4) Cod  whole  {total}\n> ")
    deck.press("32")
  }

  deck.ask("Haul 1 ended\nHaul 2 started\n")
  deck.ask("1) Cod  whole  0\n2) Cod  fillet  0\n3) Cod  gutted  0\n4) Cod  roe  0\n> ")
  expect deck.buttons()[1] == "Cod whole 0"
  deck.press("2")
  expect deck.typed == "4\r4\r4\r1\r"
}

test "what's learned of two twins doesn't answer two questions at once" {
  var deck = Deck.showing("Haul 1 started\n")
  for _ in 0..2 {
    deck.ask("1) Cod\n2) Cod\nSpecies: ")
    deck.press("2")
  }

  deck.ask("Haul 1 ended\nSpecies (name): ")
  deck.press("1")
  expect deck.typed == "2\r2\rcod\r"
}

test "whatever was chosen from a menu, an open question types just one plain line" (
  chosen: Label,
  others: [Label; 2],
) {
  var deck = Deck.showing("Haul 1 started\n")
  for _ in 0..2 {
    deck.ask("1) {chosen.text}\n2) {others[0].text}\n3) {others[1].text}\nSpecies: ")
    deck.press("1")
  }

  deck.ask("Haul 1 ended\nSpecies (name): ")
  lines = typable(deck.choice())
  expect lines.size == 2 and not lines.join("").chars.any(char => char.is_unsafe_to_print())
}

test "the presses for an option that has gone enter no other" {
  var deck = Deck.showing("Haul 1 started\n")
  rows = List.filled_by(26, at => "{at + 1}) Fish {at + 10}\n")
  deck.ask(rows.join("") + "Species: ")
  wanted = each(10..19)
  presses = deck.choose("Fish {wanted}")
  deck.ask(rows[9..].join("") + "Species: ")
  deck.press(presses.repeat(2))
  expect deck.typed == "{wanted - 9}\r"
}
