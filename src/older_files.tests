// The tests of secrets, of ways out and of main each open one more older file.
import json
import ./helpers { buttons_after, first_buttons, prompt_of }
import ./layouts { Layout }
import ./memory { Memory }
import ./session_tests/deck { Deck }

test "habits that were saved with their totals still count" {
  species = prompt_of(["1) Cod: 0  2) Ling: 0  3) Saithe: 0  4) Tusk: 0"], "Species:")
  expect buttons_after(species, ["tusk: 0", "tusk: 1", "tusk:"])[1] == "Tusk: 0"
}

test "a file from before options had details keeps its habits and its places" {
  var known = json.decode_saved<Memory>(
    `{"tracker":{"current":{"number":2},"is_resumed":false},"learned":{"species":["tusk"]},`
      + `"pins":[{"topic":"species","first":["cod","ling","saithe","tusk"],"late":[]},`
      + `{"topic":"product","first":["cod\n1","cod\n2","ling: 0"],"late":["ling: 1"]}],`
      + `"gathered":{"species":["tusk","tusk"],"product":["ling: 0"]}}`
  )
  species = prompt_of(["1) Cod  2) Saithe  3) Tusk"], "Species:")
  products = prompt_of(["1) Cod  whole", "2) Cod  gutted", "3) Ling: 2"], "Product:")
  for _ in 0..2 {
    expect first_buttons(Layout(species, edit known)) == ["Cod", "Tusk", "Saithe,Other…"]
    expect first_buttons(Layout(products, edit known))
      == ["Cod whole", "Cod gutted", "Ling: 2,Other…"]
  }
}

test "an older file shows which questions have had a menu" {
  saved = each(
    `{"gathered": {"species": ["cod", "2", "ling"], "boxes": ["2", "q", "q", "12"]}}`,
    `{"pins": [{"topic": "species", "first": ["cod\t"], "holders": [{"name": "cod", "detail": "", "key": "2"}]}]}`,
  )
  var deck = Deck.showing("")
  deck.open_file(saved)
  deck.restart()
  deck.presses_for("1) Cod  2) Halibut\nSpecies (1-4): ", "Cod", "1")
  deck.presses_for("1. Cod 4.5 kg\n2. Ling 3.0 kg\nBoxes (1-40): ", "40")
}
