import ./helpers { buttons_after, first_buttons, having_learned, prompt_of }

test "a menu puts the usual answers first" {
  species = prompt_of(["1) Tusk  2) Ling  3) Saithe  4) Cod (7 so far)"], "Species:")
  expect buttons_after(species, []) == ["Cod (7 so far)", "Ling", "Saithe,Tusk,Other…"]
  expect buttons_after(species, ["tusk", "cod", "tusk"])
    == ["Cod (7 so far)", "Tusk", "Ling,Saithe,Other…"]
}

test "options with the same label are both offered" {
  boxes = prompt_of(["1) Box (25 kg)  2) Box (50 kg)"], "Into:")
  expect buttons_after(boxes, []) == ["Box (25 kg)", "Box (50 kg)", "Other…"]
}

test "habits follow a look-alike from haul to haul, with or without the other" {
  both = prompt_of(["1) Angler  2) Bream  3) Cod  gutted  4) Cod  whole"], "Product:")
  whole = prompt_of(["1) Angler  2) Bream  3) Brill  4) Cod  whole"], "Product:")
  expect buttons_after(both, ["cod\twhole"])[1] == "Cod whole"
  expect buttons_after(both, ["cod"])[..2] == ["Cod gutted", "Cod whole"]
  expect buttons_after(whole, ["cod\twhole"])[1] == "Cod"
  expect buttons_after(whole, ["cod\tgutted"])[1] == "Bream"
}

test "an option with no look-alike stays put, whatever its further columns say" {
  var known = Memory()
  for row in ["3) Tusk  in stock", "3) Tusk  4 fish, 12 kg", "7) Tusk"] {
    species = prompt_of(["1) Cod", "2) Ling", row], "Species:")
    expect first_buttons(Layout(species, edit known)) == ["Cod", "Ling", "Tusk,Other…"]
  }
}

test "a range closes in on the usual number" {
  hooks = prompt_of([], "Hooks (1-999):")
  expect buttons_after(hooks, ["420", "420", "420"]) == ["1 to 419", "420", "421 to 999,Other…"]
}

test "an open question offers what was entered there before" {
  note = prompt_of([], "Note:")
  expect buttons_after(note, []) == ["Spell…", "Enter"]
  expect buttons_after(note, ["seal", "x", "seal"]) == ["seal", "Spell…", "Enter"]
  expect buttons_after(note, ["8", "8"]) == ["0 to 7", "8", "9 to 80,Other…"]
  expect buttons_after(note, ["aaaaaaaa"], :spelling)[0] == "Done"
  expect buttons_after(note, [], :keys)[0] == "Enter"
}

test "an option that comes or goes in mid-haul moves no other" {
  var known = Memory()
  _ = Layout(prompt_of(["1) Cod  2) Ling  3) Tusk"], "Species:"), edit known)
  changed = Layout(prompt_of(["1) Angler  2) Ling  3) Tusk"], "Species:"), edit known)
  expect first_buttons(changed) == ["", "Ling", "Tusk,Other…"]
  expect first_buttons(changed, :other) == ["Spell…", "Keys…", "New this haul…"]
  expect first_buttons(changed, :late) == ["Angler", "", ""]
}

test "an open question learns a way out under its own words" {
  bait = prompt_of([], "Bait (0 to go back):")
  expect buttons_after(bait, ["0", "0"]) == ["go back", "Spell…", "Enter"]
  expect buttons_after(bait, ["go back", "go back", "0"])
    == ["go back", "0) go back", "Spell…,Enter"]
}

test "an open question that offers numbers offers its ways out, unless they're among them" {
  hooks = prompt_of([], "Hooks (0 to cancel, 999 to quit, Enter to skip):")
  expect buttons_after(hooks, ["8", "8", "8", "999"]) == ["0 to 7", "8", "9 to 80,Other…,skip,quit"]
}

test "a way out that's first named in mid-haul takes the button that its key had as a word" {
  var known = having_learned("bait", ["x", "x"])
  expect first_buttons(Layout(prompt_of([], "Bait:"), edit known)) == ["x", "Spell…", "Enter"]
  expect first_buttons(Layout(prompt_of([], "Bait (x to go back):"), edit known))
    == ["go back", "Spell…", "Enter"]
}
