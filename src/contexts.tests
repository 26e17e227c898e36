fn telling(line: Str) -> Text { words_in(line).join(" ") }

expect telling("Hook 112: Þorskur, 71.5 cm") == "hook 112 þorskur cm"
expect telling("04:15:09 | 62°06.1'N 7.4W | 312 m | 4.2kn | 87% [###  ]") == "'n w m kn"
expect telling("Fish 12 S") == "fish 12 s"
expect telling("Hooks 1204  Hdg 270") == "hooks hdg"
expect telling("Fish:12 (#40, tag no. 7)") == "fish 12 40 tag no 7"
expect telling("Last fish 04:15") == "last fish"

expect has_serial("Haul 3 started | Fish 12") and not has_serial("Haul 3 started")

test "any text can be read" (line: Text) { _ = words_in(line) }
