fn in_heading(line: Str) -> Text { words_in(line, []).join(" ") }
fn elsewhere(line: Str) -> Text { words_in("", [line]).join(" ") }

expect in_heading("Hook 112: Þorskur, 71.5 cm") == "hook 112 þorskur 71.5 cm"
expect in_heading("04:15:09 | 62°06.1'N 7.4W | 312 m | 4.2kn | 87% [###  ]") == "'n w m kn"
expect in_heading("Fish 12 S") == "fish 12 s"

expect elsewhere("Hooks 1204  Hdg 270") == "hooks hdg"
expect elsewhere("Fish:12 (#40, tag no. 7)") == "fish 12 40 tag no 7"
expect elsewhere("Last fish 04:15") == "last fish"

expect has_serial("Haul 3 started | Fish 12") and not has_serial("Haul 3 started")

test "any text can be read" (heading: Text, others: List<Text>) { _ = words_in(heading, others) }
