// Sends each text that many milliseconds in, at an offer with that number. Returns what each one
// settles, as in "first@100" for a press that was made at 100 ms.
fn inputs(keys: Str, arrivals: [(Int, Str)], debounce: Duration = 60ms) -> List<Text> {
  var pad = Pad(PadKeys.parse(keys) else panic("bad keys"), debounce), all = List<Text>()
  start = Clock.monotonic()
  for (ms, text) in arrivals {
    settled = pad.feed(text, Stamp { time: start + Duration.from_ms(ms), offer: ms })
    all.push(settled.map(input => describe(input, start)).join(" "))
  }

  all
}

fn describe(input: Input, start: MonotonicTime) -> Text {
  :press(press) = input else return "quit"
  ms = (press.made.time - start).ms()
  expect press.made.offer == ms
  "{press.button}@{ms}"
}

expect inputs("1,2,3,4", [(0, "2"), (100, "x"), (110, "4"), (111, "\u{3}")])
  == ["second@0", "", "back@110", "quit"]

test "a bounce, a second button and a stream of repeats are one press" {
  expect inputs("1,2,3,4", [(0, "11"), (10, "2"), (50, "1"), (90, "1"), (999, "")])
    == ["first@0", "", "", "", ""]
}

test "an arrow may arrive in pieces, and Esc by itself" {
  expect inputs("left,up,right,escape", [
    (0, "\u{1b}"),
    (1, ""),
    (2, "[A"),
    (500, "\u{1b}"),
    (999, ""),
  ]) == ["", "", "second@0", "", "back@500"]
}

test "after one button, only the same one waits to be judged, and only within a second" {
  expect inputs("1,2,3,4", [(0, "1"), (1000, "1"), (1059, ""), (1060, "")])
    == ["first@0", "", "", "first@1000"]
  expect inputs("1,2,3,4", [(0, "1"), (1001, "1"), (1061, "2")])
    == ["first@0", "first@1001", "second@1061"]
}

test "any button of the last press's run waits to be judged, within a second of that press" {
  expect inputs("1,2,3,4", [(0, "1"), (20, "2"), (1000, "2"), (1060, "")])
    == ["first@0", "", "", "second@1000"]
  expect inputs("1,2,3,4", [(0, "1"), (20, "2"), (1001, "2")]) == ["first@0", "", "second@1001"]
  expect inputs("1,2,3,4", [(0, "12"), (100, "3"), (200, "2")])
    == ["first@0", "third@100", "second@200"]
}

test "a glove that's held on two buttons is one press, even if that press had to wait" {
  (before, held) = (each("1", "3"), each("1", "2"))
  settled = inputs("1,2,3,4", [
    (0, before),
    (200, "1"),
    (220, "2"),
    (400, ""),
    (720, held),
    (753, held),
    (786, held),
    (999, ""),
  ])
  expect settled[1..].join("") == "first@200"
}

test "a press that has waited goes before the next" {
  expect inputs("1,2,3,4", [(0, "1"), (100, "1"), (160, "2")])
    == ["first@0", "", "first@100 second@160"]
}

test "a run is a hold just when it lasts longer than the debounce time" {
  (name, key) = each(("4", "4"), ("escape", "\u{1b}"))
  last = each(559, 560, 561)
  settled =
    inputs("1,2,3,{name}", [(0, key), (99, ""), (500, key), (530, key), (last, key), (999, "")])
  expect settled[2..] == ["", "", "", if last == 561 { "" } else { "back@500" }]
}

test "a hold goes on through repeats that piled up" {
  expect inputs("1,2,3,4", [(0, "1"), (660, "1"), (1100, "1111111111111"), (1122, "1"), (1999, "")])
    == ["first@0", "", "", "", ""]
}

test "with no debounce time, each key is a press at once" {
  expect inputs("1,2,3,4", [(0, "11"), (1, "1")], debounce: 0ms) == ["first@0 first@0", "first@1"]
}

table Noise | text: Str {
  silence   | ""
  key       | "1"
  escape    | "\u{1b}"
  bracket   | "["
  unknown   | "\u{1b}[?9z"
  paste     | "\u{1b}[200~"
  paste_end | "[201~"
}

test "any bytes can be read" (noises: List<Noise>, last: Text) {
  arrivals = List.filled_by(noises.size, at => (Int(at) * 600, noises[at].text))
  _ = inputs("1,2,3,escape", arrivals + [(noises.size * 600, last[..])])
}

test "a pad needs four different keys" {
  expect PadKeys.parse(each("", "1,2,3", "1,2,3,4,5", "1,2,3,3", "1,2,3,ctrl+c", "1,2,3,nope"))
    is none
}
