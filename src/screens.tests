fn Screen.show(edit self, text: Str) -> List<Marker> { @print(text, Clock.monotonic()).markers }

test "each haul line counts once, even if it's cleared at once or drawn in place" {
  var screen = Screen(30, 6, Phrases {})
  expect screen.show("Haul 1 sta") == []
  expect screen.show("rted\r\n") == [:started(1)]
  expect screen.show("> ") == []
  expect screen.show("\r\nHaul 1 ended\r\n\u{1b}[H\u{1b}[2J") == [:ended(1)]
  expect screen.show("Haul 2 ended") + screen.show("? n\r\n") == []
  expect screen.show("\u{1b}[?1049h\u{1b}[2;1HHaul 2 started\u{1b}[4;1H> ") == [:started(2)]
}
