// Sends each text that many milliseconds in.
fn inputs(keys: Str, arrivals: [(Int, Str)]) -> List<Input> {
  var pad = Pad(PadKeys.parse(keys) else panic("bad keys"), 60ms), all = List<Input>()
  start = Clock.monotonic()
  for (ms, text) in arrivals { all.extend(pad.feed(text, start + Duration.from_ms(ms))) }
  all
}

expect inputs("1,2,3,4", [(0, "2"), (100, "x"), (110, "4"), (111, "\u{3}")])
  == [:press(:second), :press(:back), :quit]

test "a bounce, a second button and a stream of repeats are one press" {
  expect inputs("1,2,3,4", [(0, "11"), (10, "2"), (50, "1"), (90, "1")]) == [:press(:first)]
}

test "an arrow may arrive in pieces, and Esc by itself" {
  expect inputs("left,up,right,escape", [
    (0, "\u{1b}"),
    (1, ""),
    (2, "[A"),
    (500, "\u{1b}"),
    (999, ""),
  ]) == [:press(:second), :press(:back)]
}

test "a pad needs four different keys" {
  expect PadKeys.parse(each("", "1,2,3", "1,2,3,4,5", "1,2,3,3", "1,2,3,ctrl+c", "1,2,3,nope"))
    is none
}
