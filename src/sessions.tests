// When a press counts. The files in session_tests/ play a Session through each other subject.
import ./session_tests/deck { Deck, species }

// Sends a line with no presses. It's here since only this module may call `send`.
pub fn send_line(edit session: Session, text: Str, habit: Text?, now: MonotonicTime) {
  _ = session.send(:line(text, habit), :lines, now)
}

test "a finished answer is typed once, however many presses follow" {
  var deck = Deck.showing(species)
  deck.press("3444")
  expect deck.typed == ""
  deck.press("32111")
  deck.print("t\nSave? (y/n) ")
  deck.press("1")
  deck.wait(150ms)
  expect deck.typed == "t\r"
}

test "a path that's begun too early is dropped whole" {
  var deck = Deck.showing("")
  deck.print(species)
  deck.press("3")
  deck.wait(300ms)
  deck.press("2")  // By itself, this would be Ling.
  deck.wait(500ms)
  deck.press("32")
  expect deck.typed == "t\r"
}

test "impatient presses don't reach a log that's busy" {
  var deck = Deck.showing(species)
  deck.press("1")
  deck.print(each("c\n", "c\nSaving..."))
  deck.wait(2s)
  deck.press("1231")
  deck.wait(1s)
  deck.press(each("1", "2", "3"))
  expect deck.typed == "c\r"
}

test "a prompt is offered again if the log ignores its answer" {
  var deck = Deck.showing(species)
  deck.press("1")
  deck.wait(3s)
  deck.press("2")
  expect deck.typed == "c\rl\r"
}

test "a key is sent by itself, and isn't learned" {
  var deck = Deck.showing("Haul 1 started\n" + species)
  for label in ["Other…", "Keys…", "tab"] { deck.choose(label) }
  deck.print("\nHaul 1 ended\n")
  expect deck.typed == "\t" and deck.session.memory.learned.is_empty()
}

test "a press that's passed on late counts only for the prompt that it was made at" {
  var deck = Deck.showing(each("", "Saving...", "Save? (y/n) ", species))
  made = deck.session.stamp(deck.now)
  deck.print("\nSave? (y/n) ")
  deck.wait(each(60ms, 400ms))
  deck.pass_on(each(Button.all), made)
  deck.wait(1s)
  expect deck.typed == ""
  expect deck.session.phase is :choosing(choice) and not choice.is_half_made()
}

test "a choice is discarded even if its only press was still being judged" {
  var deck = Deck.showing(species)
  made = deck.session.stamp(deck.now)
  deck.print("\nDelete the haul? (n/y) ")
  deck.wait(each(60ms, 400ms))
  deck.pass_on(:third, made)
  deck.wait(600ms)
  deck.press("2")
  expect deck.typed == "" and deck.session.phase is :discarded(_)
}

test "the time that a press takes to be judged isn't a pause" {
  var deck = Deck.showing("Press Enter")
  deck.press("3")
  deck.wait(470ms)
  made = deck.session.stamp(deck.now)
  deck.wait(60ms)
  deck.pass_on(:first, made)
  expect deck.typed == ""
}

test "a press that's read along with an answer's last doesn't cut that answer short" {
  var deck = Deck.reading_keys("Hooks (10-11): ")
  made = deck.session.stamp(deck.now)
  for _ in 0..2 { deck.pass_on(:first, made) }
  for _ in 0..2 { deck.wait(300ms) }
  expect deck.typed == "10\r"
}
