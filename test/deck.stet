// Plays the crew against the built program and real catch logs, on real pseudo-terminals.
import error
import exec
import io
import net
import tasks
import extra/tui
import ./program { Gloves }

const demo_log: [u8] = embed "../demo/catch-log"

// Where the program draws on a terminal of 80 by 24.
const status_row = 15
const button_columns = 23

type Deck { child: exec.Child, terminal: net.ConnId, pane: tui.Pane }

fn Deck.start(name: Str, script: [u8], learns_species: Bool = false) -> Deck {
  Gloves { child, terminal } = take program.start(name, script, learns_species)
  Deck { child, terminal, pane: tui.Pane.new(80, 24, 0) }
}

fn Deck.failure(self, message: LogLine) -> error.Error {
  Console.print(@pane.frame(0).text())
  error.other(message)
}

fn Deck.wait_until(edit self, is_ready: fn(Str) -> Bool) {
  while @pane.is_updating() or not is_ready(@pane.frame(0).text()) {
    var bytes = List<u8>()
    if tasks.limit_waits(30s, () => Net.read(@terminal, edit bytes, 4096)) is not :ok(_) {
      fail @failure("the screen never showed what was expected")
    }

    _ = @pane.push(bytes)
  }
}

fn Deck.wait_for(edit self, text: Str) { @wait_until(screen => screen.contains(text)) }

// Presses whichever button shows the way to `wanted`, and returns the presses that it took.
fn Deck.answer(edit self, question: Str, wanted: Str) -> Text {
  @wait_for("| {question}")
  var presses = ""
  loop {
    before = @pane.frame(0).text()
    button = [0, 1, 2].first_where(
      at => labels(before, at).any(label => is_or_spans(label, wanted))
    )
      else [0, 1, 2].first_where(at => may_hide(labels(before, at), wanted))
      else fail @failure("no button leads to {wanted}")
    presses.add("{button + 1}")
    @terminal.add("{button + 1}")
    @wait_until(screen => screen != before)
    if labels(before, button) == [wanted] { return presses }
  }
}

fn labels(screen: Str, button: Int) -> List<Text> {
  var rows = List<Text>()
  for line in screen.lines()[status_row + 2..] {
    var text = ""
    for at, char in line.char_list() {
      if at / button_columns == button { text.push_char(char) }
    }

    if not text.is_blank() { rows.push(text.trim()) }
  }

  // A long range wraps after its "to".
  joined = rows.join(",").replace(" to,", " to ")
  joined.split(',').map(label => copy label.trim())
}

fn is_or_spans(label: Str, wanted: Str) -> Bool {
  (low, some(high)) = label.cut_text(" to ") else return label == wanted
  number = wanted.to_float() else return false
  low.to_float() is some(from) and high.to_float() is some(to) and from <= number <= to
}

fn may_hide(shown: [Text], wanted: Str) -> Bool {
  shown.last()?.strip_prefix("… ") is some(last) and (wanted <= last or last == "Other…")
}

// Returns the presses for the species and for the weight.
fn Deck.log_fish(edit self, species: Str, grade: Str, weight: Str) -> (Text, Text) {
  _ = @answer("Choice", "Add fish")
  for_species = @answer("Species", species)
  _ = @answer("Grade", grade)
  (for_species, @answer("Weight", weight))
}

// README.md gives these presses and this record.
fn follow_the_readme() {
  var deck = Deck.start("readme", demo_log)
  presses = [
    deck.answer("Choice", "Begin haul"),
    deck.answer("Choice", "Add fish"),
    deck.answer("Species", "Cod"),
    deck.answer("Grade", "B"),
    deck.answer("Weight", "4.5"),
  ]
  deck.wait_for("Logged Cod")
  error.check(presses.join(" ") == "1 1 13 2 112113", "README.md has the wrong presses")
  error.check(io.read_text("records") == "1,Cod,B,4.5\n", "README.md has the wrong record")
  io.remove("records")
}

fn fish_two_hauls() {
  var deck = Deck.start("demo", demo_log)
  _ = deck.answer("Choice", "Begin haul")
  first = deck.log_fish("Tusk", "B", "3.4")
  error.check(deck.log_fish("Tusk", "C", "3.4") == first, "a path changed in mid-haul")
  _ = deck.answer("Choice", "End haul")
  _ = deck.answer("End this haul?", "y")

  _ = deck.answer("Choice", "Begin haul")
  (species, weight) = deck.log_fish("Tusk", "B", "3.4")
  error.check(species.size == 1 and weight.size == 1, "the usual fish isn't quickest")
  _ = deck.log_fish("Greenland shark", "A", "99.9")
  deck.wait_for("Logged Greenland shark")
  error.check(
    io.read_text("records")
      == "1,Tusk,B,3.4\n1,Tusk,C,3.4\n2,Tusk,B,3.4\n2,Greenland shark,A,99.9\n",
    "the log has the wrong records",
  )
}

// The log changes its prompt once the file `alarm` exists, and then prints the first line it gets.
fn change_prompt_in_mid_choice() {
  var deck = Deck.start(
    "alarming",
    """
      printf 'Hooks (1-99): '
      until [ -e alarm ]; do sleep 0.05; done
      echo; read -p 'Delete? (y/n) ' sure; echo "got <$sure>"; read
      """,
  )
  deck.wait_for("| Hooks")
  deck.terminal.add("1")
  deck.wait_for("1 to 11")
  io.save("alarm", "")
  deck.wait_for("Your choice was not sent")
  _ = deck.answer("Delete?", "n")
  deck.wait_for("got <n>")
}

// The log redraws the same question for another fish once the file `next` exists.
fn change_fish_in_mid_choice() {
  var deck = Deck.start(
    "redrawn",
    """
      printf '\\033[H\\033[2JFish 12: Cod\\nWeight (1-99): '
      until [ -e next ]; do sleep 0.05; done
      printf '\\033[H\\033[2JFish 13: Halibut\\nWeight (1-99): '
      read weight; echo "got <$weight>"; read
      """,
  )
  deck.wait_for("| Weight")
  deck.terminal.add("1")
  deck.wait_for("1 to 11")
  io.save("next", "")
  deck.wait_for("Your choice was not sent")
  _ = deck.answer("Weight", "80")
  deck.wait_for("got <80>")
}

fn reach_the_far_ends() {
  var deck = Deck.start(
    "huge",
    """
      for at in $(seq 20000); do printf '%d) Fish %05d\\n' $at $at; done
      read -p 'Species: ' species
      read -p 'Tag (0-999999999999999): ' tag; echo "got <$species $tag>"; read
      """,
  )
  error.check(deck.answer("Species", "Fish 00001").size <= 10, "a long menu took too many presses")
  error.check(
    deck.answer("Tag", "123456789012345").size <= 32,
    "a wide range took too many presses",
  )
  deck.wait_for("got <1 123456789012345>")
}

// Twenty thousand look-alikes are renumbered as their totals rise, and a huge range narrows.
fn keep_presses_at_full_size() {
  var deck = Deck.start(
    "changing",
    """
      echo 'Haul 1 started'
      for round in 1 2; do
        for at in $(seq 20000); do printf '%d) Cod  L%05d  (%d)\\n' $((at + round)) $at $round; done
        read -p "Lot $round: " lot
        read -p "Tag ($round-$((10 ** (16 - round) - 1))): " tag; got="$got $lot $tag"
      done
      echo "got <$got>"; read
      """,
  )
  first = (deck.answer("Lot 1", "Cod L00001 (1)"), deck.answer("Tag (1-", "12345678901234"))
  second = (deck.answer("Lot 2", "Cod L00001 (2)"), deck.answer("Tag (2-", "12345678901234"))
  error.check(first == second, "a path changed in mid-haul")
  deck.wait_for("got < 2 12345678901234 3 12345678901234>")
}

// A menu of nearly twenty thousand is printed once for two fish, and then falls short of its range.
fn keep_a_menu_at_full_size() {
  var deck = Deck.start(
    "kept",
    """
      menu() \{ for at in $(seq $1 19990); do printf '%d) Fish %05d\\n' $((at - $1 + 1)) $at; done; }
      ask() \{ read -p "Fish $1 species (1-19990): " key; got="$got $key"; read -p "Box $1 (1-2): "; }
      echo 'Haul 1 started'; menu 1; ask 1; ask 2; menu 2; ask 3
      echo "got <$got>"; read
      """,
  )
  var paths = Set<Text>()
  for fish in 1..=3 {
    paths.add(deck.answer("Fish {fish} species", "Fish 00007"))
    _ = deck.answer("Box {fish}", "1")
  }

  error.check(paths.size == 1, "a path changed in mid-haul")
  deck.wait_for("got < 7 7 6>")
}

// One of twenty thousand species learns a weight of fifteen digits, though another's is commoner.
fn learn_a_species_at_full_size() {
  var deck = Deck.start(
    "species",
    """
      weigh() \{ read -p "Weight $1 (0-999999999999999): " weight; }
      echo 'Haul 1 started'
      read -p 'Species (Angler/Cod): '; for at in 1 2 3 4 5; do weigh $at; done
      read -p 'Species (Angler/Cod): '; for at in 1 2 3 4 5 6; do weigh $at; done
      printf 'Haul 1 ended\\nHaul 2 started\\n'
      for at in $(seq 19999); do printf '%d) Fish %05d\\n' $at $at; done
      echo '20000) ANGLER (5)'; read -p 'Species: '
      weigh 1; echo "got <$weight>"; read
      """,
    learns_species: true,
  )
  for (species, weight, count) in [("Angler", "123456789012345", 5), ("Cod", "7", 6)] {
    _ = deck.answer("Species", species)
    for at in 1..=count { _ = deck.answer("Weight {at}", weight) }
  }

  _ = deck.answer("Species:", "ANGLER (5)")
  presses = deck.answer("ANGLER | Weight", "123456789012345")
  error.check(presses.size == 1, "a species' usual weight isn't quickest")
  deck.wait_for("got <123456789012345>")
}

// The widest range has two ways out, which a line editor reads, and so does the longest menu.
fn leave_at_full_size() {
  var deck = Deck.start(
    "leaving",
    """
      tag() \{
        read -e -p "Tag $1 (1-999999999999999; Enter to skip) [0 to cancel]: " tag; got="$got<$tag>"
      }
      echo 'Haul 1 started'; tag 1; tag 2; tag 3; tag 4
      printf 'Haul 1 ended\\nHaul 2 started\\n'; tag 5
      for at in $(seq 19999); do printf '%d) Fish %05d\\n' $at $at; done
      read -p 'Species (q to abandon): ' species; echo "got $got<$species>"; read
      """,
  )
  for at, wanted in ["cancel", "skip", "999999999999999", "skip"] {
    _ = deck.answer("Tag {at + 1}", wanted)
  }

  error.check(deck.answer("Tag 5", "skip").size == 1, "the usual way out isn't quickest")
  _ = deck.answer("Species", "abandon")
  deck.wait_for("got <0><><999999999999999><><><q>")
}

fn resize_and_quit() {
  var deck = Deck.start(
    "resized",
    """
      trap 'echo "size $(stty size)"' WINCH
      trap 'echo saved > hung-up; exit' HUP
      echo ready; while true; do sleep 0.05; done
      """,
  )
  deck.wait_for("ready")
  _ = Exec.resize(deck.terminal, 16, 60)
  deck.wait_for("size 10 60")
  deck.terminal.add("\u{3}")
  error.check(exec.wait_for_end(deck.child) is :exited(130), "Ctrl-C gave the wrong exit code")
  error.check(io.exists("hung-up"), "the log had no chance to save")
}

fn pass_on_a_killed_logs_last_words() {
  deck = Deck.start("killed", "echo 'Disk error'; sleep 0.5; kill -9 $$")
  var output = List<u8>()
  while tasks.limit_waits(30s, () => Net.read(deck.terminal, edit output, 4096)) is :ok(_) {}
  error.check(exec.wait_for_end(deck.child) is :exited(137), "a kill gave the wrong exit code")
  error.check(output.trim_end().ends_with("Disk error"), "the log's last words were lost")
}

// The form takes two digits without Enter, and is drawn again empty.
fn fill_in_a_form_twice() {
  var deck = Deck.start(
    "form",
    """
      stty -icanon -echo
      draw() \{ printf '\\033[H\\033[2JLength in cm (10-99, Enter to repeat): '; }
      draw
      for fish in 1 2; do
        for digit in 1 2; do read -rsN1 key; printf %s "$key"; got=$got$key; sleep 0.02; done
        draw
      done
      read -t 1 && got=$got-Enter; echo; echo "got <$got>"; read
      """,
  )
  for length in ["45", "62"] { _ = deck.answer("Length", length) }
  deck.wait_for("got <4562>")
}

fn main() {
  follow_the_readme()
  fish_two_hauls()
  change_prompt_in_mid_choice()
  change_fish_in_mid_choice()
  reach_the_far_ends()
  keep_presses_at_full_size()
  keep_a_menu_at_full_size()
  learn_a_species_at_full_size()
  leave_at_full_size()
  fill_in_a_form_twice()
  resize_and_quit()
  pass_on_a_killed_logs_last_words()
}
