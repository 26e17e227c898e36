import json
import ./helpers { Outcome, follow_labels, having_learned, prompt_of }
import ./memory { Memory }
import ./prompts { Prompt }

// What comes of choosing these labels when the prompt is first offered.
fn outcome_at(prompt: Prompt, edit known: Memory, wanted: [Text]) -> Outcome {
  var choice = Choice(Layout(prompt, edit known))
  follow_labels(edit choice, wanted)
}

// The same for an option, which may have joined in mid-haul.
fn option_outcome(prompt: Prompt, edit known: Memory, label: Str) -> Outcome {
  direct = outcome_at(prompt, edit known, [label])
  if direct.typed is not none { return direct }
  outcome_at(prompt, edit known, ["Other…", "New this haul…", label])
}

fn menu_of(labels: [Text]) -> Prompt {
  prompt_of(List.filled_by(labels.size, at => "{at + 1}) {labels[at]}"), "Species:")
}

type Species = Int where 0 <= it < 12
type Event = catches(Species) | toggles(Species) | reorders | reports_old_haul

test "every option keeps one path all haul, and types its own key" (
  habits: List<Species>,
  events: List<Event>,
) {
  var known = having_learned("species", habits.map(species => "fish {species}"))
  var paths = Map<Text, Text>()

  // Fish 0 to 11 may come and go, and the rest keep it the same menu.
  var labels = List.filled_by(20, at => "Fish {at + 6}")
  for event in [Event.reorders] + events.first_items(12) {
    match event {
      :catches(species) => known.record("species", "fish {species}")
      :toggles(species) => match labels.find("Fish {species}") {
        some(at) => _ = labels.remove(at)
        none => labels.insert(0, "Fish {species}")
      }
      :reorders => labels.reverse()
      :reports_old_haul => known.track_haul_and_relearn(:ended(1))
    }

    prompt = menu_of(labels)
    for at, label in labels {
      outcome = option_outcome(prompt, edit known, label)
      expect outcome.typed == "{at + 1}"
      expect outcome.presses == paths.get_or_insert(label, outcome.presses)
    }
  }
}

test "every number in a range can be entered" (habits: List<u8>, wanted: u8) {
  var known = having_learned("hooks", habits.map(number => "{number}"))
  expect outcome_at(prompt_of([], "Hooks (0-255):"), edit known, ["{wanted}"]).typed == "{wanted}"
}

test "an answer that isn't listed can be spelled" {
  var known = Memory()
  prompt = prompt_of([], each("Grade (A/B):", "Hooks (1-9):", "Press Enter", "Working..."))
  expect outcome_at(prompt, edit known, ["Other…", "Spell…", "Þ", "Space", "7", "Done"]).typed
    == "Þ 7"
}

test "back steps out of a spelling, and then stays at the top" {
  var known = Memory()
  var choice = Choice(Layout(prompt_of([], "Note:"), edit known))
  top = choice.labels()
  _ = choice.press(:first)
  while choice.here.spelled.size < 2 { _ = choice.press(:second) }

  for _ in 0..20 { expect choice.press(:back) is none }
  expect choice.labels() == top and choice.here.spelled == ""
}

test "a blank button does nothing" {
  var known = Memory()
  var choice = Choice(Layout(prompt_of([], "Note:"), edit known))
  expect choice.press(:third) is none
  expect not choice.is_half_made()
}

// How a log may write a total, with # for the number. A wide one is padded on the left.
table Setting | form: Str {
  parentheses | " (#)"
  brackets    | " [#]"
  bracketed   | " [total #]"
  so_far      | " (# kg so far)"
  colon       | ": #"
  tight       | ":#"
  boxes       | ": # boxes"
  dash        | " - # kg"
  joined_unit | " - #kg"
  long_dash   | " – #"
  dots        | " ...... #"
  tight_dots  | "....#"
  spaced_dots | " . . . #"
  column      | "     #"
  two_columns | "     #  kg"
  both        | ": # (# kg)"
}

table Total | text: Str {
  zero      | "0"
  two       | "2"
  wide      | "  7"
  decimal   | "12.5"
  comma     | "12,5"
  thousands | "1,204"
  negative  | "-1"
}

const names: List<Text> = ["Cod", "Cod 2-4 kg", "Cod (4-7 kg)", "Ling (gutted)", "Size 1", "Size 2"]

type Row = Int where 0 <= it < 6

// The presses that type each key, found by trying every path that doesn't spell or send a key.
fn paths_by_key(prompt: Prompt, edit known: Memory) -> Map<Text, List<Button>> {
  var paths = Map<Text, List<Button>>()
  var open = List<(Choice, List<Button>)>()
  open.push((Choice(Layout(prompt, edit known)), []))
  while open.pop() is some((from, presses)) {
    for button in Button.all[..3] {
      var choice = copy from
      if choice.press(button) is some(:line(key, _)) {
        paths[key] = presses + [button]
      } else if choice.trail.size > from.trail.size and choice.here.page is not :spelling | :keys {
        open.push((choice, presses + [button]))
      }
    }
  }

  paths
}

test "a menu with running totals has the paths of one without them, in every haul" (
  setting: Setting,
  is_one_row: Bool,
  catches: List<(Row, Total?, Bool)>,
) {
  var plain = having_learned("species", []), totaled = having_learned("species", [])
  var labels = names, haul = 2
  for (row, total, ends_haul) in catches.first_items(10) {
    labels[row] = names[row] + (total.map(it => setting.form.replace("#", it.text)) else "")
    rows = List.filled_by(labels.size, at => "{at + 1}) {labels[at]}")
    prompt = prompt_of(if is_one_row { [rows.join("   ")] } else { rows }, "Species:")
    expect paths_by_key(prompt, edit totaled) == paths_by_key(menu_of(names), edit plain)

    catch_fish(prompt, edit totaled, "{row + 1}")
    catch_fish(menu_of(names), edit plain, "{row + 1}")
    if ends_haul {
      next_haul(edit totaled, haul)
      next_haul(edit plain, haul)
      haul += 1
    }
  }
}

// Chooses the option with this key, and learns from that as a Session does.
fn catch_fish(prompt: Prompt, edit known: Memory, key: Str) {
  paths = paths_by_key(prompt, edit known)
  var choice = Choice(Layout(prompt, edit known))
  for button in paths.get(key) else panic("the option has no path") {
    if choice.press(button) is some(:line(_, habit)) {
      known.record(prompt.question.habit_topic(), habit)
    }
  }
}

fn next_haul(edit known: Memory, haul: Int) {
  known.track_haul_and_relearn(:ended(haul))
  known.track_haul_and_relearn(:started(haul + 1))
}

type Bound = Int where -3 <= it <= 12
data Asking { is_boxes: Bool, has_tenths: Bool, from: Bound, to: Bound }

fn Asking.low(self) -> Int { min(@from, @to) }
fn Asking.high(self) -> Int { max(@from, @to) }

fn Asking.text(self, units: Int) -> Text {
  if @has_tenths { (F64(units) / 10.0).to_fixed(1) } else { "{units}" }
}

fn Asking.prompt(self) -> Prompt {
  question = if @is_boxes { "Boxes" } else { "Hooks" }
  prompt_of([], "{question} ({@text(@low())} to {@text(@high())}):")
}

fn Asking.holds(self, inner: Asking) -> Bool {
  (@is_boxes, @has_tenths) == (inner.is_boxes, inner.has_tenths)
    and @low() <= inner.low()
    and inner.high() <= @high()
}

fn restarted(known: Memory) -> Memory {
  json.decode_saved<Memory>(json.encode(known)) catch _ { panic("what was saved can't be read") }
}

test "a range offers just its own numbers, by the presses of the first that held it" (
  habits: List<Bound>,
  askings: List<Asking>,
) {
  untouched = having_learned("boxes", habits.map(number => "{number}"))
  var known = copy untouched
  for asking in askings.first_items(8) {
    first = askings.first_where(earlier => earlier.holds(asking)) else panic("it holds itself")
    var alone = copy untouched
    var expected = paths_by_key(first.prompt(), edit alone)
    for units in -3..=12 {
      if asking.low() <= units <= asking.high() {
        expect expected.has(asking.text(units))
      } else {
        _ = expected.swap_remove(asking.text(units))
        expect outcome_at(asking.prompt(), edit known, [asking.text(units)]).presses == ""
      }
    }

    expect paths_by_key(asking.prompt(), edit known) == expected
    expect outcome_at(asking.prompt(), edit known, ["Other…", "Spell…", "7", "Done"]).typed == "7"
    known = restarted(known)
  }
}

table Product | species: Str | cut: Str {
  plain_cod   | "Cod"        | ""
  gutted_cod  | "Cod"        | "gutted"
  whole_cod   | "Cod"        | "whole"
  large_cod   | "Cod"        | "whole   4-7 kg"
  gutted_ling | "Ling"       | "gutted"
  whole_ling  | "Ling"       | "whole"
}

type Change = toggles(Product) | lands(Product) | reorders | restarts

test "each product keeps one path all haul, whatever its look-alikes and totals do" (
  first: Product,
  changes: List<Change>,
) {
  var known = having_learned("product", []), totals = [0; 6]
  var listed: List<Product> = [first], paths = Map<Product, List<Button>>()
  others = List.filled_by(12, at => "{at + 10}) Fish {at}")
  for change in [Change.reorders] + changes.first_items(12) {
    match change {
      // One that has never had a look-alike stays. If it went and another came, that couldn't be
      // told from a change in its column.
      :toggles(product) => match listed.find(product) {
        some(at) => if paths.count((seen, _) => seen.species == product.species) > 1 {
          _ = listed.remove(at)
        }
        none => listed.insert(0, product)
      }
      :lands(product) => totals[Int(product)] += 1
      :reorders => listed.reverse()
      :restarts => known = restarted(known)
    }

    rows = List.filled_by(listed.size, at => {
      product = listed[at]
      "{at + 1}) {product.species}   {product.cut}   {totals[Int(product)]} kg"
    })

    found = paths_by_key(prompt_of(rows + others, "Product:"), edit known)
    for at, product in listed {
      presses = found.get("{at + 1}") else panic("the product has no path")
      expect presses == paths.get_or_insert(product, presses)
    }
  }
}

test "a menu keeps its presses when its options join another menu with the same question" {
  var known = having_learned("species", [])
  whole_fish: List<Text> = ["Cod  gutted", "Ling", "Tusk"]
  offal: List<Text> = ["Cod  liver", "Cod  roe"]
  _ = paths_by_key(menu_of(whole_fish), edit known)
  before = paths_by_key(menu_of(offal), edit known)
  _ = paths_by_key(menu_of(whole_fish + offal), edit known)
  expect paths_by_key(menu_of(offal), edit known) == before
}

test "a menu that loses an option isn't taken for an earlier one that it then resembles" {
  var known = having_learned("species", [])
  _ = paths_by_key(menu_of(["Cod", "Ling", "Tusk"]), edit known)
  var before = paths_by_key(menu_of(["Cod", "Haddock", "Ling", "Saithe"]), edit known)
  _ = before.swap_remove("4")
  expect paths_by_key(menu_of(["Cod", "Haddock", "Ling"]), edit known) == before
}

test "among menus that share a question, one that comes again or shrinks keeps its presses" (
  showings: List<[Bool; 5]>,
) {
  var known = having_learned("species", []), earlier = List<Map<Text, List<Button>>>()
  for is_listed in showings.first_items(8) {
    rows = [0, 1, 2, 3, 4].filter(at => is_listed[at]).map(at => "{at}) Fish {at}")
    if rows.is_empty() { continue }

    paths = paths_by_key(prompt_of(rows, "Species:"), edit known)
    wider = earlier.filter(other => paths.all((key, _) => other.has(key)))
    expect wider.all(other => other.size > paths.size or other == paths)
    if not wider.is_empty() {
      expect paths.all((key, presses) => earlier.any(other => other.get(key) == presses))
    }

    earlier.push(paths)
    known = restarted(known)
  }
}

test "with nothing learned, a lone way out at any range takes at most three presses" {
  var known = Memory()
  for high in List.filled_by(300, at => at + 1) + List.filled_by(45, at => 2.pow(at + 5) + at) {
    outcome = outcome_at(prompt_of([], "Hooks (1-{high}, 0 to cancel):"), edit known, ["cancel"])
    expect outcome.typed == "0" and outcome.presses.size <= 3
  }
}

test "a way out that's mostly chosen takes one press" (others: List<u8>, is_recent: Bool) {
  (label, key) = each(("cancel", "0"), ("skip", ""), ("quit", "q"))

  // Only the last 500 answers are kept, and it has to be most of those.
  rest = others.first_items(249)
    .map(it => if it < 200 { "{it + 1}" } else { copy ["0", "", "q"][it % 3] })
  usual = List<Text>.filled(rest.size + 1, key)
  var known = having_learned("hooks", if is_recent { rest + usual } else { usual + rest })
  prompt = prompt_of([], "Hooks (1-200, 0 to cancel, Enter to skip, q to quit):")
  outcome = outcome_at(prompt, edit known, [label])
  expect outcome.typed == key and outcome.presses.size == 1
}

test "a number that's entered more than a way out takes no more presses" {
  (weights, skips) = (each(3, 11, 18), each(1, 2, 9, 10))
  var known = having_learned(
    "weight",
    List<Text>.filled(weights, "4.5") + List<Text>.filled(min(skips, weights - 1), ""),
  )
  prompt = prompt_of([], "Weight (0.5-99.9, Enter to skip):")
  expect outcome_at(prompt, edit known, ["4.5"]).presses.size
    <= outcome_at(prompt, edit known, ["skip"]).presses.size
}

test "a way out isn't taken for a number that's typed another way" {
  var known = having_learned("weight", ["0", "0", "0"])
  prompt = prompt_of([], "Weight (0.0-99.9, 0 to cancel):")
  expect outcome_at(prompt, edit known, ["cancel"])
    == Outcome { presses: "3", typed: "0", is_finished: true }
  zero = outcome_at(prompt, edit known, ["0.0"])
  expect zero.typed == "0.0" and zero.presses.size > 1
}

table Exit | text: Str       | key: Str | label: Str {
  cancel   | "0 to cancel"   | "0"      | "cancel"
  finish   | "12 to finish"  | "12"     | "finish"
  skip     | "Enter to skip" | ""       | "skip"
  quit     | "q to quit"     | "q"      | "quit"
  back     | "x to go back"  | "x"      | "go back"
}

// A question, and one that it may narrow to.
table Form | wide: Str             | narrow: Str {
  range    | "Bait (0-12#):"       | "Bait (1-9#):"
  menu     | "Bait (a/b/c#):"      | "Bait (a/b#):"
  open     | "Bait (kind#):"       | "Bait (sort#):"
  pause    | "Bait (press Enter#)" | "Bait (press Return#)"
}

data Showing { is_narrow: Bool, exits: List<Exit> }

const baits: List<Text> = [
  "0", "1", "12", "", "q", "x", "a", "squid", "herring", "mackerel", "saury",
]

test "whatever ways out come and go, each answer keeps its presses and types its own key" (
  form: Form,
  habits: List<u8>,
  first: List<Exit>,
  later: List<Showing>,
) {
  var known = having_learned("bait", habits.map(at => baits[at % baits.size]))
  var presses_for = Map<Text, List<Button>>(), key_for = Map<List<Button>, Text>()
  for at, showing in [Showing { is_narrow: false, exits: first }] + later.first_items(6) {
    wording = if showing.is_narrow { form.narrow } else { form.wide }
    prompt =
      prompt_of([], wording.replace("#", showing.exits.map(exit => ", {exit.text}").join("")))
    paths = paths_by_key(prompt, edit known)
    for key, presses in paths {
      // Once its number has gone, a key that wasn't named at first is another answer.
      has_gone = form is :range and showing.is_narrow and key is "0" | "12"
      answer = if has_gone and not first.any(exit => exit.key == key) { "new {key}" } else { key }
      expect presses == presses_for.get_or_insert(answer, presses)
      expect answer == key_for.get_or_insert(presses, answer)
    }

    // Its button types its key, and it only lacks one if that key is offered in another way.
    for exit in showing.exits {
      if option_outcome(prompt, edit known, exit.label).typed is some(key) {
        expect key == exit.key
      } else if at == 0 or form is not :open {
        expect paths.has(exit.key) and exit is :cancel | :finish | :skip
      }

      if at == 0 and exit is :quit | :back {
        expect outcome_at(prompt, edit known, [exit.label]).typed == exit.key
      }
    }

    var fresh = Memory()
    alone = paths_by_key(prompt_of([], wording.replace("#", "")), edit fresh)
    if form is not :open { expect alone.all((key, _) => paths.has(key)) }
    known = restarted(known)
  }
}

test "a menu is the same one however many of its ways out change" {
  var known = having_learned("bait", [])
  before = paths_by_key(prompt_of([], "Bait (a/b/c, 12 to finish, q to quit):"), edit known)
  after = paths_by_key(prompt_of([], "Bait (a/b, x to go back):"), edit known)
  for key in ["a", "b"] { expect after.get(key) == before.get(key) }
}

test "menus aren't taken for one because they share their ways out" {
  question = "Choice (b to go back, h to get help, q to quit):"
  var known = having_learned("choice", [])
  _ = paths_by_key(prompt_of(["1) Add  2) End"], question), edit known)
  expect outcome_at(prompt_of(["1) Cod  2) Ling"], question), edit known, ["Cod"]).typed == "1"
}
