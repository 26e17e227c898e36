import ./helpers { button_for }
import ./memory { Memory }
import ./prompts { Prompt }

data Outcome { presses: List<Button> = [], typed: Text? = none }

// Picks each label in turn, going only by what the buttons show.
fn pick(prompt: Prompt, edit known: Memory, wanted: [Text]) -> Outcome {
  var choice = Choice(Layout(prompt, edit known)), outcome = Outcome {}
  for label in wanted {
    loop {
      before = choice.here
      button = button_for(choice.labels(), label) else return outcome
      outcome.presses.push(button)
      if choice.press(button) is some(:line(text, _)) { return Outcome { ..outcome, typed: text } }
      if choice.here.page != before.page or choice.here.spelled != before.spelled { break }
    }
  }

  outcome
}

fn pick_option(prompt: Prompt, edit known: Memory, label: Str) -> Outcome {
  direct = pick(prompt, edit known, [label])
  if direct.typed is not none { return direct }
  pick(prompt, edit known, ["Other…", "New this haul…", label])
}

fn menu_of(labels: [Text]) -> Prompt {
  prompts.parse(List.filled_by(labels.size, at => "{at + 1}) {labels[at]}"), "Species:")
}

fn having_learned(topic: Str, habits: [Text]) -> Memory {
  var known = Memory()
  known.note(:started(1))
  for habit in habits { known.record(topic, habit) }
  known.note(:ended(1))
  known.note(:started(2))
  known
}

type Species = Int where 0 <= it < 12
type Event = catches(Species) | toggles(Species) | reorders | reports_old_haul

test "every option keeps one path all haul, and types its own key" (
  habits: List<Species>,
  events: List<Event>,
) {
  var known = having_learned("species", habits.map(species => "fish {species}"))
  var paths = Map<Text, List<Button>>()

  // Fish 0 to 11 may come and go, and the rest keep it the same menu.
  var labels = List.filled_by(20, at => "Fish {at + 6}")
  for event in [Event.reorders] + events.first_items(12) {
    match event {
      :catches(species) => known.record("species", "fish {species}")
      :toggles(species) => match labels.find("Fish {species}") {
        some(at) => _ = labels.remove(at)
        none => labels.insert(0, "Fish {species}")
      }
      :reorders => labels.reverse()
      :reports_old_haul => known.note(:ended(1))
    }

    prompt = menu_of(labels)
    for at, label in labels {
      outcome = pick_option(prompt, edit known, label)
      expect outcome.typed == "{at + 1}"
      expect outcome.presses == paths.get_or_insert(label, outcome.presses)
    }
  }
}

test "every number in a range can be entered" (habits: List<u8>, wanted: u8) {
  var known = having_learned("hooks", habits.map(number => "{number}"))
  expect pick(prompts.parse([], "Hooks (0-255):"), edit known, ["{wanted}"]).typed == "{wanted}"
}

test "an answer that isn't listed can be spelled" {
  var known = Memory()
  prompt = prompts.parse([], each("Grade (A/B):", "Hooks (1-9):", "Press Enter", "Working..."))
  expect pick(prompt, edit known, ["Other…", "Spell…", "Þ", "Space", "7", "Done"]).typed == "Þ 7"
}

test "back steps out of a spelling, and then stays at the top" {
  var known = Memory()
  var choice = Choice(Layout(prompts.parse([], "Note:"), edit known))
  top = choice.labels()
  _ = choice.press(:first)
  while choice.here.spelled.size < 2 { _ = choice.press(:second) }

  for _ in 0..20 { expect choice.press(:back) is none }
  expect choice.labels() == top and choice.here.spelled == ""
}

test "a blank button does nothing" {
  var known = Memory()
  var choice = Choice(Layout(prompts.parse([], "Note:"), edit known))
  expect choice.press(:third) is none
  expect not choice.is_half_made()
}
