// Helpers that several modules' tests share.
import ./choices { Button, Choice }
import ./contexts { Learning, Vocabulary, Words }
import ./layouts { Layout }
import ./memory { Memory }
import ./menu_rules
import ./passages { Passage }
import ./prompts { Prompt }
import ./sheets { Page }
import ./tree { Tree }

pub fn depth_of(tree: Tree, leaf: Int) -> Int { parts_to(tree, leaf).size }

pub fn parts_to(tree: Tree, leaf: Int) -> List<Int> {
  var span = tree.root(), taken = List<Int>()
  while span.size() > 1 {
    parts = tree.split(span)
    at = parts.find_where(part => part.has(leaf)) else panic("no part has the leaf")
    taken.push(at)
    span = parts[at]
  }

  taken
}

// Returns the button that someone would press who wants this label, or this number.
pub fn button_for(labels: [List<Text>], wanted: Str) -> Button? {
  Button.all[try labels.find_where(shown => shown.any(label => leads_to(label, wanted)))]
}

fn leads_to(label: Str, wanted: Str) -> Bool {
  (low, some(high)) = label.cut_text(" to ") else return label == wanted
  number = wanted.to_float() else return false
  low.to_float() is some(from) and high.to_float() is some(to) and from <= number <= to
}

// `presses` are the buttons' numbers, and `typed` is the line that they finish, if any.
pub data Outcome { presses: Text = "", typed: Text? = none, is_finished: Bool = false }

// Chooses each label in turn, going only by what the buttons show. It stops at one that isn't
// shown.
pub fn follow_labels(edit choice: Choice, wanted: [Text]) -> Outcome {
  var presses = ""
  for label in wanted {
    if button_for(choice.labels(), label) is none { break }

    // A label that's alone on its button may still take more presses, if its neighbors have gone.
    before = copy choice.here
    while choice.here.page == before.page and choice.here.spelled == before.spelled {
      button = button_for(choice.labels(), label) else panic("the label was lost on the way")
      presses.add("{Int(button) + 1}")
      match choice.press(button) {
        some(:line(typed, _)) => return Outcome { presses, typed, is_finished: true }
        some(:key(_)) => return Outcome { presses, is_finished: true }
        none => {}
      }
    }
  }

  Outcome { presses }
}

// What `--learn grade,weight --by species` says.
pub fn by_species() -> Vocabulary {
  Vocabulary { learning: Learning { following: words("grade,weight"), leading: words("species") } }
}

pub fn words(text: Str) -> Words { Words.parse(text) else panic("bad words") }

// A memory whose first haul had these answers. The second is under way if it `is_hauling`.
pub fn having_learned(topic: Str, habits: [Text], is_hauling: Bool = true) -> Memory {
  var known = Memory()
  known.track_haul_and_relearn(:started(1))
  for habit in habits { known.record(topic, habit) }
  known.track_haul_and_relearn(:ended(1))
  if is_hauling { known.track_haul_and_relearn(:started(2)) }
  known
}

// Reads a prompt with no settings, when no question has had a menu.
pub fn prompt_of(above: [Text], line: Str) -> Prompt {
  menu_rules.prompt_in(Passage(above, line), Vocabulary {}, had_menus: [])
}

pub fn first_buttons(layout: Layout, page: Page = :top) -> List<Text> {
  sheet = layout.sheet(page)
  sheet.tree.split(sheet.tree.root()).map(part => sheet.labels(part).join(","))
}

// The prompt's first buttons between hauls, after one in which it got these answers.
pub fn buttons_after(prompt: Prompt, answers: [Text], page: Page = :top) -> List<Text> {
  var known = having_learned(prompt.question.habit_topic(), answers, is_hauling: false)
  first_buttons(Layout(prompt, edit known), page)
}
