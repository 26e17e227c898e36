// The species that the crew last entered, which later questions are learned by.
import unicode
import ./identities
import ./prompts { Prompt }
import ./totals { name_of, without_totals }

// `name` is as the log showed it, or as the crew entered it.
pub data Species { name: Text }

// What it's known by.
pub fn Species.key(self) -> Text { unicode.lower(@name) }

// Each species makes a question another topic. No question's own topic has a tab, so none of them
// can clash. Topics are saved in this form.
pub fn Species.topic(self, prompt: Prompt) -> Text { "{prompt.question.topic()}\t{@key()}" }

pub proof fn topics_differ(one: Species, asked: Prompt, other: Species, prompt: Prompt) {
  claim one.topic(asked) != prompt.question.habit_topic()
  claim if one.key() != other.key() { one.topic(asked) != other.topic(prompt) }
}

// `text` is what was typed, and `habit` is what's learned from it. A key or a secret has none.
pub fn Species.of_answer(prompt: Prompt, text: Str, habit: Text?) -> Species? {
  if prompt.has_way_out(text) { return none }

  learned = identities.name_in(try habit)
  options = prompt.options()
  chosen = options.find_where(option => option.key == text and name_of(option.label) == learned)
  name: Text = if chosen is some(at) { without_totals(options[at].label) } else { text }
  if name.is_empty() { none } else { Species { name } }
}

pub fn Species.as_shown_in(self, prompt: Prompt) -> Species {
  claim result.key() == @key()

  key = @key()
  option = prompt.options().first_where(it => name_of(it.label) == key) else return self
  Species { name: without_totals(option.label) }
}
