// What a catch log is asking: its question, and the answers that it accepts.
import ./brackets
import ./contexts { Vocabulary }
import ./kinds { Kind, listed_in, question_ends, range_in }
import ./menus { Option }
import ./questions { Question }
import ./texts { has_digit, lower_words }
import ./ways_out

// What a question has to do with the species.
pub type Role =
  | leads    // Its answer is the species.
  | follows  // It's learned for each species.
  | neither
  | unknown  // The owner hasn't said which questions are which.

pub data Prompt {
  // The words above a menu, without any clock or gauge that ticks there.
  heading: Text = "",
  question: Question,
  kind: Kind,
  role: Role = :unknown,
}

// The question as it reads by itself. Its ways out aren't among its options yet.
pub fn Prompt.without_menu(take question: Question) -> Prompt {
  claim result.question == old question and result.has_listed_options()

  Prompt { kind: kinds.kind_of(question.caption()), question }
}

// The same with a printed menu, which gains any other options that the question lists.
pub fn Prompt.with_menu(take heading: Text, take question: Question, printed: [Option]) -> Prompt {
  claim result.question == old question
    and result.has_listed_options()
    and result.offers_all(printed)

  extras = listed_in(question.caption()).filter(extra => not has_key(printed, extra.key))
  Prompt { heading, question, kind: :menu(printed + extras) }
}

// If it's a menu, it has each key that its question lists, though a row may have it in the other
// case.
pub spec fn Prompt.has_listed_options(self) -> Bool {
  if @kind is :menu(offered) {
    every option in listed_in(@question.caption()) { has_key(offered, option.key) }
  }
}

pub fn Prompt.options(self) -> [Option] {
  if @kind is :menu(options) { options } else { [] }
}

// The options in the menu's rows, which the question doesn't name itself.
pub fn Prompt.printed_options(self) -> List<Option> {
  listed = listed_in(@question.caption())
  @options().filter(option => is_printed(option, listed))
}

pub fn Prompt.has_printed_menu(self) -> Bool {
  listed = listed_in(@question.caption())
  @options().any(option => is_printed(option, listed))
}

fn is_printed(option: Option, listed: [Option]) -> Bool {
  not option.is_way_out and not listed.has(option)
}

pub fn Prompt.ways_out(self) -> List<Option> { ways_out.named_in(@question.wording()) }

pub fn Prompt.has_way_out(self, key: Str) -> Bool { has_key(@ways_out(), key) }

// At a menu, each is one more option, unless its key is there already.
pub fn Prompt.with_ways_out(self) -> Prompt {
  claim result.question == @question and result.offers_all(@options())
  claim if @kind is :menu(_) {
    every way_out in @ways_out() { has_key(result.options(), way_out.key) }
  } else {
    result == self
  }

  :menu(options) = @kind else return self
  extras = @ways_out().filter(way_out => not has_key(options, way_out.key))
  Prompt { ..self, kind: :menu(options + extras) }
}

pub spec fn Prompt.offers_all(self, wanted: [Option]) -> Bool {
  every option in wanted { @kind is :menu(options) and options.has(option) }
}

pub fn Prompt.with_role(take self, vocabulary: Vocabulary) -> Prompt {
  learning = vocabulary.learning else return self
  words = brackets.outside(@question.wording())
  @role = if learning.following.has_one_in(words) {
    :follows
  } else if learning.leading.has_one_in(words) {
    :leads
  } else {
    :neither
  }

  self
}

pub fn Prompt.names_secret(self) -> Bool {
  lower_words(@question.wording()).any(word => word is "pin" | "password" | "passcode")
}

// It goes by the question alone, since an open one is still open when it has stars in its field,
// or happens to stand below a numbered list.
pub fn Prompt.asks_for_secret(self) -> Bool {
  @kind is not :number(_)
    and @names_secret()
    and kinds.kind_of(@question.caption()) is not :menu(_) | :number(_)
}

// Whether the line is a row of this prompt's menu.
pub fn Prompt.has_row(self, line: Str) -> Bool {
  :menu(options) = @kind else return false
  first = menus.options_in_line(line).first() else return false
  options.any(option => option.key == first.key and option.label == first.label)
}

pub fn Prompt.has_option(self, key: Str) -> Bool {
  @kind is :menu(options) and has_key(options, key)
}

const signed_number_bytes = ascii_set("-0123456789.")

// Whether an answer, or the start of one, already stands after the question.
pub fn Prompt.is_filled_in(self) -> Bool {
  caption = @question.caption()
  end = caption.bytes.find_last_where(byte => question_ends.has(byte)) else return false
  field = caption[end + 1..].trim()
  if field.is_empty() or range_in(field) is not none { return false }

  if @ways_out().any(way_out => way_out.key == field) { return true }

  // A question may itself end in dots, a dash or a time.
  is_set_off = caption[end] is not ')' | ']' and caption[end + 1] == ' '
  is_time = caption.words().last() is some(word) and contexts.has_time(word)
  match @kind {
    :number(_) => field.bytes.all(byte => signed_number_bytes.has(byte))
      and (is_set_off or (has_digit(field) and not is_time))
    :menu(options) => options.any(option => option.key.starts_with(field))
    :open => is_set_off
    :pause | :unclear => false
  }
}

pub fn has_key(options: [Option], key: Str) -> Bool {
  options.any(option => option.key.equals_no_case_ascii(key))
}
