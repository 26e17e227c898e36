// Lays out the pages for a prompt, by what the crew has entered there in earlier hauls.
import unicode
import extra/tui
import ./memory { Memory }
import ./menus { Option }
import ./numbers { Range }
import ./prompts { Prompt }
import ./sheets { Leaf, Numbers, Page, Sheet }
import ./totals { name_of }

pub type Layout { top: Sheet, late: List<Leaf> = [], habits: List<Text> }

const other: Leaf = Leaf { label: "Other…", action: :open(:other) }
const spell: Leaf = Leaf { label: "Spell…", action: :open(:spelling) }
const enter: Leaf = Leaf { label: "Enter", action: :send(:line("", "")) }

pub fn Layout.new(prompt: Prompt, edit known: Memory) -> Layout {
  habits = known.habits(prompt.topic())
  top = match prompt.kind {
    :menu(options) => return menu_layout(by_name(options), prompt.topic(), edit known)
    :number(offered) => Sheet.of_numbers(
      Numbers { all: known.pin_range(prompt.topic(), offered), offered },
      habits,
      other,
    )
    :pause => evenly([enter, other])
    :open => open_sheet(habits)

    // The log may only be busy, so one impatient press mustn't type anything.
    :unclear => evenly([other])
  }

  Layout { top, habits }
}

pub fn Layout.sheet(self, page: Page) -> Sheet {
  match page {
    :top => @top
    :other => {
      late = Leaf { label: "New this haul…", action: :open(:late) }
      keys = Leaf { label: "Keys…", action: :open(:keys) }
      evenly([
        spell,
        keys,
        if @late.all(leaf => leaf.action is :vacant) { sheets.vacancy } else { late },
      ])
    }
    :spelling => spelling_sheet(@habits)
    :keys => key_sheet()
    :late => Sheet.growing(@late)
  }
}

fn evenly(leaves: [Leaf]) -> Sheet { Sheet.ranked(leaves, List<Size>.filled(leaves.size, 0)) }

// Options are known by their labels, so that a renumbered menu keeps its paths. Only those that
// share a label are told apart by their keys.
fn by_name(options: [Option]) -> Map<Text, Option> {
  var counts = Map<Text, Int>()
  for option in options { counts.increment(name_of(option.label)) }
  labels = button_labels(options)
  Map.of_pairs(List.filled_by(options.size, at => {
    name = name_of(options[at].label)
    (
      if counts.get(name) == 1 { name } else { "{name}\n{options[at].key}" },
      Option { ..options[at], label: labels[at] },
    )
  }))
}

// Options that share a name show their further columns, and those that would still look alike show
// their keys too.
fn button_labels(options: [Option]) -> List<Text> {
  names = counts_of(options.map(option => name_of(option.label)))
  labels = options.map(option => {
    is_alone = names.get(name_of(option.label)) == 1
    if is_alone { copy option.label } else { ([option.label] + option.columns).join(" ") }
  })

  shown = counts_of(labels + [other.label])
  List.filled_by(labels.size, at => {
    if shown.get(labels[at]) == 1 {
      copy labels[at]
    } else {
      menus.keyed(options[at].key, labels[at])
    }
  })
}

fn counts_of(texts: [Text]) -> Map<Text, Int> {
  var counts = Map<Text, Int>()
  for text in texts { counts.increment(text) }
  counts
}

spec fn types(leaf: Leaf, option: Option) -> Bool {
  leaf.label == option.label and leaf.action is :send(:line(text, _)) and text == option.key
}

fn menu_layout(named: Map<Text, Option>, topic: Str, edit known: Memory) -> Layout {
  // However rare an option is, a leaf shows its label and types its key.
  claim every name, option in named {
    types(option_leaf(named, name), option)
      and (result.top.leaves + result.late).has(option_leaf(named, name))
  }

  habits = known.habits(topic)
  pin = known.pin(topic, named.keys())
  names = pin.first.sorted()
  leaves = names.map(name => option_leaf(named, name))

  // An older file's habits may have totals in them.
  chosen = habits.map(habit => if pin.first.has(habit) { habit } else { name_of(habit) })
  tallies = names.map(name => tally(chosen, name))
  Layout {
    top: Sheet.ranked(leaves + [other], tallies + [0]),
    late: pin.late.map(name => option_leaf(named, name)),
    habits,
  }
}

fn option_leaf(named: Map<Text, Option>, name: Str) -> Leaf {
  option = named.get(name) else return sheets.vacancy
  Leaf { label: option.label, action: :send(:line(option.key, name)) }
}

fn tally(habits: [Text], answer: Str) -> Size { habits.count(habit => habit == answer) }

// Offers numbers if that's what the crew enters here, and otherwise any answer that they've
// repeated.
fn open_sheet(habits: [Text]) -> Sheet {
  if Range.suggested_by(habits) is some(range) {
    return Sheet.of_numbers(Numbers { all: range, offered: range }, habits, other)
  }

  repeated = Set.of(habits).keys().filter(text => text != "" and tally(habits, text) > 1).sorted()
  leaves = repeated.map(text => Leaf { label: text, action: :send(:line(text, text)) })
  tallies = repeated.map(text => tally(habits, text))
  blanks = tally(habits, "")
  Sheet.ranked(leaves + [spell, enter], tallies + [habits.size - tallies.sum() - blanks, blanks])
}

// ASCII, and the Latin-1 letters that North Atlantic names need.
const alphabet: List<Char> = List
  .filled_by(256, code => Char(u8(code)))
  .filter(char => char is ' '..='~' or (char >= 'À' and unicode.is_letter(char)))

// How often a character is taken to be used before anything is learned.
table head_start(char: Char) -> Size {
  '0'..='9' or '.'        => 12
  'a'..='z' or ' ' or '-' => 2
  'A'..='Z'               => 1
  else                    => 0
}

fn spelling_sheet(habits: [Text]) -> Sheet {
  used = habits.join("")
  leaves = alphabet.map(char => Leaf {
    label: if char == ' ' { "Space" } else { "{char}" },
    action: :spell(char),
  })

  tallies = alphabet.map(char => Size(head_start(char) + used.count("{char}")))

  // This much weight always gives Done a button of its own.
  Sheet.ranked(
    [Leaf { label: "Done", action: :send_spelling }] + leaves,
    [Size(tallies.sum())] + tallies,
  )
}

// For a screen that's steered by keys, and not by typing a line.
fn key_sheet() -> Sheet {
  common: List<tui.Key> = [:down, :up, :tab, :escape]
  rare: List<tui.Key> = [:char(' '), :left, :right, :backspace, :page_down, :page_up]
  keys = common + rare + List.filled_by(12, at => tui.Key.function(at + 1))
  leaves = keys.map(key => Leaf { label: "{tui.Keystroke { key }}", action: :send(:key(key)) })
  tallies = keys.map(key => Size(if common.has(key) { 1 } else { 0 }))
  Sheet.ranked([enter] + leaves, [Size(common.size)] + tallies)
}
