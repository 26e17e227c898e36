// Recognizes a menu's options from one showing to the next. Each is known by as little as tells it
// from the others, so it matters to most options only that their names stay the same.
import ./menus { Option }
import ./totals

// `detail` is the words of the further columns.
pub data Identity { name: Text, detail: Text, key: Text }

pub fn Identity.new(option: Option) -> Identity {
  Identity {
    name: totals.name_of(option.label),
    detail: totals.words_of(option.columns),
    key: option.key,
  }
}

// The ways to refer to an option, from the least exact to the most. Habits are saved in these
// forms.
fn Identity.marks(self) -> [Text; 3] {
  detailed = "{@name}\t{@detail}"
  [@name, detailed, "{detailed.trim_suffix("\t")}\n{@key}"]
}

const mark_ends = ascii_set("\t\n")

pub fn name_in(mark: Str) -> Str { mark.cut_in(mark_ends).0 }

// How many of some options each mark could refer to.
pub type Census { counts: Map<Text, Int> }

pub fn Census.new(options: [Identity]) -> Census {
  var counts = Map<Text, Int>()
  for option in options {
    for mark in option.marks() { counts.increment(mark) }
  }

  Census { counts }
}

fn Census.is_unique(self, mark: Str) -> Bool { @counts.get(mark) == 1 }

// What's learned when the option is chosen.
pub fn Census.habit(self, option: Identity) -> Text {
  if @is_unique(option.name) { option.name } else { @place(option) }
}

// What the option's place is called. It has the detail even if nothing looks like the option now,
// since something may have when its habits were learned.
pub fn Census.place(self, option: Identity) -> Text {
  [_, detailed, keyed] = option.marks()
  if @is_unique(detailed) { detailed } else { keyed }
}

// Returns `earlier`, with each option that can be recognized in `offered` as it is there.
pub fn follow(earlier: [Identity], offered: [Identity]) -> List<Identity> {
  claim result.size == earlier.size

  (before, now) = (Census(earlier), Census(offered))
  var recognized = Map<Text, Identity>()
  for option in offered {
    if option.marks().first_where(mark => before.is_unique(mark) and now.is_unique(mark))
        is some(mark) {
      recognized[mark] = option
    }
  }

  earlier.map(
    option => option.marks().filter_map(mark => copy recognized.get(mark)).first() else option
  )
}

// For a place that was saved without its option: its label, and any key on a second line.
pub fn of_old_place(place: Str, offered: [Identity]) -> Identity {
  (label, key) = place.cut('\n')
  name = totals.name_of(label)
  if key is not none
      and offered.first_where(it => it.name == name and it.key == key) is some(option) {
    return option
  }

  Identity { name, detail: "", key: key else "" }
}
