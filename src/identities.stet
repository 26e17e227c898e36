// Recognizes a menu's options from one showing to the next. Each is known by as little as tells it
// from the others, so it matters to most options only that their names stay the same.
import ./menus { Option }
import ./totals

// `detail` is the words of the further columns.
pub data Identity { name: Text, detail: Text, key: Text, is_way_out: Bool = false }

pub fn Identity.new(option: Option) -> Identity {
  Identity {
    name: totals.name_of(option.label),
    detail: totals.detail_of(option.columns),
    key: option.key,
    is_way_out: option.is_way_out,
  }
}

// Whether no other of these options has its name.
pub spec fn Identity.has_own_name(self, among: [Identity]) -> Bool {
  every other in among { other.name != @name or other == self }
}

// Whether no other of these options has both its name and its detail.
pub spec fn Identity.has_own_detail(self, among: [Identity]) -> Bool {
  every other in among {
    other.name != @name or other.detail != @detail or other == self
  }
}

// For each name, and each name with a detail, the position of the one option that has it. That's
// none if several do.
pub type Census { names: Map<Text, Size?>, details: Map<(Text, Text), Size?> }

spec fn Census.is_of(self, options: [Identity]) -> Bool {
  (every name, sole in @names {
    if sole is some(at) { at < options.size and options[at].name == name }
  })
    and (every (name, detail), sole in @details {
      if sole is some(at) {
        at < options.size and options[at].name == name and options[at].detail == detail
      }
    })
    and every option in options {
      @names.get(option.name) is some(by_name)
        and (by_name is not none) == option.has_own_name(options)
        and @details.get((option.name, option.detail)) is some(by_detail)
        and (by_detail is not none) == option.has_own_detail(options)
    }
}

pub fn Census.new(options: [Identity]) -> Census {
  claim result.is_of(options)

  Census {
    names: sole_positions(options, options.map(option => option.name)),
    details: sole_positions(options, options.map(option => (option.name, option.detail))),
  }
}

// `marks` has one for each option.
fn sole_positions<K: Key + Copy>(options: [Identity], marks: [K]) -> Map<K, Size?> {
  require marks.size == options.size
  claim every mark, sole in result {
    if sole is some(at) { at < marks.size and marks[at] == mark }
  }

  claim every at, mark in marks {
    result.get(mark) is some(sole)
      and (sole is not none)
        == every other in 0..marks.size { marks[other] != mark or options[other] == options[at] }
  }

  var positions = Map<K, Size?>()
  for at, mark in marks {
    invariant every seen, sole in positions {
      match sole {
        some(first) => first < at
          and marks[first] == seen
          and every other in 0..at { marks[other] != seen or options[other] == options[first] }
        none => any one in 0..at {
          any other in 0..at {
            marks[one] == seen and marks[other] == seen and options[one] != options[other]
          }
        }
      }
    }

    invariant every done in 0..at { positions.has(marks[done]) }

    edit sole = positions.get_or_insert(mark, at)
    if sole is some(first) and options[first] != options[at] { sole = none }
  }

  positions
}

fn Census.by_name(self, option: Identity) -> Size? { try @names.get(option.name) }

fn Census.by_detail(self, option: Identity) -> Size? {
  try @details.get((option.name, option.detail))
}

// What's learned when the option is chosen.
pub fn Census.habit(self, option: Identity) -> Text {
  if @by_name(option) is not none { option.name } else { @place(option) }
}

// What the option's place is called. It has the detail even if nothing looks like the option now,
// since something may have when its habits were learned. Habits are saved in these forms.
pub fn Census.place(self, option: Identity) -> Text {
  detailed = "{option.name}\t{option.detail}"
  if @by_detail(option) is not none {
    detailed
  } else {
    "{detailed.trim_suffix("\t")}\n{option.key}"
  }
}

const name_ends = ascii_set("\t\n")

// The name in a place or a habit.
pub fn name_in(place: Str) -> Str { place.cut_in(name_ends).0 }

// Whether `option`, one of `offered`, is known to be `holder`, one of `earlier`. It may have a new
// key unless it has a twin, and a new detail too unless it has a look-alike.
pub spec fn is_recognized(
  holder: Identity,
  earlier: [Identity],
  option: Identity,
  offered: [Identity],
) -> Bool {
  is_by_name = holder.has_own_name(earlier) and option.has_own_name(offered)
  is_by_detail = option.detail == holder.detail
    and holder.has_own_detail(earlier)
    and option.has_own_detail(offered)
  option == holder or (option.name == holder.name and (is_by_name or is_by_detail))
}

// Whether each option that's recognized has its old place in `later`, and no other place changed.
pub spec fn follows(earlier: [Identity], offered: [Identity], later: [Identity]) -> Bool {
  later.size >= earlier.size and every at, holder in earlier {
    (every option in offered {
      if is_recognized(holder, earlier, option, offered) { later[at] == option }
    })
      and (later[at] == holder
        or (offered.has(later[at]) and is_recognized(holder, earlier, later[at], offered)))
  }
}

// Whether each place is still held by the same option: one with the same name, the same detail if
// it has a look-alike, and the same key if it has a twin.
pub spec fn keeps_holders(before: [Identity], after: [Identity]) -> Bool {
  after.size >= before.size and every at, holder in before {
    after[at].name == holder.name
      and (holder.has_own_name(before) or after[at].detail == holder.detail)
      and (holder.has_own_detail(before) or after[at] == holder)
  }
}

// So no option ever takes a place that another has held.
pub proof fn options_never_swap(before: [Identity], after: [Identity]) {
  require keeps_holders(before, after)
  claim every at, holder in before {
    if before.has(after[at]) { after[at] == holder }
  }
}

// What's kept from each showing to the next is kept for the whole haul.
pub proof fn holders_stay_kept(first: [Identity], second: [Identity], third: [Identity]) {
  require keeps_holders(first, second), keeps_holders(second, third)
  claim keeps_holders(first, third)
}

// Returns `earlier`, with each option that can be recognized in `offered` as it is there.
pub fn follow(earlier: [Identity], offered: [Identity]) -> List<Identity> {
  claim result.size == earlier.size
  claim follows(earlier, offered, result)
  claim keeps_holders(earlier, result)

  (before, now) = (Census(earlier), Census(offered))
  earlier.map(holder => if now.find(holder, before) is some(at) { offered[at] } else { holder })
}

// The position of the option that `holder`, one of those in `before`, has become.
fn Census.find(self, holder: Identity, before: Census) -> Size? {
  if before.by_name(holder) is not none and @by_name(holder) is some(at) { return at }
  if before.by_detail(holder) is not none { @by_detail(holder) } else { none }
}
