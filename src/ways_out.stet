// Finds the ways out that a question names, as in "Weight (0.5-99.9, 0 to cancel):", and follows
// them through a haul.
import ./brackets
import ./identities { Identity }
import ./menus { Option }
import ./texts { has_letter, is_digits, is_word }

// Each is an option, whose key is empty if it's Enter alone.
pub fn named_in(question: Str) -> List<Option> {
  var named = List<Option>()
  for way_out in brackets.extract_parts(question, way_out_in).1 {
    if not named.any(earlier => earlier.key == way_out.key) { named.push(way_out) }
  }

  named
}

// The rest of the question, as it would be written without them.
pub fn without(question: Str) -> Text { brackets.extract_parts(question, way_out_in).0 }

// One letter after "to" is the end of a range, as in "A to F".
fn way_out_in(part: Str) -> Option? {
  words = part.words().map(word => copy word)
  [key, link, _, ..] = words else return none
  label = words[2..].join(" ")
  if link.lower_ascii() != "to" or not words[2..].all(word => is_word(word)) { return none }

  if label.char_count() < 2 { return none }
  if key.lower_ascii() == "enter" { return Option { key: "", label, is_way_out: true } }

  is_letter = key.char_count() == 1 and has_letter(key)
  if is_letter or is_digits(key.trim_prefix("-")) {
    Option { key, label, is_way_out: true }
  } else {
    none
  }
}

// The ways out that a question with no menu has named in this haul, each as it was last seen.
// `first` is the keys of those that it began with. Its tree is built for just those, so the ones
// that come and go can't move any other answer.
pub data Exits { first: List<Text> = [], holders: List<Identity> = [] }
  where first.size <= holders.size

pub fn Exits.new(named: [Identity]) -> Exits {
  Exits { first: named.map(way_out => way_out.key), holders: named }
}

// One of `named` that has new words borrows the place of one that has gone, if it has its key.
fn Exits.has_place_for(self, way_out: Identity, named: [Identity]) -> Bool {
  @holders.has(way_out)
    or @holders.any(holder => holder.key == way_out.key and not named.has(holder))
}

pub spec fn Exits.has_all(self, named: [Identity]) -> Bool {
  every way_out in named { @has_place_for(way_out, named) }
}

// Which of `named` is in each place now.
pub fn Exits.occupants(self, named: [Identity]) -> List<Identity?> {
  claim result.size == @holders.size
  claim if @has_all(named) {
    every way_out in named {
      any occupant in result {
        occupant is some(it) and it.key == way_out.key and named.has(it)
      }
    }
  }

  @holders.map(holder => {
    if named.has(holder) { return holder }
    named.first_where(way_out => way_out.key == holder.key and not @holders.has(way_out))
  })
}

pub spec fn keeps_places(before: Exits, after: Exits) -> Bool {
  after.first == before.first and identities.keeps_holders(before.holders, after.holders)
}

// Gives each of `named` its old place if it can be recognized, and otherwise a new one.
pub fn Exits.admitting(self, named: [Identity]) -> Exits {
  claim result.has_all(named) and keeps_places(self, result)

  followed = Exits { first: @first, holders: identities.follow(@holders, named) }
  joined = named.filter(way_out => not followed.has_place_for(way_out, named))
  Exits { first: @first, holders: followed.holders + joined }
}
