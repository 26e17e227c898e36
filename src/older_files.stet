// Reads what older versions left in memory.json. Today's form is `Memory`, and each older one still
// opens with the same presses. An older file may have:
// 1. Habits with running totals in them, read by `habit_among`.
// 2. Menus with no `holders`, whose places are named by whole labels, read by `holders_of`.
// 3. Menus with no `showings`, which are recognized by `began_with`.
// 4. Habits that hold a PIN. They stay, but `Layout.new` offers none at a question that asks for
//    one.
// 5. No `ranges`, `last_species`, `exits` or `is_way_out`. Those fields' defaults stand for them.
// 6. No `had_menus`, which `topics_with_menus` guesses.
// A file has no version, and the first three can't be converted until their menu is shown. So these
// functions are called for today's files too.
import ./identities { Identity }
import ./memory { MenuPlaces }
import ./texts { has_letter, is_digits }
import ./totals { name_of }

// What a habit counts as at a menu whose options have these names. An answer that was spelled in
// capitals counts for its option in the same way.
pub fn habit_among(names: Set<Text>, habit: Str) -> Text {
  if names.has(identities.name_in(habit)) { habit } else { name_of(habit) }
}

// The option in each place. One that had a place for each of its totals keeps the first.
pub fn holders_of(places: [Text], offered: [Identity]) -> List<Identity> {
  claim result.size == places.size

  var holders = places.map(place => holder_of(place, offered)), seen = Set<Identity>()
  for edit holder in holders {
    if not seen.add(holder) { holder = Identity { name: "", detail: "", key: "" } }
  }

  holders
}

// The place is its option's label, with any key on a second line.
fn holder_of(place: Str, offered: [Identity]) -> Identity {
  (label, key) = place.cut('\n')
  name = name_of(label)
  if key is not none
      and offered.first_where(it => it.name == name and it.key == key) is some(option) {
    return option
  }

  Identity { name, detail: "", key: key else "" }
}

// Without its showings, a menu's first options are the only ones that it's known to have shown.
pub fn began_with(menu: MenuPlaces, places: [Text]) -> Bool {
  menu.first.size == places.size and Set.of(menu.first) == Set.of(places)
}

// They only show by this haul's numbered menus, and by answers that are mostly names.
pub fn topics_with_menus(menus: [MenuPlaces], gathered: Map<Text, List<Text>>) -> List<Text> {
  numbered = menus.filter(menu => menu.holders.any(it => not it.is_way_out and is_digits(it.key)))
  named = gathered.filter_map((topic, answers) => {
    names = answers.count(answer => answer.size > 1 and has_letter(answer))
    if names * 2 > answers.size { copy topic } else { none }
  })

  Set.of(numbered.map(menu => copy menu.topic) + named).keys()
}
