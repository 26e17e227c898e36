// Decides which presses lead to each of a menu's places. It's told only their names and the habits,
// so nothing that happens to the options in them can move one.
import ./identities
import ./older_files
import ./ranking
import ./sheets
import ./tree { Tree }

// The top page of a menu. `order` has each leaf's place, where the one after the last is "Other…".
pub data Arrangement { tree: Tree, order: List<Size> }

pub fn Arrangement.new(places: [Text], habits: [Text]) -> Arrangement {
  claim result.tree.leaf_count == result.order.size and result.order.size == places.size + 1
  claim every place in 0..=places.size { result.order.has(place) }

  by_name = List.filled_by(places.size, at => Size(at)).sorted_by(at => places[at][..])
  tallies = place_tallies(by_name.map(at => places[at]), habits)
  ranked = ranking.rank(by_name + [places.size], tallies + [0])
  Arrangement {
    tree: Tree { leaf_count: ranked.items.size, bands: ranked.bands },
    order: ranked.items,
  }
}

// The leaf for one of the first places, or "Other…" for one that was added since.
pub spec fn Arrangement.leaf_for(self, place: Int) -> Int {
  @order.find_where(it => it == min(place, @order.size - 1)) else 0
}

// A later place is behind "New this haul…", which is the third button after "Other…".
pub spec fn Arrangement.presses_for(self, place: Int) -> [Int] {
  late = place - (@order.size - 1)
  on_top = @tree.route_to(@leaf_for(place))
  if late < 0 { on_top } else { on_top + [2] + sheets.growing_tree.route_to(late) }
}

// A habit that's just a name counts for every option with that name.
fn place_tallies(places: [Text], habits: [Text]) -> List<Size> {
  claim result.size == places.size

  names = Set.of(places.map(place => copy identities.name_in(place)))
  chosen = habits.map(habit => older_files.habit_among(names, habit))
  places.map(place => {
    name = identities.name_in(place)
    chosen.count(habit => habit == place or habit == name)
  })
}
