// Places the ways out of a question that isn't a menu. Its Exits have a place for each one that it
// has named in this haul, and none of them may move another answer as it comes and goes.
import ./identities { Identity }
import ./menus { Option }
import ./sheets { Leaf, vacancy }
import ./ways_out { Exits }

// A place keeps its leaf all haul, so that those after it keep their presses. That leaf is a
// vacancy while the place is empty, or while its way out is a stand-in.
pub data Placement {
  // The leaves that the top page's tree was built to hold.
  on_top: List<Leaf>,

  // Ways out that take over the leaf of a number or a word that's typed with the same key.
  stand_ins: List<Option>,

  // The leaves of all the other places, in order.
  late: List<Leaf>,
}

// `held` is the way out in each place, and `on_top` is the places that the tree holds.
pub fn Placement.new(held: [Option?], on_top: [Size], stands_in: fn(Option) -> Bool) -> Placement {
  // No way out is lost, and nothing else is offered.
  claim every way_out in held {
    if way_out is some(it) {
      result.stand_ins.has(it) or (result.on_top + result.late).has(leaf_for(it))
    }
  }

  claim every it in result.stand_ins { held.has(it) and stands_in(it) }
  claim every leaf in result.on_top + result.late {
    leaf == vacancy or any way_out in held { leaf == leaf_for(way_out) }
  }

  var stand_ins = List<Option>(), late = List<Leaf>()
  for place, way_out in held {
    invariant every done in 0..place {
      if held[done] is some(it) {
        on_top.has(done) or stand_ins.has(it) or late.has(leaf_for(it))
      }
    }

    if on_top.has(place) { continue }

    if way_out is some(it) and stands_in(it) {
      stand_ins.push(it)
      late.push(vacancy)
    } else {
      late.push(leaf_for(way_out))
    }
  }

  Placement { on_top: on_top.map(place => leaf_for(held[place])), stand_ins, late }
}

// A way out is learned by its key, as it was when it had to be spelled.
pub fn leaf_for(way_out: Option?) -> Leaf {
  Option { key, label, .. } = way_out else return vacancy
  Leaf { label, action: :send(:line(key, key)) }
}

// The way out in each place, of those that are `named` now. A place is empty if its way out has
// gone, or if the question offers its key anyway.
pub fn held(
  exits: Exits,
  named: Map<Identity, Option>,
  is_offered: fn(Str) -> Bool,
) -> List<Option?> {
  exits.occupants(named.keys()).map(occupant => {
    way_out = try named.get(try occupant)
    if is_offered(way_out.key) { none } else { copy way_out }
  })
}

// The places that the tree holds. They're those of the `first` keys, which the question began the
// haul with, unless it offered them anyway.
pub fn places_on_top(first: [Text], is_offered: fn(Str) -> Bool) -> List<Size> {
  List.filled_by(first.size, place => Size(place)).filter(place => not is_offered(first[place]))
}
