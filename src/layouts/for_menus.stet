// Lays out a menu, in the places that it has had since it was first seen in the haul.
part of layouts

// Each option has a leaf that shows its label and types its key.
spec fn Layout.offers_each(self, options: [Option]) -> Bool {
  every option in options {
    any leaf in @top.leaves + @late {
      leaf.action is :send(:line(text, _))
        and text == option.key
        and is_label_for(leaf.label, option.key, options)
    }
  }
}

// Each option has a place in the remembered menu, whose presses type its key.
spec fn Layout.has_menu_places(
  self,
  options: [Option],
  topic: Str,
  before: Memory,
  after: Memory,
) -> Bool {
  offered = identities_of(options)
  number = before.menu_number(topic, offered)
  (every option in options { offered.has(Identity(option)) })
    and memory.has_placed(before, after, number, offered)
    and after.menus.get(number) is some(menu)
    and menu.topic == topic
    and @types_keys(Arrangement(menu.first, after.habits(menu.topic)), menu.holders, offered)
}

fn menu_layout(offered: Map<Identity, Option>, topic: Str, edit known: Memory) -> Layout {
  proved require every holder, option in offered { holder.key == option.key }

  // However rare an option is, a leaf shows its label and types its key.
  claim every _, option in offered {
    (result.top.leaves + result.late).any(leaf => types(leaf, option))
  }

  // And that leaf is where the arrangement of the menu's places has the option's place.
  claim memory.has_placed(
    old known,
    known,
    (old known).menu_number(topic, offered.keys()),
    offered.keys(),
  )
  claim known.menus.get((old known).menu_number(topic, offered.keys())) is some(menu)
    and menu.topic == topic
    and result.types_keys(
      Arrangement(menu.first, known.habits(topic)),
      menu.holders,
      offered.keys(),
    )

  menu = known.place_menu(topic, offered.keys())
  census = Census(menu.holders)
  leaves = menu.holders.map(holder => option_leaf(offered, holder, census))
  prove every holder, option in offered {
    leaves.has(option_leaf(offered, holder, census))
      and types(option_leaf(offered, holder, census), option)
  }

  placed_layout(leaves, menu.first, known.habits(topic))
}

// `places` names the first of the leaves. The rest joined later.
fn placed_layout(leaves: [Leaf], places: [Text], habits: [Text]) -> Layout {
  require places.size <= leaves.size
  claim every leaf in leaves { (result.top.leaves + result.late).has(leaf) }
  claim every place, leaf in leaves {
    if leaf.action is :send(:line(key, _)) {
      result.types_at(Arrangement(places, habits), place, key)
    }
  }

  Arrangement { tree: shape, order } = Arrangement(places, habits)
  top = order.map(place => if place < places.size { leaves[place] } else { other })
  Layout { top: Sheet { tree: shape, leaves: top }, late: leaves[places.size..], habits }
}

fn option_leaf(offered: Map<Identity, Option>, holder: Identity, census: Census) -> Leaf {
  option = offered.get(holder) else return sheets.vacancy
  Leaf { label: option.label, action: :send(:line(option.key, census.habit(holder))) }
}

// The same for each of `holders` that's on offer.
pub spec fn Layout.types_keys(
  self,
  arrangement: Arrangement,
  holders: [Identity],
  offered: [Identity],
) -> Bool {
  every place, holder in holders {
    if offered.has(holder) { @types_at(arrangement, place, holder.key) }
  }
}

// Whether the presses that `arrangement` has for `place` lead to a leaf that types `key`.
pub spec fn Layout.types_at(self, arrangement: Arrangement, place: Int, key: Str) -> Bool {
  (on_top, late) = (arrangement.leaf_for(place), place - (arrangement.order.size - 1))
  leaf = if late < 0 { @top.leaves.get(on_top) } else { @late.get(late) }
  identical(@top.tree, arrangement.tree)
    and @top.numbers is none
    and (late < 0 or @opens_other(on_top))
    and leaf?.action is some(:send(:line(text, _)))
    and text == key
}

pub spec fn Layout.opens_other(self, leaf: Int) -> Bool {
  @top.numbers is none and @top.leaves.get(leaf) is some(opener) and opener.action is :open(:other)
}
