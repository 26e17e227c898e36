// Lays out the pages for a prompt, by what the crew has entered there in earlier hauls.
part layouts/for_menus, layouts/for_ranges, layouts/for_lists

import ./arrangements { Arrangement }
import ./identities { Census, Identity }
import ./keyboards
import ./labels { by_identity, identities_of, is_label_for }
import ./memory { Memory }
import ./menus { Option }
import ./numbers { Range }
import ./placements { Placement, leaf_for }
import ./prompts { Prompt }
import ./sheets { Leaf, Numbers, Page, Sheet, enter, other, spell, tally }
import ./tree { Tree }
import ./ways_out { Exits }

pub type Layout { pub readonly top: Sheet, pub readonly late: List<Leaf> = [], habits: List<Text> }

// Each rule that it claims is defined in the part for that kind of prompt.
pub fn Layout.new(prompt: Prompt, edit known: Memory) -> Layout {
  claim memory.keeps_paths(old known, known)
  claim if prompt.kind is :menu(options) {
    result.offers_each(options)
      and result.has_menu_places(options, (old known).topic_for(prompt), old known, known)
  }

  claim if prompt.kind is :number(range) {
    topic = (old known).topic_for(prompt)
    result.has_range_tree(range, topic, known)
      and keeps_first_ways_out(range, prompt.ways_out(), topic, old known, known)
      and result.offers_ways_out(range, prompt.ways_out())
      and result.labels_ways_out(prompt.ways_out())
  }

  claim if prompt.kind is :open | :pause { result.types_what_it_shows(prompt.ways_out()) }

  topic = known.topic_for(prompt)

  // An older file may hold a secret.
  habits = if prompt.asks_for_secret() { List<Text>() } else { known.habits(topic) }
  named = by_identity(prompt.ways_out())
  match prompt.kind {
    :menu(options) => menu_layout(by_identity(options), topic, edit known)
    :number(offered) => {
      placed = known.place_range(topic, offered, named.keys())
      range_layout(Numbers { all: placed.range, offered }, placed.exits, named, habits)
    }
    :pause => list_layout([enter], [other], known.place_exits(topic, named.keys()), named, habits)

    // A menu with the same words may have left habits that hold more than a name.
    :open => {
      names = habits.map(habit => copy identities.name_in(habit))
      Layout { ..open_layout(known.place_exits(topic, named.keys()), named, names), habits }
    }

    // The log may only be busy, so one impatient press mustn't type anything.
    :unclear => Layout { top: evenly([other]), habits }
  }
}

pub fn Layout.sheet(self, page: Page) -> Sheet {
  match page {
    :top => @top
    :other => {
      late = Leaf { label: "New this haul…", action: :open(:late) }
      keys = Leaf { label: "Keys…", action: :open(:keys) }
      evenly([
        spell,
        keys,
        if @late.all(leaf => leaf.action is :vacant) { sheets.vacancy } else { late },
      ])
    }
    :spelling => keyboards.spelling_sheet(@habits)
    :keys => keyboards.key_sheet()
    :late => Sheet { tree: sheets.growing_tree, leaves: @late }
  }
}

// Gives each leaf a button of its own.
fn evenly(leaves: [Leaf]) -> Sheet {
  require 1 <= leaves.size <= 3

  Sheet { tree: Tree { leaf_count: leaves.size, bands: [] }, leaves }
}

spec fn types(leaf: Leaf, option: Option) -> Bool {
  leaf.label == option.label and leaf.action is :send(:line(text, _)) and text == option.key
}
