// Lays out the pages for a prompt, by what the crew has entered there in earlier hauls.
part layouts/for_menus, layouts/for_ranges, layouts/for_lists

import ./arrangements { Arrangement }
import ./identities { Census, Identity }
import ./keyboards
import ./labels { by_identity, identities_of, is_label_for }
import ./memory { Memory }
import ./menus { Option }
import ./numbers { Range }
import ./placements { Placement, leaf_for }
import ./prompts { Prompt }
import ./sheets { Leaf, Numbers, Page, Sheet, enter, other, spell, tally }
import ./tree { Tree }
import ./ways_out { Exits }

pub type Layout { pub readonly top: Sheet, pub readonly late: List<Leaf> = [], habits: List<Text> }

pub fn Layout.new(prompt: Prompt, edit known: Memory) -> Layout {
  claim memory.keeps_paths(old known, known)

  // Each option of a menu has a leaf that shows its label and types its key.
  claim if prompt.kind is :menu(options) {
    every option in options {
      any leaf in result.top.leaves + result.late {
        leaf.action is :send(:line(text, _))
          and text == option.key
          and is_label_for(leaf.label, option.key, options)
      }
    }
  }

  // And it has a place in the menu's pin, whose presses type that key.
  claim if prompt.kind is :menu(options) {
    offered = identities_of(options)
    number = (old known).pin_number((old known).topic_for(prompt), offered)
    (every option in options { offered.has(Identity(option)) })
      and memory.has_pinned(old known, known, number, offered)
      and known.pins.get(number) is some(pin)
      and pin.topic == (old known).topic_for(prompt)
      and result.types_keys(Arrangement(pin.first, known.habits(pin.topic)), pin.holders, offered)
  }

  // A range's tree is that of its pin.
  claim if prompt.kind is :number(offered) {
    topic = (old known).topic_for(prompt)
    result.top.numbers is some(numbers)
      and numbers.offered == offered
      and result.top.tree.leaf_count > numbers.all.count()
      and if known.tracker.haul() is not none {
        known.ranges.first_where(it => it.holds(topic, offered)) is some(pin)
          and numbers.all == pin.range
          and (every way_out in numbers.stand_ins { pin.exits.first.has(way_out.key) })
          and identical(
            result.top.tree,
            numbers_tree(pin.range, pin.exits.first, known.habits(topic)),
          )
      }
  }

  // A pin begins only with ways out that its question named when it was first asked.
  claim if prompt.kind is :number(offered) and known.tracker.haul() is not none {
    topic = (old known).topic_for(prompt)
    known.ranges.first_where(it => it.holds(topic, offered)) is some(pin)
      and match (old known).ranges.first_where(it => it.holds(topic, offered)) {
        some(earlier) => pin.exits.first == earlier.exits.first
        none => every key in pin.exits.first {
          any way_out in prompt.ways_out() { way_out.key == key }
        }
      }
  }

  // At a range, each way out is one of the numbers, or has a leaf that types its key.
  claim if prompt.kind is :number(range) {
    every way_out in prompt.ways_out() {
      range.writes(way_out.key) or result.has_way_out(way_out.key)
    }
  }

  // And whatever is offered beside the numbers shows the words that the question has for its key.
  claim if prompt.kind is :number(_) {
    (every leaf in result.top.leaves + result.late {
      if leaf.action is :send(answer) {
        answer is :line(key, _) and is_label_for(leaf.label, key, prompt.ways_out())
      }
    })
      and result.top.numbers is some(numbers)
      and every shown in numbers.stand_ins {
        is_label_for(shown.label, shown.key, prompt.ways_out())
      }
  }

  // The same at other questions, which also offer Enter and words that are typed as they're shown.
  claim if prompt.kind is :open | :pause {
    every leaf in result.top.leaves + result.late {
      if leaf.action is :send(:line(key, _)) {
        leaf == enter or leaf.label == key or is_label_for(leaf.label, key, prompt.ways_out())
      }
    }
  }

  topic = known.topic_for(prompt)

  // An older file may hold a secret.
  habits = if prompt.asks_for_secret() { List<Text>() } else { known.habits(topic) }
  named = by_identity(prompt.ways_out())
  match prompt.kind {
    :menu(options) => menu_layout(by_identity(options), topic, edit known)
    :number(offered) => {
      pin = known.pin_range(topic, offered, named.keys())
      range_layout(Numbers { all: pin.range, offered }, pin.exits, named, habits)
    }
    :pause => list_layout([enter], [other], known.pin_exits(topic, named.keys()), named, habits)

    // A menu with the same words may have left habits that hold more than a name.
    :open => {
      names = habits.map(habit => copy identities.name_in(habit))
      Layout { ..open_layout(known.pin_exits(topic, named.keys()), named, names), habits }
    }

    // The log may only be busy, so one impatient press mustn't type anything.
    :unclear => Layout { top: evenly([other]), habits }
  }
}

pub fn Layout.sheet(self, page: Page) -> Sheet {
  match page {
    :top => @top
    :other => {
      late = Leaf { label: "New this haul…", action: :open(:late) }
      keys = Leaf { label: "Keys…", action: :open(:keys) }
      evenly([
        spell,
        keys,
        if @late.all(leaf => leaf.action is :vacant) { sheets.vacancy } else { late },
      ])
    }
    :spelling => keyboards.spelling_sheet(@habits)
    :keys => keyboards.key_sheet()
    :late => Sheet { tree: sheets.growing_tree, leaves: @late }
  }
}

// Gives each leaf a button of its own.
fn evenly(leaves: [Leaf]) -> Sheet {
  require 1 <= leaves.size <= 3

  Sheet { tree: Tree { leaf_count: leaves.size, bands: [] }, leaves }
}

spec fn types(leaf: Leaf, option: Option) -> Bool {
  leaf.label == option.label and leaf.action is :send(:line(text, _)) and text == option.key
}
