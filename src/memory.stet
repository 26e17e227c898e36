// What the crew usually enters. Button paths come from `learned`, `menus`, `ranges` and `exits`
// alone. During a haul, the first is frozen, and the others only gain places and follow their
// options. The species only says which topic to look up in them.
import json { Json }
import xxh
import ./fish { Species }
import ./hauls { Marker, Tracker }
import ./identities { Census, Identity }
import ./numbers { Range }
import ./older_files
import ./prompts { Prompt }
import ./ways_out { Exits }

// Few enough that the buttons follow a change of ground.
const answers_kept = 500

const answers_for_own_paths = 5

// A menu's places by name: those that it had when it was first seen in this haul, and those that
// have been added since. Options that come and go then can't move the others.
pub data MenuPlaces {
  topic: Text,
  first: List<Text>,
  late: List<Text> = [],

  // The option in each of those places, as it was last seen.
  holders: List<Identity> = [],

  // A fingerprint of each set of options that has been shown in those places.
  showings: List<u64> = [],
}

// Ways out come and go, and many menus share them, so they don't say which menu this is.
fn without_ways_out(options: [Identity]) -> List<Identity> {
  options.filter(option => not option.is_way_out)
}

// It's the same in whatever order the options come.
fn fingerprint(options: [Identity]) -> u64 {
  listed = without_ways_out(options)
  census = Census(listed)
  xxh.xxh64(listed.map(option => census.habit(option)).sorted().join("\r"))
}

// Only one from an older file hasn't, until it's shown again.
pub fn MenuPlaces.has_holders(self) -> Bool { @holders.size == @first.size + @late.size }

// Its holders, with each that's among these options as it is there.
fn MenuPlaces.holders_given(self, options: [Identity]) -> List<Identity> {
  claim result.size == @first.size + @late.size

  if @has_holders() { return identities.follow(@holders, options) }

  identities.follow(older_files.holders_of(@first + @late, options), options)
}

// Many menus may share a question such as "Choice:", so they're told apart by their options. A
// look-alike that joined later counts as one of the first.
fn MenuPlaces.is_for(self, options: [Identity]) -> Bool {
  holders = @holders_given(options)
  first = without_ways_out(holders[..@first.size])
  (offered, names) = (Set.of(options), Set.of(first.map(holder => holder.name)))
  common = holders.count(holder => offered.has(holder) and names.has(holder.name))
  common >= min(first.size, offered.size) or common * 2 > max(first.size, offered.size)
}

fn MenuPlaces.has_places_for(self, options: [Identity]) -> Bool {
  Set.of(@holders_given(options)).has_all(Set.of(options))
}

// A range that was offered in this haul. Narrower ones for the same question borrow its tree.
pub data RangePlaces { topic: Text, range: Range, exits: Exits = Exits {} }

pub fn RangePlaces.holds(self, topic: Str, range: Range) -> Bool {
  @topic == topic and @range.holds(range)
}

// This is what's saved today. older_files.stet lists the earlier forms.
pub type Memory {
  pub readonly tracker: Tracker = Tracker {},

  // Each topic's answers, oldest first, as they stood when the last haul ended.
  pub readonly learned: Map<Text, List<Text>> = Map(),
  pub readonly menus: List<MenuPlaces> = [],
  pub readonly ranges: List<RangePlaces> = [],

  // By topic, for the questions in this haul that were neither menus nor ranges.
  pub readonly exits: Map<Text, Exits> = Map(),

  // The topics of the questions that have had a printed menu, in any haul.
  pub readonly had_menus: List<Text> = [],

  // The same as `learned`, but up to date.
  gathered: Map<Text, List<Text>> = Map(),

  // It's forgotten whenever the tracker's `current` changes.
  last_species: Species? = none,
}
  claim every method except [track_haul_and_relearn] { keeps_paths(old self, self) }
  claim every method except [track_haul_and_relearn, note_answered] {
    has_same_species(old self, self)
  }

pub Memory is Json {
  is_saved = true
  menus as "pins"  // Saved files have its earlier name.
}

// What's saved reads back as it was, so a restart moves nothing.
pub proof fn saved_memory_reads_back(known: Memory) {
  claim identical(json.decode_saved<Memory>(json.encode(known)), known)

  maps_go_by_entries()
}

pub spec fn keeps_paths(before: Memory, after: Memory) -> Bool {
  identical(after.learned, before.learned)
    and after.ranges.size >= before.ranges.size
    and (every at, placed in before.ranges { keeps_range(placed, after.ranges[at]) })
    and (every topic, exits in before.exits {
      after.exits.get(topic) is some(later) and ways_out.keeps_places(exits, later)
    })
    and after.menus.size >= before.menus.size
    and every at, menu in before.menus { keeps_places(menu, after.menus[at]) }
}

pub spec fn keeps_range(before: RangePlaces, after: RangePlaces) -> Bool {
  after.topic == before.topic
    and after.range == before.range
    and ways_out.keeps_places(before.exits, after.exits)
}

pub spec fn keeps_places(before: MenuPlaces, after: MenuPlaces) -> Bool {
  after.topic == before.topic
    and after.first == before.first
    and after.late.size >= before.late.size
    and (every slot, name in before.late { after.late[slot] == name })
    and if before.has_holders() {
      after.has_holders() and identities.keeps_holders(before.holders, after.holders)
    }
}

// So whatever methods are called in a haul, its last memory keeps the paths of its first.
pub proof fn paths_stay_kept(first: Memory, second: Memory, third: Memory) {
  require keeps_paths(first, second), keeps_paths(second, third)
  claim keeps_paths(first, third)
}

pub spec fn has_same_species(one: Memory, other: Memory) -> Bool {
  one.species()?.key() == other.species()?.key()
}

// Whatever fish came between, a species has the same topic for a question all haul.
pub proof fn topics_stay_put(before: Memory, first: Prompt, after: Memory, second: Prompt) {
  require keeps_paths(before, after), has_same_species(before, after)
  require second.role == first.role, second.question.habit_topic() == first.question.habit_topic()
  require second.question.topic() == first.question.topic()
  claim after.topic_for(second) == before.topic_for(first)
}

pub fn Memory.new() -> Memory { Memory {} }

pub fn Memory.note_restart(edit self) {
  @last_species = @species()
  @tracker.note_restart()
  if @had_menus.is_empty() {
    @had_menus = older_files.topics_with_menus(@menus, @gathered)
  }
}

// Another haul's start line only hides the species at first, since it may be part of a report.
pub fn Memory.species(self) -> Species? {
  if @tracker.haul() == @tracker.current { @last_species } else { none }
}

// The species, if it has paths of its own for this prompt.
pub fn Memory.species_for(self, prompt: Prompt) -> Species? {
  if prompt.role is not :follows { return none }
  species = try @species()
  answers = try @learned.get(species.topic(prompt))
  if answers.size >= answers_for_own_paths { species } else { none }
}

// The topic that this prompt's paths come from.
pub fn Memory.topic_for(self, prompt: Prompt) -> Text {
  @species_for(prompt)?.topic(prompt) else prompt.question.habit_topic()
}

pub fn Memory.note_asked(edit self, prompt: Prompt) {
  if prompt.role is :leads { @last_species = @last_species?.as_shown_in(prompt) }
  if prompt.has_printed_menu() { @had_menus.push_unique(prompt.question.topic()) }
}

pub fn Memory.habits(self, topic: Str) -> List<Text> { copy (@learned.get(topic) else return []) }

// Notes that the crew typed `text`. `habit` is what to learn from that, if anything may be kept.
pub fn Memory.note_answered(edit self, prompt: Prompt, text: Str, habit: Text?) {
  claim if habit is none {
    identical(@gathered, old @gathered)
      and (@last_species is none or @last_species == old @last_species)
  }

  claim if prompt.role is :follows | :neither { @species() == (old self).species() }
  claim every way_out in prompt.ways_out() {
    if prompt.role is :leads and text == way_out.key { @species() is none }
  }

  // No other species gains or loses an answer.
  claim every other: Species {
    every asked: Prompt {
      other.key() == (old self).species()?.key()
        or @gathered.get(other.topic(asked)) == (old @gathered).get(other.topic(asked))
    }
  }

  @record(prompt.question.habit_topic(), habit, text == "")
  match prompt.role {
    :leads => @last_species = Species.of_answer(prompt, text, habit)
    :follows => if @species() is some(species) { @record(species.topic(prompt), habit, text == "") }
    :neither => {}

    // It may have been another species, which a later run mustn't take for this one.
    :unknown => @last_species = none
  }
}

// Counts an answer for one topic. At a menu, Enter alone may have a name for its habit.
pub fn Memory.record(edit self, topic: Str, habit: Text?, is_enter: Bool = false) {
  claim (@tracker.current is none) == ((old @tracker).haul() is none)
  claim if habit is none { identical(@gathered, old @gathered) }
  claim every other: Text {
    other == topic or @gathered.get(other) == (old @gathered).get(other)
  }

  haul = @tracker.current
  @tracker.note_answer(may_turn_page: is_enter or habit is none or habit == "")
  if @tracker.current != haul { @last_species = none }
  answer = habit else return
  edit answers = @gathered.get_or_insert(topic, [])
  answers.push(answer)
  if answers.size > answers_kept { _ = answers.remove(0) }
}

// Takes a haul line, and relearns if it ends the haul. Nothing is relearned anywhere else.
pub fn Memory.track_haul_and_relearn(edit self, marker: Marker) {
  claim keeps_paths(old self, self)
    or (marker is :ended(_) and old @tracker.current is not none and @tracker.current is none)
    or (old @tracker.haul() is none and identical(@learned, old @learned))
  claim if (old @tracker).unanswered() is some(haul) and haul.outlasts(marker) {
    @tracker.unanswered() == haul
  }

  claim if marker is :ended(some(given)) and (old @tracker.current)?.number is some(own) {
    (@tracker.current is none) == (given == own)
  }

  claim if old @tracker.current is not none and @tracker.current is none {
    identical(@learned, old @gathered) and @species() is none
  }

  is_starting = marker is :started(_) and @tracker.haul() is none
  has_ended = @tracker.note(marker)
  if has_ended {
    @learned = @gathered
    @last_species = none
  }

  if is_starting or has_ended {
    @menus = []
    @ranges = []
    @exits = Map()
  }
}

// Returns the range whose tree this one is offered on, which is the first in the haul to hold it.
// `named` is the question's ways out.
pub fn Memory.place_range(edit self, topic: Str, range: Range, named: [Identity]) -> RangePlaces {
  claim result.holds(topic, range) and result.exits.has_all(named)
  claim if @tracker.haul() is not none {
    @ranges.first_where(it => it.holds(topic, range)) == result
      and match (old @ranges).first_where(it => it.holds(topic, range)) {
        some(earlier) => result.exits.first == earlier.exits.first
        none => result.exits.first == named.map(way_out => way_out.key)
      }
  }

  fresh = RangePlaces { topic, range, exits: Exits(named) }
  if @tracker.haul() is none { return fresh }
  if @ranges.find_where(it => it.holds(topic, range)) is some(at) {
    @ranges[at].exits = @ranges[at].exits.admitting(named)
    return @ranges[at]
  }

  @ranges.push(fresh)
  fresh
}

// Returns the places for the ways out of a question that's neither a menu nor a range.
pub fn Memory.place_exits(edit self, topic: Str, named: [Identity]) -> Exits {
  claim result.has_all(named)
  claim if @tracker.haul() is not none { @exits.get(topic) == result }

  if @tracker.haul() is none { return Exits(named) }
  exits = @exits.get(topic)?.admitting(named) else Exits(named)
  @exits[topic] = exits
  exits
}

// Which of `menus` is this menu's, or their size if it has none yet. An earlier one may come to
// resemble it as options join, so the one that has shown these very options goes first.
pub fn Memory.menu_number(self, topic: Str, options: [Identity]) -> Size {
  claim result == @menus.size or @menus.get(result)?.topic == topic

  listed = without_ways_out(options)
  census = Census(listed)
  places = listed.map(option => census.place(option))
  showing = fingerprint(options)
  @menus.find_where(it => it.topic == topic and it.showings.has(showing))
    else @menus.find_where(it => it.topic == topic and older_files.began_with(it, places))
    else @menus.find_where(it => it.topic == topic and it.has_places_for(listed))
    else @menus.find_where(it => it.topic == topic and it.is_for(listed))
    else @menus.size
}

// Whether each option has a place in this menu, which is its old one if it can be recognized.
pub spec fn has_placed(before: Memory, after: Memory, number: Int, options: [Identity]) -> Bool {
  after.menus.get(number) is some(menu)
    and menu.has_holders()
    and (every option in options { menu.holders.has(option) })
    and if before.menus.get(number) is some(earlier) and earlier.has_holders() {
      identities.follows(earlier.holders, options, menu.holders)
    }
}

// Returns the places of a menu with these options, where each of them has one.
pub fn Memory.place_menu(edit self, topic: Str, options: [Identity]) -> MenuPlaces {
  claim result.topic == topic and @menus.get((old self).menu_number(topic, options)) == result
  claim has_placed(old self, self, (old self).menu_number(topic, options), options)

  census = Census(options)
  at = @menu_number(topic, options)
  if at == @menus.size {
    fresh = MenuPlaces {
      topic,
      first: options.map(option => census.place(option)),
      holders: options,
      showings: [fingerprint(options)],
    }

    @menus.push(fresh)
    return fresh
  }

  holders = @menus[at].holders_given(options)
  placed = Set.of(holders)
  joined = options.filter(option => not placed.has(option))
  @menus[at].late.extend(joined.map(option => census.place(option)))
  @menus[at].holders = holders + joined
  @menus[at].showings.push_unique(fingerprint(options))
  @menus[at]
}
