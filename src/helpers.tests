// Helpers that several modules' tests share.
import ./choices { Button }
import ./contexts { Learning, Vocabulary, Words }
import ./tree { Tree }

pub fn depth_of(tree: Tree, leaf: Int) -> Int { parts_to(tree, leaf).size }

pub fn parts_to(tree: Tree, leaf: Int) -> List<Int> {
  var span = tree.root(), taken = List<Int>()
  while span.size() > 1 {
    parts = tree.split(span)
    at = parts.find_where(part => part.has(leaf)) else panic("no part has the leaf")
    taken.push(at)
    span = parts[at]
  }

  taken
}

// Returns the button that someone would press who wants this label, or this number.
pub fn button_for(labels: [List<Text>], wanted: Str) -> Button? {
  Button.all[try labels.find_where(shown => shown.any(label => leads_to(label, wanted)))]
}

fn leads_to(label: Str, wanted: Str) -> Bool {
  (low, some(high)) = label.cut_text(" to ") else return label == wanted
  number = wanted.to_float() else return false
  low.to_float() is some(from) and high.to_float() is some(to) and from <= number <= to
}

// What `--learn grade,weight --by species` says.
pub fn by_species() -> Vocabulary {
  Vocabulary { learning: Learning { following: words("grade,weight"), leading: words("species") } }
}

fn words(text: Str) -> Words { Words.parse(text) else panic("bad words") }
