// Gives options the labels that their buttons show, so that no two look alike.
import ./identities { Identity }
import ./menus { Option }
import ./sheets { other }
import ./totals { name_of }

// What a menu's options hold their places by.
pub fn identities_of(options: [Option]) -> List<Identity> { by_identity(options).keys() }

// Gives each option the label that its button shows. Two are only merged if they have the same key.
pub fn by_identity(options: [Option]) -> Map<Identity, Option> {
  claim every option in options { result.get(Identity(option))?.key == option.key }
  claim every holder, option in result { holder.key == option.key }
  claim every _, shown in result { is_label_for(shown.label, shown.key, options) }

  var labeled = Map<Identity, Option>()
  for at, label in button_labels(options) {
    invariant every holder, option in labeled { holder.key == option.key }
    invariant every _, shown in labeled { is_label_for(shown.label, shown.key, options) }
    invariant every option in options[..at] { labeled.has(Identity(option)) }

    labeled[Identity(options[at])] = Option { key: options[at].key, label }
  }

  labeled
}

pub spec fn is_label_for(label: Str, key: Str, options: [Option]) -> Bool {
  any option in options { option.key == key and label.contains(option.label) }
}

// Options that share a name show their further columns, and those that would still look alike show
// their keys too.
fn button_labels(options: [Option]) -> List<Text> {
  claim result.size == options.size
  claim every at, option in options { result[at].contains(option.label) }

  names = counts_of(options.map(option => name_of(option.label)))
  labels = options.map(option => {
    is_alone = names.get(name_of(option.label)) == 1
    if is_alone { copy option.label } else { ([option.label] + option.columns).join(" ") }
  })

  shown = counts_of(labels + [other.label])
  List.filled_by(labels.size, at => {
    if shown.get(labels[at]) == 1 {
      copy labels[at]
    } else {
      menus.keyed(options[at].key, labels[at])
    }
  })
}

fn counts_of(texts: [Text]) -> Map<Text, Int> {
  var counts = Map<Text, Int>()
  for text in texts { counts.increment(text) }
  counts
}
