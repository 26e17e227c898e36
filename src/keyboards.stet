// The two sheets that stand in for a keyboard: one spells an answer, and one sends a single key.
import unicode
import extra/tui
import ./sheets { Leaf, Sheet, enter }

// ASCII, and the Latin-1 letters that North Atlantic names need.
const alphabet: List<Char> = List
  .filled_by(256, code => Char(u8(code)))
  .filter(char => char is ' '..='~' or (char >= 'À' and unicode.is_letter(char)))

// How often a character is taken to be used before anything is learned.
table head_start(char: Char) -> Size {
  '0'..='9' or '.'        => 12
  'a'..='z' or ' ' or '-' => 2
  'A'..='Z'               => 1
  else                    => 0
}

pub fn spelling_sheet(habits: [Text]) -> Sheet {
  used = habits.join("")
  leaves = alphabet.map(char => Leaf {
    label: if char == ' ' { "Space" } else { "{char}" },
    action: :spell(char),
  })

  tallies = alphabet.map(char => Size(head_start(char) + used.count("{char}")))

  // This much weight always gives Done a button of its own.
  Sheet.ranked(
    [Leaf { label: "Done", action: :send_spelling }] + leaves,
    [Size(tallies.sum())] + tallies,
  )
}

// For a screen that's steered by keys, and not by typing a line.
pub fn key_sheet() -> Sheet {
  common: List<tui.Key> = [:down, :up, :tab, :escape]
  rare: List<tui.Key> = [:char(' '), :left, :right, :backspace, :page_down, :page_up]
  keys = common + rare + List.filled_by(12, at => tui.Key.function(at + 1))
  leaves = keys.map(key => Leaf { label: "{tui.Keystroke { key }}", action: :send(:key(key)) })
  tallies = keys.map(key => Size(if common.has(key) { 1 } else { 0 }))
  Sheet.ranked([enter] + leaves, [Size(common.size)] + tallies)
}
