# Four Buttons and Wet Gloves

`gloves` lets a deck crew work a keyboard-driven catch log from a pad with four buttons. It runs the
log on a pseudo-terminal, reads each prompt from the log's screen, and offers the answers as a short
tree. Three buttons choose, and the fourth goes back. The finished answer is typed into the log.

     Haul 1 | Weight in kg (0.5-99.9):
     [1]                [2]                [3]                [4]
     0.5 to 33.6        33.7 to 66.8       66.9 to 99.9
                                           Other…

When a haul ends, the trees are rebuilt so that common options, and numbers near recent ones, take
the fewest presses. "Other…" leads to spelling an answer, to keys such as Tab and the arrows, and to
any option that has joined a menu during the haul.

## Running it

It needs Linux. To build it and try it on the demo log, with the keys 1 to 4 as the pad:

    stet build
    tmp/main --state tmp/habits demo/catch-log tmp/catch.csv

Ctrl-C hangs up the log and quits. Otherwise it ends when the log does, with the log's exit code. Its
own options go before the log's name:

| Option | Default | What it sets |
|-|-|-|
| `--keys` | `1,2,3,4` | The keys that the pad sends, with Back last, as in `f1,f2,f3,escape` |
| `--haul-starts`, `--haul-ends` | `haul # started`, `haul # ended` | How the log's lines about a haul begin, with `#` for its number, if any. **Nothing is learned unless both match.** The status line shows whether a haul is under way |
| `--state` | `$XDG_STATE_HOME/gloves` or `~/.local/state/gloves` | The folder for what is learned |
| `--debounce` | `60ms` | A key this soon after another is ignored |
| `--enter` | `auto` | For a log that reads single keys: `auto` presses Enter if the log still seems to be waiting for it. The others are `always` and `skip` |

Prompts are read by their usual shapes, and hauls by the log's own lines, so try it on your log before
a trip. It reads menus (`1) Cod`, `a. Ling`, `[A]dd`, `HAD - Haddock`, in rows or columns), choices in a
question (`[y/N]`, `(A/B/C)`), ranges (`(0.5-60)`, `[-30..-2]`, `between 1 and 5`) and "Press Enter".
Any other question is spelled at first, and later offers the numbers or words that were usual there. A
menu that's steered by a highlight can only be worked through "Other…" and "Keys…".

Back never reaches into the log. An answer that has been sent is corrected through the log's own menus.

## What keeps its presses

**A question in other words is another question,** and so is a menu with half or more of its options
replaced. Each has paths of its own, even in mid-haul, as "Grade for cod" and "Grade for ling" do.

**An option is known by its name,** which is its label without any running total. A total is one plain
number, with or without words beside it, that stands in brackets or parentheses, or that ends the
label after a colon, a spaced dash, a row of dots or a gap between columns. Other numbers, as in
`Cod 2-4 kg` or `Cod 12`, are part of the name, so an option moves if they change. Options whose names
match, as `Box (25 kg)` and `Box (50 kg)` do, are both offered.

**Options that share a name** also show the further columns of their rows, as in "Cod gutted" and "Cod
whole". They're known and learned by those words, without any total, and keep their presses as their
look-alikes come and go. Any that would still look alike show their keys too. If the words match as
well, they're known by their keys, so renumbering them moves them.

**A range that narrows in mid-haul keeps its presses,** even through a restart. It takes those of the
first range in the haul that held it, for the same question and with the same decimal places. Numbers
that have gone aren't shown, and a button with nothing left is blank. Any other range, such as a wider
one, is a new question with paths of its own.

## How sure it is

**Proved**
- Every leaf of a tree can be reached, whatever has been learned. Each option in a menu's table of
  identities gets a leaf with its label and its key, and a range's tree has room for all of its numbers.
- The learned answers, pinned ranges and names of menu places that paths are built from stay as they
  are, until a line is taken as the end of a haul. Which option holds a place is only tested.
- During a haul, the range whose tree is borrowed is the first pinned one that holds the range asked for.
- When the prompt that's read from the screen changes, no choice stays open. A press types something
  only from an open choice, which it closes.
- Back undoes the last step of an unfinished choice, and never types anything.

**Only tested**
- Reading prompts, option names, totals and haul lines from the screen, and noticing that a prompt changed.
- That following the labels types the option or number wanted, by the same presses all haul, even as
  totals rise, options and their look-alikes come and go, ranges narrow or the power fails.
- That any two options can be told apart on the buttons, and that older saved habits open.
- That no other tree would take fewer presses for a menu, and that recent numbers are quicker.
- Typing to hotkey prompts and line editors, the pad, the display and saving.

test/deck.stet plays the built program on real terminals, with up to 20,000 options and 15 digits.
NOTES.md has the finer rules.
