# Four Buttons and Wet Gloves

`gloves` lets a deck crew work a keyboard-driven catch log from a pad with four buttons. It runs the
log on a pseudo-terminal, reads each prompt from the log's screen, and offers the answers as a short
tree. Three buttons choose, and the fourth goes back. The finished answer is typed into the log.

     Haul 1 | Weight in kg (0.5-99.9):
     [1]                [2]                [3]                [4]
     0.5 to 33.6        33.7 to 66.8       66.9 to 99.9
                                           Other…

When a haul ends, the trees are rebuilt so that common options, and numbers near recent ones, take
the fewest presses. "Other…" leads to spelling an answer, to keys such as Tab and the arrows, and to
any option or way out that has joined a question during the haul.

## Running it

It needs Linux, with /proc. To build it and try it on the demo log, with the keys 1 to 4 as the pad:

    stet build
    tmp/main --state tmp/habits demo/catch-log tmp/catch.csv

It ends when the log does, with the log's exit code. Ctrl-C, SIGTERM or closing the terminal hangs up
the log. **The log and all that it started on its terminal then have five seconds to finish,** however
much they print. `gloves` quits as soon as they have, or else kills what's left.

Its own options go before the log's name:

| Option | Default | What it sets |
|-|-|-|
| `--keys` | `1,2,3,4` | The keys that the pad sends, with Back last, as in `f1,f2,f3,escape` |
| `--haul-starts`, `--haul-ends` | `haul # started`, `haul # ended` | How the log's lines about a haul begin, with `#` for its number, if any. **Nothing is learned unless both match.** The status line shows whether a haul is under way |
| `--state` | `$XDG_STATE_HOME/gloves` or `~/.local/state/gloves` | The folder for what is learned |
| `--debounce` | `60ms` | A key this soon after another is ignored |
| `--subject` | | More subject words, as in `tub,string`. See below |
| `--ignore` | | Words, as in `wind,gps`, from which nothing counts to the end of the line |
| `--learn`, `--by` | | Words of the questions to learn for each species, as in `grade,weight`, and of those that ask for it, as in `species`. Give both or neither |
| `--enter` | `auto` | For a log that reads single keys: `auto` presses Enter if the log still seems to be waiting for it. The others are `always` and `skip` |

Prompts are read by their usual shapes, and hauls by the log's own lines, so try it on your log before
a trip. It reads menus (`1) Cod`, `a. Ling`, `[A]dd`, `HAD - Haddock`, in rows or columns), choices in a
question (`[y/N]`, `(A/B/C)`), ranges (`(0.5-60)`, `[-30..-2]`, `between 1 and 5`) and "Press Enter".
Any other question is spelled at first, and later offers the numbers or words that were usual there. A
menu that's steered by a highlight can only be worked through "Other…" and "Keys…".

**A way out gets a button,** as "cancel" does at `Weight (0.5-99.9, 0 to cancel):`. It stands in the
question's parentheses or square brackets, alone or set off by commas or semicolons. It's a key (one
letter, a whole number or `Enter`), the word `to`, and words that have at least two letters and nothing
else. It's offered and learned with the other answers, unless its key is one of them already. A `>` with
only ways out beside it counts as a bare `>`, and they belong to the question above it. **Other wordings
have to be spelled,** as in `(1-9, 0=cancel)`, `(1-9 or 0 to cancel)` and `(* to cancel)`.

**A menu that's printed once is kept** while it's on the screen, even if its question's default, ways out
or other numbers change, as in `Fish 2 species (1-3):`. The range has to be the same. **Once a question has
had a menu, one that's printed with it later is its menu,** even if the range is wider, and even after a
restart. Numbers with no option have to be spelled.

Some shapes get the wrong buttons, and their answers have to be spelled. `Weight (kg/box):` is read as
two choices. An open question just below a numbered list is taken to be about that list. A menu is
lost if the log only prints a complaint and a bare `>`, and kept if it asks something else in the same
words, as with `Input:`.

A half-made choice is discarded if the prompt changes, or the words around it do, as when `Fish 12: Cod`
becomes `Fish 13: Cod`. Outside the question and its options, **a number counts only after `#` or a
subject word,** however near it is. Those words are fish, hook, box, no, nr, number, tag, record and
entry. So `Scale: 3.4 kg` can tick freely, but `Tub 3` can also become `Tub 4` unnoticed, unless you
pass `--subject tub`. A reading in words, such as `Wind NNE`, discards a choice when it changes, unless
you pass `--ignore wind`. That never hides a haul line, or a change in the question or its options. Both
settings take whole words of letters, in any case.

A button that's held down counts once. To tell its repeats from a press, any button that the last press
touched waits for the debounce time if it comes again within a second, and is ignored if its keys go on
for longer than that. So `--debounce` has to be longer than the gap between the pad's repeats.

**A secret is neither shown nor kept.** That's a line that the log reads with its echo off, or anything
that's spelled at a question with the word "PIN", "password" or "passcode". The log's own screen is shown
as it is, so it must not echo the secret. One that an older version saved is no longer offered at an open
question with those words, but stays in memory.json until you remove it. If it was spelled beside a `>`
with a way out, it can still be offered at a `>` that has no question.

Back never reaches into the log. An answer that has been sent is corrected through the log's own menus.

## Learning each species

With `--learn grade,weight --by species`, a halibut's weight is narrowed around other halibut's. A
question with a `--learn` word *follows*, and any other with a `--by` word *leads*. Both settings take
words as `--ignore` does. Words in brackets, a heading or the context don't count.

**The species is the last answer sent to a leading question.** An option is known by its name, so
look-alikes are one species. Any other answer is known by its text, whatever its case. After Enter alone,
a way out, a key from "Keys…" or a secret, there's none. It lasts through other questions and a restart,
until a haul begins or ends.

An answer to a following question counts for all fish, and for the species, which keeps its own last 500.
**If a species has five answers to a question when a haul ends, it gets paths of its own there,** built
from those answers alone. The status line names it while they're on offer, as in
`Haul 2 | Halibut | Weight (0.5-99.9):`. Otherwise the question has the paths for all fish. A run without
the settings has only those, but keeps what was learned for each species.

## What keeps its presses

**A question in other words is another question,** and so is a menu with half or more of its options
replaced. Each has paths of its own, even in mid-haul, as "Grade for cod" and "Grade for ling" do. A
species with paths of its own makes another question too, so the rules below hold for each species.

**An option is known by its name,** which is its label without any running total. A total is one plain
number, with or without words beside it, that stands in brackets or parentheses, or that ends the
label after a colon, a spaced dash, a row of dots or a gap between columns. Other numbers, as in
`Cod 2-4 kg` or `Cod 12`, are part of the name, so an option moves if they change. Options whose names
match, as `Box (25 kg)` and `Box (50 kg)` do, are both offered.

**Options that share a name** also show the further columns of their rows, as in "Cod gutted" and "Cod
whole". They're known and learned by those words, without any total, and keep their presses as their
look-alikes come and go. Any that would still look alike show their keys too. If the words match as
well, they're known by their keys, so renumbering them moves them.

**A range that narrows in mid-haul keeps its presses,** even through a restart. It takes those of the
first range in the haul that held it, for the same question and with the same decimal places. Numbers
that have gone aren't shown, and a button with nothing left is blank. After a press on a blank button,
pause for half a second before going on. You may then have to repeat the last press, since the presses
for a number that has gone never enter another. Any other range, such as a wider one, is a new question
with paths of its own.

**A way out moves no other answer** as it comes and goes. So one that a question didn't name when it was
first asked in the haul is behind "Other…" and "New this haul…". At an open question that has no
"Other…", it takes a spare button, or has to be spelled if there's none.

## Other limits

- A range takes the presses of the first that held it. So after `1-20` and `1-40`, `1-15` has those of
  `1-20`, and presses learned at `1-40` enter another number there.
- A range that has never had a menu only gets one that has its first and last numbers. A shorter list is
  taken for a report, and the buttons are plain numbers. One that has had a menu, even a report that was
  taken for one, can take any later report just above it for its menu.
- Where hauls aren't numbered, a report such as `Haul ended 03:00` can end one, and move the buttons.
  After a restart, so can a numbered report that asks for more than Enter between a haul's two lines.
- `Box (25 kg)` and `Box (50 kg)` are known by their keys. If the first leaves and the second takes its
  key, the presses for 25 kg enter 50 kg.
- A clock in the question itself counts as a change, so each tick discards a half-made choice.
- A filled-in default, as in `Boxes (1-40): 12`, is never erased unasked. Accept or erase it through
  "Other…" and "Keys…".
- Changing `--learn` or `--by` in mid-haul, or leaving them out, may move buttons.
- A key that's spelled at a leading menu is known by its text, so a spelled `2` isn't Halibut.
- A PIN that's chosen from a range or a menu, and not spelled, is shown and kept.
- With `--enter auto`, no Enter follows once the log has shown an echo of the answer and erased it. But
  the screen can't tell if a log takes its answer without Enter and is slow to move on, or draws the same
  form again before any echo could be seen. Such a log gets an Enter too many, so pass `--enter skip`.
- A button that's let go just as it begins to repeat counts twice.
- A reading that's taken for an option, as `GPS - 62.1N` is beside a menu, or for the question, as a line
  just above a bare `>` is, discards a choice at each tick. `--ignore` doesn't hide it.
- If a haul's end comes after the next one's start, and before that one's first real answer, it's learned
  from then. Buttons that were already shown can move.

## How sure it is

**Proved**, for calls that return. The claims about runs of presses are in src/proofs/presses.stet.
The proofs start from the prompt as it was read, and reading it is only tested. So presses are proved to
stay the same only while a prompt is taken for the same question, with the same menu or a range inside
the first.
- **Every answer can be reached.** Whatever has been learned, each option of a prompt has presses that
  type its key, and a button with its label. Each number of a range has presses that type it.
  Options are merged only if they have the same key. If a question is taken to be about the menu above
  it, no option that was found in the menu's rows is lost. The menu takes in all rows that are at most
  two lines apart, up to a block that repeats a key.
- **An option keeps its presses all haul,** they type its key, and no other option takes them. It's
  recognized by its name, by its further columns too if it has a look-alike, and by its key if those
  match. With a file from an older version, this may start only when the menu is next shown.
- **A number keeps its presses when its range narrows.** If it has gone, they type nothing before they
  meet a blank button. The one exception is a way out whose key is that number, where the wider range
  already named one with that key when it was first asked in the haul. After a blank button, presses are
  dropped until there's a pause of half a second. This leaves out a narrower range that takes its presses
  from some other, earlier range.
- **Those two rules hold for each species,** whatever fish came between: all haul, its paths for a
  question come from the same answers.
- **At a menu or a range, a way out's button types the key that was found with its words.** Each way
  out that was found there has a button, unless its key is one of the numbers, or an option's key in
  either case. At an open question the proof is weaker: it also lets a button that says "finish" type
  the word `finish`.
- Sending a way out's key at a leading question leaves no species.
- **An answer for one species changes no other species' own answers.** Answering a question that doesn't
  lead leaves the species alone, given the settings, and so does a restart. Relearning forgets it.
- **Nothing is relearned from a haul's start line until a line is taken for its end,** and what's saved
  reads back as it was. The exception is when the haul before it ends late, and is learned from then.
  Once a numbered haul has had answers, an end line with its number ends it and they're learned. One
  with another number doesn't.
- **No choice stays open** once the question, options, heading, row or context that's read from the
  screen has changed. A press that has waited moves no choice but the one that it's marked as made for.
- **The log gets what was chosen.** A press types something only by finishing an open choice, which it
  closes. What's typed is that answer's keys, in order and once. A log that sees each key may get only
  the first few, and gets no more once it's no longer taken to be asking.
- An answer that's taken for a secret adds nothing to any habits, and doesn't become the species.
- Back undoes the last step of an unfinished choice, and never types anything.

**Only tested**
- Reading the screen: which line is the question, what options a row has, whether the question is
  about the menu above it, and option names, totals, haul lines and context.
- Finding the ways out, and reading the rest of the question without them. That an open question or
  "Press Enter" offers them. Away from a menu, the presses that reach one, how few they are, and that
  they stay the same all haul, as an open question's other answers do.
- That slow presses for a number that has gone enter no other.
- Telling a report from the haul that's under way, and an echo from the log's other output. That nothing
  more is typed once an echo has been erased.
- Which earlier question or menu a prompt is taken for, even if just its ways out differ. That a
  question keeps a menu that isn't printed again, that it's known to have had one, and whether a change
  in a further column matters.
- Which questions lead or follow, which species an answer names, and that a haul's start forgets it
  while a report doesn't.
- That the answer that's sent is the one that's learned from, and that sets the species.
- That a species gets its own paths at five answers, and that they're those of its answers alone.
- Which questions ask for a secret, that it isn't shown, and that a saved one isn't offered.
- How a number is written, and the labels of ranges.
- That someone who follows the labels makes those presses, that any two options can be told apart on
  the buttons, and that any answer can be spelled.
- That memory is saved in time for a power cut, and that older saved habits open.
- That no other tree would take fewer presses for a menu, and that recent numbers are quicker.
- Telling a held button from a press, and marking each press with the prompt that was on offer.
- Telling hotkey prompts from line editors, the pad, the display and the loop that joins them.
- That quitting gives the log and all that it started time to finish, and then kills them.

test/deck.stet plays the built program on real terminals, with up to 20,000 options and 15 digits, and
test/quitting.stet quits it there.
NOTES.md has the finer rules, and REVIEWS.md the bugs that reviews have found.
