# Four Buttons and Wet Gloves

`gloves` lets a deck crew work a keyboard-driven catch log from a pad with four buttons. It runs the
log on a pseudo-terminal, reads each prompt from the log's screen, and offers the answers as a short
tree. Three buttons choose, and the fourth goes back. The last press types the answer into the log.

     Haul 1 | Weight in kg (0.5-99.9):
     [1]                [2]                [3]                [4]
     0.5 to 33.6        33.7 to 66.8       66.9 to 99.9
                                           Other…

When a haul ends, the trees are rebuilt so that common options, and numbers near recent ones, take
the fewest presses. It has to guess what a screen means, and some logs mislead it. So read the
[limits](#limits), and try it on your own log before a trip.

## Logging a fish

You need Linux, with /proc, and `stet`. In a terminal of at least 80 by 24, build the program and start
it on the demo log, with nothing learned:

    stet build
    rm -rf tmp/habits tmp/catch.csv
    tmp/main --state tmp/habits demo/catch-log tmp/catch.csv

The keys 1 to 4 stand for the pad, and 4 is Back. Wait for each question's buttons to appear, and then
make these presses, one at a time:

| At the question | Press | To choose |
|-|-|-|
| `Choice:` | 1 | Begin haul |
| `Choice:` | 1 | Add fish |
| `Species (1-15):` | 1, 3 | Cod |
| `Grade (A/B/C):` | 2 | B |
| `Weight in kg (0.5-99.9):` | 1, 1, 2, 1, 1, 3 | 4.5 |

The log says `Logged Cod, grade B, 4.5 kg`. Press Ctrl-C to quit, and look at the record, which has the
haul, the species, the grade and the weight:

    $ cat tmp/catch.csv
    1,Cod,B,4.5

"Other…" leads to spelling an answer, to keys such as Tab and the arrows, and to "New this haul…", which
has any option that has joined the question during the haul. Back never reaches into the log, so correct
an answer that has been sent through the log's own menus.

## Setting it up for your log

Put your log's command in place of the demo's. The program's own options go before it:

| Option | Default | What it sets |
|-|-|-|
| `--keys` | `1,2,3,4` | These are the keys that the pad sends, with Back last, as in `f1,f2,f3,escape`. |
| `--debounce` | `60ms` | A key this soon after another is ignored. It has to be longer than the gap between a held button's repeats. |
| `--haul-starts`, `--haul-ends` | `haul # started`, `haul # ended` | The log's lines about a haul begin with these words, where `#` is its number, if any. **Nothing is learned unless both match.** The status line shows whether a haul is under way. |
| `--state` | `$XDG_STATE_HOME/gloves` or `~/.local/state/gloves` | What's learned is saved in this folder, as memory.json. |
| `--enter` | `auto` | If the log reads single keys, `auto` presses Enter when it still seems to be waiting for it. The other choices are `always` and `skip`. |
| `--subject` | | A number after one of these words, as in `tub,string`, says what a question is about. |
| `--ignore` | | From one of these words on, as in `wind,gps`, a change in a line discards no choice. |
| `--learn`, `--by` | | Questions with a `--learn` word, as in `grade,weight`, are learned for each species. Those with a `--by` word, as in `species`, ask for it. Give both or neither. |

The last three rows take whole words of letters, in any case.

`gloves` ends when the log does, with the log's exit code. Ctrl-C, SIGTERM or closing the terminal hangs
up the log. The log and all that it started on its terminal then have five seconds to finish, however
much they print. `gloves` quits as soon as they have, or else kills what's left.

The next four sections say what it does with most logs. The [limits](#limits) are their exceptions.

### What it reads

It reads menus (`1) Cod`, `a. Ling`, `[A]dd` or `HAD - Haddock`, in rows or columns), choices in a
question (`[y/N]`, `(A/B/C)`), ranges (`(0.5-60)`, `[-30..-2]`, `between 1 and 5`) and "Press Enter". Any
other question is *open*. Its answer is spelled at first, and later it offers the numbers or words that
were usual there.

A *way out*, such as "cancel" in `Weight (0.5-99.9, 0 to cancel):`, is offered and learned with the other
answers, unless its key is one of them already. It has to stand in the question's parentheses or square
brackets, alone or set off by commas or semicolons. It's a key (one letter, a whole number or `Enter`),
the word `to`, and words that have at least two letters and nothing else. A `>` with only ways out beside
it counts as a bare `>`, and they belong to the question above it.

A menu that's printed once is kept while it's on the screen, even if its question's default, ways out
or other numbers change, as in `Fish 2 species (1-3):`. The range has to be the same. Once a question has
had a menu, a list that's printed with it later is its menu, even if the range is wider, and even after a
restart.

A *secret* is a line that the log reads with its echo off, or anything that's spelled at a question with
the word "PIN", "password" or "passcode". `gloves` neither shows nor keeps it.

### When a press counts

A half-made choice is discarded if the prompt changes, or the words around it do, as when `Fish 12: Cod`
becomes `Fish 13: Cod`. Outside the question and its options, a number counts only after `#` or a subject
word. Those words are fish, hook, box, no, nr, number, tag, record and entry. So `Scale: 3.4 kg` can tick
freely, but `Tub 3` can also become `Tub 4` unnoticed, unless you pass `--subject tub`. A reading in words,
such as `Wind NNE`, discards a choice when it changes, unless you pass `--ignore wind`. That never hides a
haul line, or a change in the question or its options.

A button that's held down counts once. To tell its repeats from a press, any button that the last press
touched waits for the debounce time if it comes again within a second. It's ignored if its keys go on for
longer than that.

### What keeps its presses during a haul

A question in other words is another question, and so is a menu with half or more of its options
replaced. Each has paths of its own, as "Grade for cod" and "Grade for ling" do.

An option is known by its name, which is its label without any running total. A total is one plain
number, with or without words beside it. It stands in brackets or parentheses, or ends the label after a
colon, a spaced dash, a row of dots or a gap between columns. Other numbers, as in `Cod 2-4 kg` or
`Cod 12`, are part of the name, so an option moves if they change.

Options that share a name also show the further columns of their rows, as in "Cod gutted" and "Cod
whole". They're known and learned by those words, without any total, and keep their presses as their
look-alikes come and go. If those words match too, they're known by their keys. Any that would still look
alike show their keys.

A range that narrows takes the presses of the first range in the haul that held it, for the same question
and with the same decimal places, even through a restart. Numbers that have gone aren't shown, and a
button with nothing left is blank. After a press on a blank button, pause for half a second before going
on. You may then have to repeat the last press, since it's dropped if it could be part of the path to a
number that has gone. Any other range, such as a wider one, has paths of its own.

A way out moves no other answer as it comes and goes. So one that a question didn't name when it was
first asked in the haul is behind "Other…" and "New this haul…". At an open question that has no
"Other…", it takes a spare button, or has to be spelled if there's none.

### Learning each species

With `--learn grade,weight --by species`, a halibut's weight is narrowed around the weights of other
halibut. A question with a `--learn` word *follows*, and any other with a `--by` word *leads*. Words in
brackets, in a menu's heading or elsewhere on the screen don't count.

The species is the last answer sent to a leading question. An option is known by its name, so look-alikes
are one species. Any other answer is known by its text, whatever its case. After Enter alone, a way out, a
key from "Keys…" or a secret, there's no species. Otherwise it lasts through other questions and a
restart, until a haul begins or ends.

An answer to a following question counts for all fish, and for the species. If a species has five answers
to a question when a haul ends, it gets paths of its own there, built from those answers alone. They keep
their presses as any question's do, and the status line names the species while they're on offer, as in
`Haul 2 | Halibut | Weight (0.5-99.9):`. Until then, the question has the paths for all fish. A run without
the settings has only those, but keeps what was learned for each species.

## Limits

### A wrong key can be sent, or answers can be blocked

1. A ticking reading can block every answer, since each tick discards the choice. That happens if each
   tick is a new line with the question printed again below it, or if a clock is in the question itself.
   It also happens if the reading is taken for an option, as `GPS - 62.1N` is beside a menu, or for the
   question, as a line just above a bare `>` is. `--ignore` doesn't help with these.
2. A kept menu that has scrolled out of view can be lost when a resize wraps the lines below it
   differently. The buttons are then plain numbers, so the press for Cod can log Ling.
3. A numbered report just above a question is taken for its menu if the question is open, says "Press
   Enter" or has had a menu before, even by mistake. Its rows then send their numbers, and "Press Enter"
   has no Enter button. NOTES.md has the one exception.
4. A menu is kept for another question that has the same words, as with `Input:`.
5. With `--enter auto`, a log that takes its answer without Enter gets an Enter too many if it's slow to
   move on, or if it draws the same form again before any echo could be seen. Pass `--enter skip` for it.
6. A log that reads single keys and echoes a decimal comma gets `4.2` for 4.25, and no Enter.
7. A range or a number can be taken for a way out. At `Size (S to XL):`, "XL" sends `S`, and at
   `Depth (9,999 to skip):`, "skip" sends `999`.
8. If a menu's way out has been chosen twice, and the question is later asked with its menu lost, a button
   can type the way out's words, such as `finish`, and not its key.
9. Presses that are known by heart can enter another number in a narrower range. After `1-20` and `1-40`,
   `1-15` has the presses of `1-20`. And `0-83` has other decimal places than `0-87.5`, so the presses for
   4.5 enter 4.
10. `Box (25 kg)` and `Box (50 kg)` share a name and are known by their keys, so renumbering moves them. If
    the first leaves and the second takes its key, the presses for 25 kg enter 50 kg.
11. `Weight (kg/box):` is read as two choices, `[1] Cod [2] Ling` with single spaces as one option, and
    `Weight (0.5-99.9) for cod (2-4 kg):` as the range from 2 to 4. Spell those answers.
12. An open question keeps the answers that the log refused. After one `1.2` where whole numbers are
    wanted, later hauls offer only tenths, so 12 is sent as `12.0` unless it's spelled.
13. A button that's let go just as it begins to repeat counts twice.

### Buttons can move in mid-haul, or nothing is learned

14. Where hauls aren't numbered, a report such as `Haul ended 03:00` can end one. So can closing a help
    screen while the last haul's end line is still in view. After a restart, so can a numbered report that
    asks for more than Enter between a haul's two lines.
15. If a haul's end comes after the next one's start, and before that one's first real answer, it's learned
    from then, and buttons that were already shown can move.
16. Nothing is learned if a full-screen log waits on its end line, as at `Haul 1 ended. Press any key`, or
    if the end line begins with the start line's words, as with `--haul-starts "haul #"`.
17. After a haul that never ends, hauls with lower numbers are taken for reports until a restart, and
    aren't learned from.
18. A way out moves every number if the question has brackets inside brackets, as
    `Weight (0.5-99.9 [kg], u to undo):` has. One that's reworded and then gets another key loses its presses.
19. Changing `--learn` or `--by` in mid-haul, or leaving them out, may move buttons. So may a restart after
    the warning that habits can't be saved, since it goes back to the last save.

### Some answers have to be spelled, or take more presses

20. `Hooks (1-10,000):`, `Grade (A-D):` and `Weight (0,5-99,9):` aren't read as ranges, so their answers
    have to be spelled. So does a number that's finer than its range's bounds or has over 15 digits.
21. There's no button for `* 2) Cod` or `E[x]it`, for a number in the range that the menu lacks, or for an
    option that has scrolled over 20,000 rows away.
22. A range that has never had a menu only takes a list that has its first and last numbers. So the buttons
    are plain numbers below a shorter menu, below keys from `01)` at `Species (1-3):`, and below keys from
    `1)` at `Species (0-3, 0 to finish):`.
23. A menu is lost if the log prints only a complaint and a bare `>`.
24. A way out gets no button in other words, as in `(1-9, 0=cancel)`, `(1-9 or 0 to cancel)` and
    `(* to cancel)`. Nor does it if an option has its key in the other case, if it's on the same line as a
    menu's options, if it's above the menu, or if it's between a menu and a `>` with no `:` or `?`.
25. A way out that the haul's first fish isn't offered stays behind "Other…", however often it's chosen.
26. Once an open question offers numbers, the button for `0 to cancel` just says "0". It offers no numbers
    if half of its answers are a way out.
27. A menu that's steered by a highlight can only be worked through "Other…" and "Keys…". So can a filled-in
    default, as in `Boxes (1-40): 12`, which is never erased unasked.
28. A key that's spelled at a leading menu is known by its text, so a spelled `2` isn't Halibut.

### A secret can be seen, and a slow log can be killed

29. The log's own screen is shown as it is, so the log must not echo a secret. A PIN that's chosen from a
    range or a menu, and not spelled, is shown and kept.
30. A PIN that an older version saved stays in memory.json until you remove it. It isn't offered at an open
    question that asks for one. But if it was spelled beside a `>` with a way out, it can be offered at a
    `>` that has no question.
31. A log that takes over five seconds to save when it's hung up is killed.

## What is proved, and what is only tested

`stet prove` checks the proofs, and `stet test --scripts` runs the tests. The proofs cover calls that
return. They start from the prompt as it was read, and reading it is only tested, which is where most of
the limits come from. So presses are proved to stay the same only while a prompt is taken for the same
question, with the same menu or a range inside the first.

### Proved

- **Every answer that was read can be reached.** Whatever has been learned, each option of a prompt has presses that
  type its key, and a button with its label. Each number of a range has presses that type it.
  Options are merged only if they have the same key. If a question is taken to be about the menu above
  it, no option that was found in the menu's rows is lost. The menu takes in all rows that are at most
  two lines apart, up to a block that repeats a key.
- **An option keeps its presses all haul,** they type its key, and no other option takes them. It's
  recognized by its name, by its further columns too if it has a look-alike, and by its key if those
  match. With a file from an older version, this may start only when the menu is next shown.
- **A number keeps its presses when its range narrows.** If it has gone, they type nothing before they
  meet a blank button. The one exception is a way out whose key is that number, where the wider range
  already named one with that key when it was first asked in the haul. After a blank button, presses are
  dropped until there's a pause of half a second. This leaves out a narrower range that takes its presses
  from some other, earlier range.
- **Those two rules hold for each species,** whatever fish came between: all haul, its paths for a
  question come from the same answers.
- **At a menu or a range, a way out's button types the key that was found with its words.** Each way
  out that was found there has a button, unless its key is one of the numbers, or an option's key in
  either case. At an open question the proof is weaker: it also lets a button that says "finish" type
  the word `finish`.
- Sending a way out's key at a leading question leaves no species.
- **An answer for one species changes no other species' own answers.** Answering a question that doesn't
  lead leaves the species alone, given the settings, and so does a restart. Relearning forgets it.
- **Nothing is relearned from a haul's start line until a line is taken for its end,** and what's saved
  reads back as it was. The exception is when the haul before it ends late, and is learned from then.
  Once a numbered haul has had answers, an end line with its number ends it and they're learned. One
  with another number doesn't.
- **No choice stays open** once the question, options, heading, row or context that's read from the
  screen has changed. A press that has waited moves no choice but the one that it's marked as made for.
- **The log gets what was chosen.** A press types something only by finishing an open choice, which it
  closes. What's typed is that answer's keys, in order and once. A log that sees each key may get only
  the first few, and gets no more once it's no longer taken to be asking.
- An answer that's taken for a secret adds nothing to any habits, and doesn't become the species.
- Back undoes the last step of an unfinished choice, and never types anything.

### Only tested

- Reading the screen is only tested. That covers which line is the question, what options a row has,
  whether the question is about the list above it, and option names, totals, haul lines and context.
- So is deciding which earlier question or menu a prompt is taken for, whether a question keeps a menu or
  has had one, and whether a change in a further column matters.
- Tests check that ways out are found, that the rest of the question is read without them, and that an
  open question or "Press Enter" offers them. Away from a menu, they also check which presses reach one,
  how few those are, and that they stay the same all haul, as an open question's other answers do.
- Tests check that slow presses for a number that has gone enter no other.
- Tests check that a report is told from the haul that's under way, that an echo is told from the log's
  other output, and that nothing more is typed once an echo has been erased.
- Tests check which questions lead or follow, which species an answer names, and that a haul's start
  forgets it while a report doesn't. They check that a species gets its own paths at five answers, and
  that those come from its answers alone.
- Tests check that the answer that's sent is the one that's learned from, and that sets the species.
- Tests check which questions ask for a secret, that it isn't shown, and that a saved one isn't offered.
- Tests check how numbers and ranges are written, that someone who follows the labels makes the right
  presses, that any two options can be told apart on the buttons, and that any answer can be spelled.
- Tests check that memory is saved in time for a power cut, and that older saved files open.
- Tests check that no other tree would take fewer presses for a menu, and that recent numbers are quicker.
- Tests check that a held button is told from a press, that each press is marked with the prompt that was
  on offer, and that hotkey prompts are told from line editors.
- The pad, the display and the loop that joins them are only tested. So is quitting, which gives the log
  and all that it started time to finish, and then kills them.

The claims about runs of presses are in src/proofs/presses.stet. The tests in src/session_tests/ play the
crew against a simulated log, with a file for each subject. test/deck.stet plays the built program on real
terminals, with the example above and with up to 20,000 options and 15 digits, and test/quitting.stet quits
it there. NOTES.md has the finer rules.
