# Notes

## Open questions
- A blank button is to do nothing, but then the rest of a gone number's presses lead to another number, against rule 3. They're dropped until the crew pauses for half a second, so slower presses can still enter another. Should a blank button hold the choice until Back is pressed?
- A range takes the presses of the first that held it, so after `1-20` and `1-40`, `1-15` has those of `1-20`. Presses learned at `1-40` then enter another number, against rule 3. Is that accepted?
- Which numbers on the log's screen say what a question is about? The rule below is a guess from the usual shapes. A plain counter on the line just above a question, as in `Hooks 1204`, discards a choice at each tick. Further off, `Hook 112: Cod` can become `Hook 113: Cod` without discarding one.

## Rules that must always hold
1. We can enter every option and every number that the catch log allows, however rare it is.
2. The presses for an answer stay the same for the whole haul, whatever its running total does, and even if the computer restarts.
3. Presses that entered a number never enter another one later in that haul because its range has narrowed.
4. We can tell any two options apart by what the buttons show.
5. A choice that we began for one prompt is never typed into another.
6. Back undoes our last press, until the answer is sent, and never types anything.
7. The catch log gets just what we chose, once, as if we'd typed it on a keyboard.
8. What we enter most takes the fewest presses.

## Other rules
- The last press sends the answer, with no confirmation.
- A question's words are compared without digits or anything in brackets.
- A prompt is offered once it has stood for 150 ms. A line that doesn't look like a question is offered after 3 s, and only through "Other…".
- A press is dropped if nothing is on offer or its button is blank, and so are those that follow until the crew pauses for half a second. Back still works.
- A prompt has changed if its question, its options, its menu's heading, its row or its context has. A clock in the heading doesn't count, nor does a further column unless it changes a button. A discarded choice is announced for at least a second.
- A prompt's context is the words below it and up to 100 rows above it, apart from its menu and the haul lines. A number counts after `#`, "fish", "no", "nr", "number", "tag", "record" or "entry". On the nearest line of words above the question any other number counts too, unless it has a ship's unit, as in `62.1N`, `312 m`, `4 kn` or `87%`. A clock never counts.
- The log's output is read before each press is applied. A change that the log prints only after that can't be seen, as it couldn't by a keyboard user.
- Options are known by name, whatever its case, so renumbering doesn't move them. Those that take equally many presses are in alphabetical order.
- Of an option's further columns, only the last that has a number can be a total by itself.
- A total may have a sign, commas or a unit joined to it. `7+ kg`, `< 2 kg`, `2..4 kg` and a label that's just a time, as `06:30` is, aren't totals.
- A look-alike is known by its further columns, and by its key if those match too. An option that hasn't had a look-alike in this haul is known by its name alone, so it's the same option if its columns change, and what's learned of it counts for any later look-alikes.
- A key is shown in front, as in `2) Cod`. It's shown too if two labels would be cut short to the same words, or an option is itself called "Other…".
- A number by itself in a row is a key only if the row's first key is written that way.
- Where menus share a question, one that's shown as it was first seen has its own paths. Otherwise it takes those of the earliest that it resembles, counting any look-alikes that have joined that one.
- An option that leaves a menu in mid-haul leaves a blank place. One that joins goes under "Other…" and "New this haul…".
- A range steps by the last decimal place of its bounds. A finer number, one of over 15 digits, or an option that has scrolled over 20,000 rows away has to be spelled.
- Between hauls, each range has paths of its own.
- Spelling offers ASCII and the Latin-1 letters.
- Each question's last 500 answers are kept, including any that the log refused. A line that the log reads with its echo off, as for a password, is neither shown nor kept.
- A haul line doesn't count if it has a question mark or is a menu's option. Nor does the end of a haul with another number, or of one in which nothing was answered.
- A held button counts twice at most: for its press, and for the keyboard's first repeat.
- If habits can't be saved, a warning shows and logging goes on, but a restart then goes back to the last save.
- It exits with 2 if it can't start, as when its saved file is damaged or another copy is using the folder. It leaves that file alone.
