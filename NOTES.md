# Notes

## Rules that must always hold
The limits that a rule names are the known cases that break it. They're numbered in README.md.

1. We can enter every option and every number that the catch log allows, however rare it is, and a reading whose number ticks never stops us. (Limit 1.)
2. For one species, the presses for an answer stay the same for the whole haul, and never enter another number because a range has narrowed. That holds whatever fish came between, whatever its running total does, and even if the computer restarts. (Limits 2 to 4, 9, 10, 14, 15, 18, 19 and 23.)
3. Once a species has paths of its own, what we enter for other species never changes them.
4. We can tell any two options apart by what the buttons show.
5. A choice that we began for one prompt is never typed into another. (A change goes unnoticed if it's only in a number that follows no subject word.)
6. Back undoes our last press, until the answer is sent, and never types anything.
7. The catch log gets just what we chose, once, as if we'd typed it on a keyboard. For a way out, that's the key that the question names. (Limits 3 to 8 and 11.)
8. What we enter most takes the fewest presses. (Limits 12, 16, 17, 25 and 26.)
9. A button that we hold down counts as one press. (Limit 13.)
10. A secret is never kept or shown, as a species or under one. (Limits 29 and 30.)

## Other rules

### Presses and typing
- A prompt is offered once it has stood for 150 ms. A line that doesn't look like a question is offered after 3 s, and only through "Other…", with no ways out. So is a question that has text in its field, or follows an answer on the same line.
- A press is dropped if nothing is on offer, as it is at a blank button, and so are those that follow until the crew pauses for half a second. Back still works.
- A press counts only for the prompt that was on offer when it began, and the log's output is read before it's applied. If that prompt has gone, its choice is announced as discarded, even if it was the first press. That stays up for at least a second.
- A log that sees each key gets the rest of an answer only while it shows nothing new, or an echo of what was typed, and the lines that number its fish stay the same. An echo may be in stars or capitals, or have separators of its own. If it has erased its echo, and that isn't back 300 ms after the last key, it gets neither Enter nor any further keys.
- Spelling offers ASCII and the Latin-1 letters.

### Questions and their changes
- A question's words are compared without digits or anything in brackets.
- A line between a menu and a bare `>` is the question if it ends with `?` or `:`, apart from any ways out. Any change in it counts, and its words say whether it leads, follows or asks for a PIN. But the status line shows just the `>`, and the answers for all fish are learned together at all such menus.
- A prompt has changed if its question, its options, its menu's heading, its row or its context has. The heading is read as the context is, and a further column doesn't count unless it changes a button.
- A prompt's context is the words below it and up to 100 rows above it, apart from its menu. Marks between a subject word and its number don't matter, so the number in `Box: 12.4 kg` counts. A haul line is context only if it has such a number, as in `Haul 1 started | Fish 12`, and `--ignore` hides a reading on that line but not that number.
- What's spelled for a PIN is secret even if its question has no colon, has stars in its field, says "press Enter", is read as a range or a menu, or has the word only in a way out, as in `Code (0 to reset PIN):`.

### Which menu a question gets
- A question has had a menu once a printed list has been offered as one for its words, in any haul. In a file from an older version, that's a question with a numbered menu in this haul, or whose answers are mostly names.
- A later list just above such a question is its menu if any of its keys is in the range, even if it's a numbered report. The one exception is a report that doesn't fill the range, while the question's own menu is still on the screen, if each row has one of that menu's names and a number that's no total, as `1. Cod 4.5 kg` does.
- A question that's asked again without its menu keeps that menu, if it comes straight after, or the menu is one of the last 16 and it or its question hasn't been erased from the screen. A list only counts among those if the crew chose from it, the question's range or choices fit it, or it replaced one that did. Of several it keeps the latest, but `Hold 1:` and `Hold 2:` each keep their own, if those share no option.
- The default that may differ between two askings is anything in square brackets, or a part of the parentheses that has a number, an option's name or the word "default" or "Enter". It may stand above a bare `>`. Listed choices have to be the same.
- Where menus share a question, one that's shown again keeps its paths. Otherwise it takes those of the earliest that has had all its options, or else of the earliest that it resembles, counting any look-alikes that have joined that one. Ways out don't count in this.

### Options and numbers
- An option's name is compared whatever its case, and renumbering doesn't move it. One that leaves in mid-haul leaves a blank place. Those that take equally many presses are in alphabetical order.
- A total may have a sign, commas or a unit joined to it. `7+ kg`, `< 2 kg`, `2..4 kg` and a label that's just a time, as `06:30` is, aren't totals. Of an option's further columns, only the last that has a number can be a total by itself.
- An option that hasn't had a look-alike in this haul is the same option if its columns change, and what's learned of it counts for any later look-alikes.
- A key is shown in front, as in `2) Cod`. It's shown if two labels would be cut short to the same words, if two ways out have the same words, or if an option is itself called "Other…".
- A number by itself in a row is a key only if the row's first key is written that way.
- A range steps by the last decimal place of its bounds.

### Ways out
- Ways out on a line of their own, between a question and its `>`, belong to that question. "Press Enter" offers its ways out too. Of two with the same key, only the first is offered.
- A way out is known by its words, as an option is by its name. It keeps its presses if its key changes in mid-haul, and leaves a blank place if it goes. Except at a menu, one with new words takes such a place if it has the same key.
- A key is one of a range's numbers only if it's typed just so, and so `(0.0-99.9, 0 to cancel)` has a "cancel" button. A key may be negative, as in `-1 to cancel`.
- At a range, a way out takes one press if it's the commonest answer and at least a third of them all.

### Hauls, species and what's saved
- A haul line doesn't count if it has a question mark or is a menu's option. Nor does the end of a haul with another number, or of one in which nothing was answered, unless there has been a restart.
- Between hauls, each range has paths of its own. No menu that's shown then holds places in the next haul.
- Each question's last 500 answers are kept for all fish, and as many for each species. They include any that the log refused, and Enter alone. Those count toward a species' five too, but a key or a secret doesn't.
- Any line that's offered leads or follows by its words, even one that only waits for Enter.
- There's no species after a way out's key, however that's entered, or after any answer in a run without `--learn` and `--by`.
- There's none from another haul's start line on either, but it comes back if that line turns out to be part of a report. The haul's own start line, printed again, leaves it alone, and so does any start line in an unnumbered haul.
- If habits can't be saved, a warning shows and logging goes on.

### Starting and quitting
- It exits with 2 if it can't start, as when its saved file is damaged, another copy is using the folder, or there's neither `--state` nor a home folder. It leaves a damaged file alone.
- When it ends, it prints what the log's screen last showed. If a signal killed the log, the exit code is 128 plus the signal's number.
- On quitting, the log's first process is hung up at once, and the rest on its terminal when that ends, or after a quarter of a second. The five seconds run from then. What they print isn't shown or learned from. A daemon, which has left the terminal's session, is left alone.
