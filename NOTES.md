# Notes

## Rules that must always hold
1. We can enter every option and every number that the catch log allows, however rare it is.
2. For one species, the presses for an answer stay the same for the whole haul, whatever fish came between, whatever its running total does, and even if the computer restarts.
3. Presses that entered a number never enter another one for that species later in that haul because its range has narrowed.
4. We can tell any two options apart by what the buttons show.
5. A choice that we began for one prompt is never typed into another.
6. Back undoes our last press, until the answer is sent, and never types anything.
7. The catch log gets just what we chose, once, as if we'd typed it on a keyboard.
8. What we enter most takes the fewest presses.
9. A button that we hold down counts as one press.
10. A reading whose number ticks never stops us answering.
11. Once a species has paths of its own, what we enter for other species never changes them.
12. A secret is never kept or shown, as a species or under one.
13. The log gets just the key that the question names for the way out that we chose.

## Other rules
- The last press sends the answer, with no confirmation.
- A question's words are compared without digits or anything in brackets.
- A prompt is offered once it has stood for 150 ms. A line that doesn't look like a question is offered after 3 s, and only through "Other…". So is a question that has text in its field, or follows an answer on the same line.
- A press is dropped if nothing is on offer or its button is blank, and so are those that follow until the crew pauses for half a second. Back still works. After that pause the choice goes on, but a last press is dropped if a path through the blank button would still be going.
- A run of keys waits to be judged if it begins with any button of the last press's run, within a second of that press.
- A press that waits to be judged counts only for the prompt that was on offer when it began. If that has gone, its choice is announced as discarded, even if it was the first press.
- A prompt has changed if its question, its options, its menu's heading, its row or its context has. The heading is read as the context is, and a further column doesn't count unless it changes a button. A discarded choice is announced for at least a second.
- A prompt's context is the words below it and up to 100 rows above it, apart from its menu and the haul lines. Marks between a subject word and its number don't matter, so the number in `Box: 12.4 kg` counts. A clock counts only in the question itself.
- A haul line is context only if it has a number that counts, as in `Haul 1 started | Fish 12`. `--ignore` hides neither the haul nor that number, but does hide a reading on that line.
- A line between a menu and a bare `>` is the question if it ends with `?` or `:`, apart from any ways out, so any change in it counts, and its words say whether it leads, follows or asks for a PIN.
- Ways out on a line of their own, between a question and its `>`, belong to that question too.
- The log's output is read before each press is applied. A change that the log prints only after that can't be seen, as it couldn't by a keyboard user.
- A log that sees each key gets the rest of an answer only while it shows nothing new, or an echo of what was typed, and the lines that number its fish stay the same. An echo may be in stars or capitals, or have separators of its own. If it has erased its echo, and that isn't back 300 ms after the last key, it gets neither Enter nor any further keys.
- A question that's asked again without its menu keeps that menu, if it comes straight after, or the menu is one of the last 16 and it or its question hasn't been erased from the screen. A list only counts among those if the crew chose from it, the question's range or choices fit it, or it replaced one that did.
- For that, its words and its range or choices have to be the same, but its other numbers, its default and its ways out may differ. A default is anything in square brackets, or a part of its parentheses that has a number, an option's name or the word "default" or "Enter". It may stand above a bare `>`.
- Of several such menus it keeps the latest. But `Hold 1:` and `Hold 2:` each keep their own, if those share no option.
- A question has had a menu once a printed list has been offered as one for its words, in any haul. A later list is its menu if any of its keys is in the range. In a file from an older version, that's a question with a numbered menu in this haul, or whose answers are mostly names.
- A numbered report just above a question that has had a menu is taken for its menu. The one exception is a report that doesn't fill the range, while the question's own menu is still on the screen, if each row has one of that menu's names and a number that's no total, as `1. Cod 4.5 kg` does.
- Options are known by name, whatever its case, so renumbering doesn't move them. Those that take equally many presses are in alphabetical order.
- Of an option's further columns, only the last that has a number can be a total by itself.
- A total may have a sign, commas or a unit joined to it. `7+ kg`, `< 2 kg`, `2..4 kg` and a label that's just a time, as `06:30` is, aren't totals.
- A look-alike is known by its further columns, and by its key if those match too. An option that hasn't had a look-alike in this haul is known by its name alone, so it's the same option if its columns change, and what's learned of it counts for any later look-alikes.
- A key is shown in front, as in `2) Cod`. It's shown too if two labels would be cut short to the same words, or an option is itself called "Other…".
- A number by itself in a row is a key only if the row's first key is written that way.
- Where menus share a question, one that's shown again keeps its paths. Otherwise it takes those of the earliest that has had all its options, or else of the earliest that it resembles, counting any look-alikes that have joined that one. Ways out don't count in this.
- An option that leaves a menu in mid-haul leaves a blank place. One that joins goes under "Other…" and "New this haul…".
- A range steps by the last decimal place of its bounds. A finer number, one of over 15 digits, or an option that has scrolled over 20,000 rows away has to be spelled.
- Between hauls, each range has paths of its own. No menu that's shown then holds places in the next haul.
- A way out is known by its words, as an option is by its name. It keeps its presses if its key changes in mid-haul, and leaves a blank place if it goes. Except at a menu, one with new words takes such a place if it has the same key.
- A range that types `0.0` or `00` doesn't offer `0`, so `(0.0-99.9, 0 to cancel)` has a "cancel" button. `-1` is a whole number, so `-1 to cancel` is a way out.
- Two ways out with the same words show their keys. Of two with the same key, only the first is offered.
- An option whose key is a way out's in the other case is taken to be that way out.
- If a range narrows past the number that is a way out's key, the way out takes that number's presses only if the wider range named a way out with that key when it was first asked in the haul. Otherwise they type nothing, and the way out is new this haul.
- At a range, a way out takes one press if it's the commonest answer and at least a third of them all. Its answers don't make an open question offer numbers.
- "Press Enter" offers its ways out too. A line that's only offered through "Other…" offers none.
- A way out's key leaves no species however it's entered: by its own button, as an option or a number, or spelled.
- A PIN word in a way out, as in `Code (0 to reset PIN):`, still makes the question ask for a secret.
- Spelling offers ASCII and the Latin-1 letters.
- Each question's last 500 answers are kept for all fish, and as many for each species. They include any that the log refused, and Enter alone. Those count toward a species' five too, but a key or a secret doesn't.
- There's no species from another haul's start line on, but it comes back if that line turns out to be part of a report. The haul's own start line, printed again, leaves it alone, and so does any start line in an unnumbered haul.
- Any answer in a run without `--learn` and `--by` forgets the species, since it may have been the next fish's.
- A line that's only offered through "Other…", or only waits for Enter, leads or follows by its words, as any question does.
- What's spelled for a PIN is secret even if its question has no colon, has stars in its field, says "press Enter", or is read as a range or a menu.
- A haul line doesn't count if it has a question mark or is a menu's option. Nor does the end of a haul with another number, or of one in which nothing was answered, unless there has been a restart. The start of a haul with a lower number is part of a report, except after a restart.
- If habits can't be saved, a warning shows and logging goes on, but a restart then goes back to the last save.
- On quitting, the log's first process is hung up at once, and the rest on its terminal when that ends, or after a quarter of a second. The five seconds run from then. What they print isn't shown or learned from. A daemon, which has left the terminal's session, is left alone.
- It exits with 2 if it can't start, as when its saved file is damaged or another copy is using the folder. It leaves that file alone.
