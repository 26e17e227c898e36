# Notes

## Open questions
- Is an option's key that option, if it's spelled at a leading menu? It's taken as "any other answer", so a spelled `2` is the species `2` and not Halibut. The crew mostly spell at a menu when it's really a list above an open question.
- A PIN that's chosen by narrowing a range, as at `PIN (0000-9999):`, isn't spelled, so it's shown and kept. Should it be secret too? `Pin (1-9):` would then never be learned.

## Rules that must always hold
1. We can enter every option and every number that the catch log allows, however rare it is.
2. For one species, the presses for an answer stay the same for the whole haul, whatever fish came between, whatever its running total does, and even if the computer restarts.
3. Presses that entered a number never enter another one for that species later in that haul because its range has narrowed.
4. We can tell any two options apart by what the buttons show.
5. A choice that we began for one prompt is never typed into another.
6. Back undoes our last press, until the answer is sent, and never types anything.
7. The catch log gets just what we chose, once, as if we'd typed it on a keyboard.
8. What we enter most takes the fewest presses.
9. A button that we hold down counts as one press.
10. A reading whose number ticks never stops us answering.
11. Once a species has paths of its own, what we enter for other species never changes them.
12. A secret is never kept or shown, as a species or under one.

## Other rules
- The last press sends the answer, with no confirmation.
- A question's words are compared without digits or anything in brackets.
- A prompt is offered once it has stood for 150 ms. A line that doesn't look like a question is offered after 3 s, and only through "Other…". So is a question that has text in its field, or follows an answer on the same line.
- A press is dropped if nothing is on offer or its button is blank, and so are those that follow until the crew pauses for half a second. Back still works. After that pause the choice goes on, but a last press is dropped if a path through the blank button would still be going.
- A run of keys waits to be judged if it begins with any button of the last press's run, within a second of that press.
- A press that waits to be judged counts only for the prompt that was on offer when it began. If that has gone, its choice is announced as discarded, even if it was the first press.
- A prompt has changed if its question, its options, its menu's heading, its row or its context has. The heading is read as the context is, and a further column doesn't count unless it changes a button. A discarded choice is announced for at least a second.
- A prompt's context is the words below it and up to 100 rows above it, apart from its menu and the haul lines. Marks between a subject word and its number don't matter, so the number in `Box: 12.4 kg` counts. A clock counts only in the question itself.
- A haul line is context only if it has a number that counts, as in `Haul 1 started | Fish 12`. `--ignore` hides neither the haul nor that number, but does hide a reading on that line.
- A line between a menu and a bare `>` is the question if it ends with `?` or `:`, so any change in it counts, and its words say whether it leads, follows or asks for a PIN.
- The log's output is read before each press is applied. A change that the log prints only after that can't be seen, as it couldn't by a keyboard user.
- A log that sees each key gets the rest of an answer only while it shows nothing new, or an echo of what was typed, and the lines that number its fish stay the same. An echo may be in stars or capitals, or have separators of its own.
- A question that's asked again without its menu keeps that menu, if it comes straight after, or is one of the last 16 whose menus the crew chose from and hasn't been erased from the screen.
- Options are known by name, whatever its case, so renumbering doesn't move them. Those that take equally many presses are in alphabetical order.
- Of an option's further columns, only the last that has a number can be a total by itself.
- A total may have a sign, commas or a unit joined to it. `7+ kg`, `< 2 kg`, `2..4 kg` and a label that's just a time, as `06:30` is, aren't totals.
- A look-alike is known by its further columns, and by its key if those match too. An option that hasn't had a look-alike in this haul is known by its name alone, so it's the same option if its columns change, and what's learned of it counts for any later look-alikes.
- A key is shown in front, as in `2) Cod`. It's shown too if two labels would be cut short to the same words, or an option is itself called "Other…".
- A number by itself in a row is a key only if the row's first key is written that way.
- Where menus share a question, one that's shown again keeps its paths. Otherwise it takes those of the earliest that has had all its options, or else of the earliest that it resembles, counting any look-alikes that have joined that one.
- An option that leaves a menu in mid-haul leaves a blank place. One that joins goes under "Other…" and "New this haul…".
- A range steps by the last decimal place of its bounds. A finer number, one of over 15 digits, or an option that has scrolled over 20,000 rows away has to be spelled.
- Between hauls, each range has paths of its own. No menu that's shown then holds places in the next haul.
- Spelling offers ASCII and the Latin-1 letters.
- Each question's last 500 answers are kept for all fish, and as many for each species. They include any that the log refused, and Enter alone. Those count toward a species' five too, but a key or a secret doesn't.
- There's no species from another haul's start line on, but it comes back if that line turns out to be part of a report. The haul's own start line, printed again, leaves it alone, and so does any start line in an unnumbered haul.
- Any answer in a run without `--learn` and `--by` forgets the species, since it may have been the next fish's.
- A line that's only offered through "Other…", or only waits for Enter, leads or follows by its words, as any question does.
- What's spelled for a PIN is secret even if its question has no colon, has stars in its field, says "press Enter", or is read as a range or a menu.
- A haul line doesn't count if it has a question mark or is a menu's option. Nor does the end of a haul with another number, or of one in which nothing was answered, unless there has been a restart. The start of a haul with a lower number is part of a report, except after a restart.
- If habits can't be saved, a warning shows and logging goes on, but a restart then goes back to the last save.
- It exits with 2 if it can't start, as when its saved file is damaged or another copy is using the folder. It leaves that file alone.
