# Reviews

## 2027-01-08, at 5f28bc1

I played the built program on real terminals, against scripted logs. I tried some 70 wordings of ways
out, ways out that come, go and change in mid-haul, learning over two hauls, species and PINs. I also
tried logs that read lines, hotkeys and hidden lines or use a line editor, wrapped questions, a held
button, a prompt that changes in mid-choice, 20,000 options and 15 digits. A kill and restart, a second
copy, and a state folder that's linked, cut short or removed all went as documented.

Below, `/` separates a log's lines, and MENU is `1) Ling  2) Cod  3) Halibut`. A haul is under way.

### Bugs, worst first

1. **The press for Cod logs Ling, if a menu is printed once and its question changes a little.**
   - Input: MENU / `Species (1-3, 0 to finish):`. Press 1, which is Cod and sends `2`. Answer
     `Weight (0.5-99.9):`. With the menu still on the screen, the log asks
     `Species (1-3, 0 to finish, u to undo):`. Press 1 again.
   - Right: Cod, `2`, as it is if the menu is printed again or the question is unchanged. Rule 2 says so,
     and README.md says that a way out moves no other answer. By NOTES.md, a question that's asked again
     keeps its menu, and its words are compared without digits or anything in brackets.
   - Seen: the buttons are `1`, `2` and `3`, with no names. The press sends `1`, Ling, with no warning.
   - The same happens when a way out goes, and with none at all: `Species (1-3) [1]:` and then
     `Species (1-3) [2]:`, or `Fish 1 species (1-3):` and then `Fish 2 species (1-3):`. With
     MENU / `Species:` / `>`, a weight, and `Species:` / `>`, only "Spell…" and "Enter" are left.

2. **A way out beside a bare `>` hides the question above it, so a PIN is shown and kept.**
   - Input: a log that reads key by key, with no echo, asks `PIN:` / `(0 to cancel) >`. Spell 4711 twice,
     and end the haul.
   - Right: stars, and nothing saved, as at `PIN:` / `>`. The ticket reads the rest of a question as if it
     stood alone, and rule 12 keeps no secret.
   - Seen: the status line shows `4711`, memory.json holds it, and it's then on button 2.
   - Likewise, `Weight (0.5-99.9):` / `(0 to cancel) >` offers no numbers, and `Keep? (y/n)` /
     `[q to quit] >` no y or n. With `--learn weight --by species`, once Halibut has its own paths, enter
     a halibut and then choose Cod at MENU / `Species:` / `(0 to finish) >`. Its weight is offered as
     Halibut's, by name and by paths.

3. **A button with a way out's words types those words, and not its key.**
   - Input: in haul 1, choose "finish" twice at MENU / `Species (0 to finish):`. In haul 2, choose Cod
     there. The log clears the screen, asks for a weight, and asks `Species (0 to finish):` without the
     menu. Choose "finish".
   - Right: the log gets `0`, by rule 13 and the ticket's "Must hold".
   - Seen: button 1 is "finish", and the log gets `finish`. Button 2 is "0) finish". It happens with no
     cleared screen too, where bug 1 loses the menu.

4. **A way out gets no button if it's on the same line as the options.**
   - Input: `[K]eep  [D]iscard  (q to quit):`, or `1) Cod 2) Halibut 3) Ling (0 to finish):`.
   - Right: "quit" or "finish" is one more option, since it stands in the question's parentheses. With
     single spaces, the first does offer "quit".
   - Seen: neither is offered. In the second, a button says "Ling (0 to finish):".

5. **A way out moves every number if the question has brackets inside brackets.**
   - Input: in haul 1, enter 4.5 four times at `Weight (0.5-99.9 [kg]):`. In haul 2 the log asks that,
     and then `Weight (0.5-99.9 [kg], u to undo):`.
   - Right: 4.5 is one press of 2 both times, since a way out moves no other answer.
   - Seen: the second time, nothing that was learned counts, and 4.5 is 1, 1, 2, 1, 1, 2, 1.

6. **A way out that's reworded, and then gets another key, loses its presses.**
   - Input: `Boxes (1-40, 0 to cancel):`, then `(1-40, 0 to abort)`, then `(1-40, q to abort)`.
   - Right: "abort" stays at 3, 3, 3. By NOTES.md, it keeps its presses if its key changes in mid-haul.
   - Seen: it's gone from the first buttons at the third question.

### For the owner to decide

These follow the ticket or a limit that's written down, but could hurt a crew.

- **A way out that the first fish lacks is never quick, however often it's chosen.** The first fish is
  asked `Weight (0.5-99.9):`, and the rest `Weight (0.5-99.9, Enter to repeat):`. "repeat" took 9 presses,
  through "Other…". After it had been 8 of 9 answers, it took 11 in haul 2. The ticket asks for one.
  This is NOTES.md's first open question, but it comes back in every haul.
- **A range or a number can be taken for a way out, and send the wrong key.** At `Size (S to XL):`, the
  button "XL" sends `S`. At `Depth in m (9,999 to skip):`, "skip" sends `999`, which may be a real depth.
- **An open question loses its way out's button once it has learned numbers.** After 8, 9 and 12 at
  `Hooks (0 to cancel):`, haul 2 offers 0 to 120, and the button that cancels just says "0".
- **An open question offers no numbers if half of its answers are a way out.** After 8, 9, 12 and three
  skips at `Weight (0 to skip):`, weights still have to be spelled. With three spelled zeros at
  `Weight:`, a range is offered.
- **A key in the other case hides a way out.** `Grade (A/B/C, c to cancel):` has no "cancel", and
  `Species (Q to quit):` has no "quit" below `q) Queen scallop`.
- **A range that takes in the way out's key loses its menu.** MENU / `Species (0-3, 0 to finish):` offers
  0 to 3, with no names and no "finish".
- **Ways out near a menu are missed** in `Which species (0 to finish)?` / MENU / `>`, and, for want of a
  colon, in MENU / `Species (1-3, 0 to finish)` / `>`.
