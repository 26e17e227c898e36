# Reviews

Bugs 1 and 2 of the first review, and 1 to 3 of the second, have since been fixed.

## 2027-01-08, at 5f28bc1

I played the built program on real terminals, against scripted logs. I tried some 70 wordings of ways
out, ways out that come, go and change in mid-haul, learning over two hauls, species and PINs. I also
tried logs that read lines, hotkeys and hidden lines or use a line editor, wrapped questions, a held
button, a prompt that changes in mid-choice, 20,000 options and 15 digits. A kill and restart, a second
copy, and a state folder that's linked, cut short or removed all went as documented.

Below, `/` separates a log's lines, and MENU is `1) Ling  2) Cod  3) Halibut`. A haul is under way.

### Bugs, worst first

1. **The press for Cod logs Ling, if a menu is printed once and its question changes a little.**
   - Input: MENU / `Species (1-3, 0 to finish):`. Press 1, which is Cod and sends `2`. Answer
     `Weight (0.5-99.9):`. With the menu still on the screen, the log asks
     `Species (1-3, 0 to finish, u to undo):`. Press 1 again.
   - Right: Cod, `2`, as it is if the menu is printed again or the question is unchanged. Rule 2 says so,
     and README.md says that a way out moves no other answer. By NOTES.md, a question that's asked again
     keeps its menu, and its words are compared without digits or anything in brackets.
   - Seen: the buttons are `1`, `2` and `3`, with no names. The press sends `1`, Ling, with no warning.
   - The same happens when a way out goes, and with none at all: `Species (1-3) [1]:` and then
     `Species (1-3) [2]:`, or `Fish 1 species (1-3):` and then `Fish 2 species (1-3):`. With
     MENU / `Species:` / `>`, a weight, and `Species:` / `>`, only "Spell…" and "Enter" are left.

2. **A way out beside a bare `>` hides the question above it, so a PIN is shown and kept.**
   - Input: a log that reads key by key, with no echo, asks `PIN:` / `(0 to cancel) >`. Spell 4711 twice,
     and end the haul.
   - Right: stars, and nothing saved, as at `PIN:` / `>`. The ticket reads the rest of a question as if it
     stood alone, and rule 12 keeps no secret.
   - Seen: the status line shows `4711`, memory.json holds it, and it's then on button 2.
   - Likewise, `Weight (0.5-99.9):` / `(0 to cancel) >` offers no numbers, and `Keep? (y/n)` /
     `[q to quit] >` no y or n. With `--learn weight --by species`, once Halibut has its own paths, enter
     a halibut and then choose Cod at MENU / `Species:` / `(0 to finish) >`. Its weight is offered as
     Halibut's, by name and by paths.

3. **A button with a way out's words types those words, and not its key.**
   - Input: in haul 1, choose "finish" twice at MENU / `Species (0 to finish):`. In haul 2, choose Cod
     there. The log clears the screen, asks for a weight, and asks `Species (0 to finish):` without the
     menu. Choose "finish".
   - Right: the log gets `0`, by rule 13 and the ticket's "Must hold".
   - Seen: button 1 is "finish", and the log gets `finish`. Button 2 is "0) finish". It happens with no
     cleared screen too, where bug 1 loses the menu.

4. **A way out gets no button if it's on the same line as the options.**
   - Input: `[K]eep  [D]iscard  (q to quit):`, or `1) Cod 2) Halibut 3) Ling (0 to finish):`.
   - Right: "quit" or "finish" is one more option, since it stands in the question's parentheses. With
     single spaces, the first does offer "quit".
   - Seen: neither is offered. In the second, a button says "Ling (0 to finish):".

5. **A way out moves every number if the question has brackets inside brackets.**
   - Input: in haul 1, enter 4.5 four times at `Weight (0.5-99.9 [kg]):`. In haul 2 the log asks that,
     and then `Weight (0.5-99.9 [kg], u to undo):`.
   - Right: 4.5 is one press of 2 both times, since a way out moves no other answer.
   - Seen: the second time, nothing that was learned counts, and 4.5 is 1, 1, 2, 1, 1, 2, 1.

6. **A way out that's reworded, and then gets another key, loses its presses.**
   - Input: `Boxes (1-40, 0 to cancel):`, then `(1-40, 0 to abort)`, then `(1-40, q to abort)`.
   - Right: "abort" stays at 3, 3, 3. By NOTES.md, it keeps its presses if its key changes in mid-haul.
   - Seen: it's gone from the first buttons at the third question.

### For the owner to decide

These follow the ticket or a limit that's written down, but could hurt a crew.

- **A way out that the first fish lacks is never quick, however often it's chosen.** The first fish is
  asked `Weight (0.5-99.9):`, and the rest `Weight (0.5-99.9, Enter to repeat):`. "repeat" took 9 presses,
  through "Other…". After it had been 8 of 9 answers, it took 11 in haul 2. The ticket asks for one.
  This is NOTES.md's first open question, but it comes back in every haul.
- **A range or a number can be taken for a way out, and send the wrong key.** At `Size (S to XL):`, the
  button "XL" sends `S`. At `Depth in m (9,999 to skip):`, "skip" sends `999`, which may be a real depth.
- **An open question loses its way out's button once it has learned numbers.** After 8, 9 and 12 at
  `Hooks (0 to cancel):`, haul 2 offers 0 to 120, and the button that cancels just says "0".
- **An open question offers no numbers if half of its answers are a way out.** After 8, 9, 12 and three
  skips at `Weight (0 to skip):`, weights still have to be spelled. With three spelled zeros at
  `Weight:`, a range is offered.
- **A key in the other case hides a way out.** `Grade (A/B/C, c to cancel):` has no "cancel", and
  `Species (Q to quit):` has no "quit" below `q) Queen scallop`.
- **A range that takes in the way out's key loses its menu.** MENU / `Species (0-3, 0 to finish):` offers
  0 to 3, with no names and no "finish".
- **Ways out near a menu are missed** in `Which species (0 to finish)?` / MENU / `>`, and, for want of a
  colon, in MENU / `Species (1-3, 0 to finish)` / `>`.

## 2027-01-08, a second review, at afa93be

I left ways out and secrets to the review above, and played the built program on real terminals for
the rest: quitting, resizing, haul lines, menus that change, and logs that use curses, a help screen or
bash's `select`. Nothing went wrong in 300 runs of random output, presses and window sizes, which
checked only for a crash or a hang. Nor did it with 65,000 lines of output, brisk presses at 13,000
options beside a ticking clock, or a restart that reprints haul lines.

`/` and MENU are as above.

### Bugs, worst first

1. **The press for Cod logs another fish, if a menu loses an option and its question keeps its range.**
   - Input: `1) Ling  2) Cod  3) Halibut  4) Tusk` / `Species (1-4):`. Press 1, which is Cod. After a
     grade, Ling has closed, and the log prints `1) Cod  2) Halibut  3) Tusk` / `Species (1-4):`. Press 1.
   - Right: `1`, for Cod, and a blank place for Ling, by rules 2 and 7. NOTES.md lets options leave and
     be renumbered.
   - Seen: the buttons are still the old menu's. The one that says "Cod" sends `2`, which is now Halibut.
   - If the log clears the screen and then shows MENU / `Species (1-4):`, the buttons are bare numbers,
     and the press for Cod sends `1`, Ling. Neither case gives a warning.

2. **Quitting kills a log that's started by a script, before it can save.**
   - Input: the log is a script with the lines `python3 log.py` and `echo Goodbye`. On a hangup, log.py
     takes 0.1 s and then saves. Press Ctrl-C.
   - Right: it saves. README.md says that Ctrl-C hangs up the log, and such a log does save when its own
     terminal is closed.
   - Seen: it's killed at once, with nothing saved and no warning. The same happens if `gloves` gets
     SIGTERM, or its terminal closes.
   - With no script, a log that prints 1,000 lines of summary before it saves is killed too. With 600 it
     saves, and on a terminal that has closed it saves after 3,000.

3. **One answer is followed by an Enter that nobody chose, which can log a fish twice.**
   - Input: a curses log asks `Length in cm (10-99, Enter to repeat):`. It echoes two digits, takes them
     without Enter, and draws the same empty form for the next fish. Choose 45.
   - Right: the log gets `45` alone, by rule 7. It has erased the echo, so it isn't waiting for Enter.
   - Seen: it gets `45`, and then Enter at the next fish's question, which repeats the fish. It happens
     without the way out too, where `--enter skip` avoids it.

4. **The press for Cod logs Ling after the window is made narrower.**
   - Input: in 80 columns, MENU / `Species (1-3):`. Press 1, which is Cod. The log prints a line of 70
     characters, and asks for a grade. Narrow the window to 60 columns, and answer. The log asks
     `Species (1-3):`, with the menu still on the screen. Press 1.
   - Right: Cod, `2`, as it is with no resize. The question is unchanged, unlike in bug 1 of the review
     above, and by NOTES.md it keeps its menu.
   - Seen: the buttons are `1`, `2` and `3`, and the log gets `1`.

5. **Closing a help screen moves the buttons in mid-haul, where hauls aren't numbered.**
   - Input: `Haul started`, nine fish, `Haul ended` / `Haul started`, and one Ling, all from MENU /
     `Species:`. The last two haul lines are still in view, and the first has scrolled off. The log shows
     help on the alternate screen, as `less` does, comes back and asks again.
   - Right: the same buttons, by rule 2. The log has printed no haul line and no report.
   - Seen: the haul is relearned from. Button 2 was Halibut, and is now Ling.

6. **A ticking reading stops all answers, if each tick is a new line.**
   - Input: each second, the log replaces `Weight (0.5-99.9):` with `Depth 301 m`, `Depth 302 m` and so on,
     and prints the question again below. Press a button every 0.3 s.
   - Right: a weight can be entered, by rule 10. NOTES.md does count a new row as a change, but rule 10
     must always hold.
   - Seen: through 40 presses, the status line says "THE PROMPT CHANGED", and nothing is sent.

7. **Nothing is ever learned, if a full-screen log waits on its haul's end line.**
   - Input: a curses log shows `Haul 1 started` and takes three Ling from MENU. It shows
     `Haul 1 ended. Press any key`, and clears the screen after the key. Hauls 2 and 3 are the same.
   - Right: Ling takes one press from haul 2 on, as it does if `Press any key` is on the next row. Both
     lines begin as the settings say.
   - Seen: no haul ends, and Ling still takes two presses in haul 3.

8. **Nothing is ever learned, if the end line begins with the start line's words.**
   - Input: `--haul-starts "haul #"`, for a log that prints `=== Haul 1 ===` and `Haul 1 ended`. Enter
     three Ling from MENU in each haul.
   - Right: Ling takes one press in haul 2, since both settings match their lines.
   - Seen: the status line says `Haul 1` after its end, and Ling still takes two presses.

9. **"Press Enter" has no Enter button below a numbered report.**
   - Input: `1. Cod 4.5 kg` / `2. Ling 3.0 kg` / `Press Enter to continue`.
   - Right: "Enter". README.md reads "Press Enter", and gives this limit only for an open question.
   - Seen: the buttons are "Cod 4.5 kg", "Ling 3.0 kg" and "Other…", and the first sends `1`.

### For the owner to decide

- **One refused slip spoils a question's numbers.** At `Hooks lost:`, which takes whole numbers, spell 8,
  1.2 (refused), 12 and 9. Hauls 2 and 3 offer only tenths, so 12 is sent as `12.0` and refused, and every
  answer has to be spelled. NOTES.md keeps refused answers, for the last 500.
- **A slow hotkey log gets a stray Enter.** One that echoes `A` and takes half a second to ask
  `Keep? [Y/n]` has that answered by Enter, unless you pass `--enter skip`.
- **A haul that never ends stops learning on the next trip.** After `Haul 12 started` and no end line,
  hauls 1 to 3 in the same run all show as "Haul 12", and none is learned from.
- **A range that narrows to a whole number enters other numbers.** The presses for 4.5 at
  `Weight (0-87.5):` enter 4 at `Weight (0-83):`. README.md allows it, but rule 3 doesn't.
- **A log that takes over five seconds to save on a hangup is killed.** No page says so.
- **A log that echoes a decimal comma gets part of a number.** For 4.25, it gets `4.2` and no Enter.
- **More shapes get the wrong buttons than README.md lists.** `* 2) Cod`, marked as the last choice, has
  no button, nor has `E[x]it`. `[1] Cod [2] Ling`, with single spaces, is one option. Keys from `01)` lose
  their names at `Species (1-3):`. `Weight (0.5-99.9) for cod (2-4 kg):` offers only 2 to 4, and
  `Weight (0,5-99,9):` no numbers.
