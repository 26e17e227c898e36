# Notes

## Open questions
- SPEC.md doesn't say which catch log this is, so its prompts are read by their usual shapes.
- SPEC.md doesn't say what marks a haul. The catch log's own "Haul 3 started" and "Haul 3 ended" lines are used.

## Rules that must always hold
1. We can enter every option and every number that the catch log allows, however rare it is.
2. The presses for an answer stay the same for the whole haul, even if the computer restarts.
3. A choice that we began for one prompt is never typed into another.
4. Back always undoes our last press, and never types anything.
5. The catch log gets just what we chose, once, as if we'd typed it on a keyboard.
6. What we enter most takes the fewest presses.
