# Notes

## Rules that must always hold
1. Applying the output leaves exactly the same catalog as applying the input, without its dropped
   lines.
2. A variant never appears before its product or after that product's deletion. The same goes for a
   product and its shop.
3. No change waits beyond the window, measured by the stream's own clock.
4. Sellouts and takedowns go out at once, after the earlier changes that they depend on. Only rule 14
   can drop a sellout. A well-formed takedown never stops the feed, unless its `seq` is wrong or
   missing. Its item may already be gone, and rules 1 to 3 still hold.
5. A burst of changes to one item goes out as its net effect, and something created and deleted
   within the window vanishes altogether. With `--quiet`, a pause that long ends a burst of updates.
6. Nothing that's held is lost when the input ends or turns out to be bad, or when the filter is
   asked to stop. If saving fails, it's the next run that sends it.
7. A filter that stops early after handling a line says where to resume, unless its output was lost,
   saving failed or it was killed outright. With `--state`, `--position` then says. If output is lost,
   the filter stops reading and names no line, and with `--state` it says how to get the output back.
8. A line whose `at` is over 99999999999999 is malformed, even a tick, and doesn't move the clock.
9. Repeating numbered lines never changes the output.
10. With `--state`, however often the filter is killed, even while recovering, it's enough to send
    again all that follows the position, and to drop the output numbers that were already seen. The
    index then ends with the feed's catalog, and never gets an item without its parent. That's for a
    true history, since a restart forgets what was just removed.
11. No output number is ever skipped, or given to two different lines.
12. With `--state`, all that the filter has accepted is saved whenever it waits for input.
13. With `--quiet`, once an item has been quiet for that long, none of its updates is still held,
    unless it's part of a held creation.
14. While an item is just removed, as README.md defines that, each new change to it or below it is
    dropped, except a takedown or its own creation. No change in a true history is ever dropped. A
    dropped line moves the clock and uses up its `seq`, and has no other effect, even after a recovery.
15. No line is dropped or skipped without a word, unless it's blank. One message covers a row of
    repeats, which ends when a numbered line uses up its number.
16. The output's numbers never start from 1 without a word, even if a first run is killed.

## Other rules

### Time
- The window runs from an item's first held change, and later ones don't extend it. A change made at
  `t` goes out when the clock reaches `t` + window, before a line with that time is handled.
- A line that's stamped before the clock is accepted, and its window runs from its own stamp.
- The window and the quiet time are rounded down to whole milliseconds. A window of `0s` holds nothing.
- Every held update counts for the quiet time, even one that cancels out or sets nothing. Updates that
  have already gone out, such as a sellout, don't count.
- A contradictory line moves the clock.

### Merging
- Changes are merged in the order of their lines, whatever their stamps.
- Adjustments that cancel out send nothing. A field that's set back to its old value is still sent.
- A field's value is replaced whole, and null is passed on like any other value.
- An item that's deleted and created again goes out as both, so that its old fields and variants go.
- A deletion or a takedown discards the held edits of its item, and all that's held below it. A
  deletion then goes out a window after the earliest of those.

### Sellouts, takedowns and races
- A sellout pulls along its item's held changes and its parents' held creations, but not their edits.
- A takedown pulls along the held creations of its shop, its product and its item. A creation that
  has been pulled along can't vanish, so the index sees a new item that's taken down for a moment.
- A takedown goes out in place of its item's held deletion. It leaves a held deletion of its shop or
  product to wait, unless a creation pulls that along.
- An item that's removed twice is just removed until a window after the higher stamp. A deletion that
  was dropped doesn't count.
- Creating an item again ends only its own removal. A variant that was itself just removed stays so.

### Lines and the state folder
- Blank lines are skipped. An unknown member, or a null outside `fields`, makes a line malformed.
- Held changes have no output numbers yet, so `--resend-after` can't name them.
- `--resend-after N` takes the index's word that it has just the lines up to N. If that run is killed,
  the next one sends the rest without being asked.
- `--position` refuses a damaged folder as a run does, and ignores FILE, `--window` and `--quiet`.
- A folder with no file named `journal` counts as new, and other files in it are left alone. Every run
  that opens a folder makes that file, so the folder is no longer new even if the run had no input.
