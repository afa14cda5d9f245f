# Notes

## Open questions
None.

## Rules that must always hold
1. Applying the output leaves exactly the same catalog as applying the input, without its dropped
   lines.
2. A variant never appears before its product or after that product's deletion. The same goes for a
   product and its shop.
3. No change waits beyond the window, measured by the stream's own clock.
4. Sellouts and takedowns go out at once, after the earlier changes that they depend on. Only
   rule 16 can drop a sellout.
5. A burst of changes to one item goes out as its net effect, and something created and deleted
   within the window vanishes altogether. With `--quiet`, a pause that long ends a burst of updates.
6. Nothing that's held is lost when the input ends or turns out to be bad, or when the filter is
   asked to stop. If saving fails, it's the next run that sends it.
7. If output is lost, the filter stops reading, and doesn't name a line to resume from.
8. A well-formed takedown never stops the feed, even if its item is already gone. Rules 1 to 4 hold
   for streams with such takedowns too. Only its `seq` can count against it: a repeat is skipped, and
   a gap is a bad line.
9. A line whose `at` is over 99999999999999 is malformed, even a tick, and doesn't move the clock.
10. If the filter stops early after handling a line, it says where to resume, unless its output was
    lost, saving failed or it was killed outright. With `--state`, `--position` then says.
11. Repeating numbered lines never changes the output.
12. With `--state`, however often the filter is killed, even while recovering, it's enough to send
    again all that follows the position, and to drop the output numbers that were already seen. The
    index then ends with the feed's catalog, and never gets an item without its parent. That's for a
    true history, since a restart forgets what was just removed.
13. No output number is ever skipped, or given to two different lines.
14. With `--state`, all that the filter has accepted is saved whenever it waits for input.
15. With `--quiet`, once an item has been quiet for that long, none of its updates is still held,
    unless it's part of a held creation.
16. While an item is just removed, no new change to it or below it reaches the index, except a
    takedown or its own creation. It's just removed from its deletion or takedown until the clock
    reaches that line's `at` plus the window, it's created again or the run ends.
17. No change in a true history is ever dropped.
18. A dropped line moves the clock and uses up its `seq`. It has no other effect, even after a
    recovery.
19. No line is dropped or skipped without a word, unless it's blank. One message covers a row of
    repeats, which ends when a numbered line uses up its number.
20. The output's numbers never start from 1 without a word, even if a first run is killed.
21. With `--state`, a run whose output was lost says so, and says how to get it back.

## Other rules
- The window runs from an item's first held change, and later ones don't extend it. A change made at
  `t` goes out when the clock reaches `t` + window, before a line with that time is handled.
- `--quiet` only ever brings an update forward. By rule 3, an item that never goes quiet is still sent
  when its window ends, so a quiet time of a window or more changes nothing.
- Changes go out as they fall due, unless they're pulled along. Those due in the same millisecond, and
  all that's held at a stop, go by their first change's stamp, and then its arrival.
- The quiet time runs from the highest stamp among an item's held updates, even those that cancel out
  or set nothing. Updates that have already gone out, such as a sellout, don't count.
- A line that's stamped before the clock is accepted, and its window runs from its own stamp. So
  after a wrong stamp that's far ahead but within the limit, changes pass unmerged, with that stamp,
  and aren't stuck.
- Changes are merged in the order of their lines, whatever their stamps.
- A sellout pulls along its item's held changes and its parents' held creations, but not their edits.
  A restock waits like any other change, and creating an item with no stock isn't a sellout.
- Every takedown goes out, after the held creations of its shop, its product and its item. So a new
  item that's taken down doesn't vanish, and the index sees it for a moment.
- A takedown of an item whose deletion is held goes out in that deletion's place. If the item is then
  listed again, that waits as any creation does.
- A takedown leaves a held deletion of its shop or product to wait, unless a creation pulls it along.
- A creation that has been pulled along can no longer vanish.
- A deletion or a takedown drops the held edits of its item, and all that's held below it. A deletion
  then goes out a window after the earliest of those, even with `--quiet`.
- An item that's removed twice is just removed until a window after the higher stamp. A deletion that
  was dropped doesn't count.
- Creating an item again ends only its own removal. A variant that was itself just removed stays so.
- An item that's deleted and created again goes out as both, so that its old fields and variants go.
- Adjustments that cancel out send nothing. A field that's set back to its old value is still sent.
- A field's value is replaced whole, and null is passed on like any other value.
- Blank lines are skipped. An unknown member, or a null outside `fields`, makes a line malformed.
- The window is rounded down to whole milliseconds, and with `0s` nothing is held. The quiet time is
  rounded the same way.
- A numbered tick uses up its number, and a repeated one is skipped like any other repeat.
- A contradictory line moves the clock, though it doesn't use up its number.
- Held changes have no output numbers yet, so `--resend-after` can't name them.
- `--resend-after N` takes the index's word that it has just the lines up to N. If that run is killed,
  the next one sends the rest without being asked.
- A refused `--resend-after` doesn't make a missing folder. With 0, it's fine on a new one.
- `--position` refuses a damaged folder as a run does, and ignores FILE, `--window` and `--quiet`.
- A folder with no file named `journal` counts as new, and other files in it are left alone. Every run
  that opens a folder makes that file, so the folder is no longer new even if the run had no input.
