# Notes

## Open questions
None.

## Rules that must always hold
1. Applying the output leaves exactly the same catalog as applying the input.
2. A variant never appears before its product or after that product's deletion. The same goes for a
   product and its shop.
3. No change waits beyond the window, measured by the stream's own clock.
4. Sellouts and takedowns go out at once, after the earlier changes that they depend on.
5. A burst of changes to one item goes out as its net effect, and something created and deleted
   within the window vanishes altogether.
6. Nothing that's held is lost when the input ends or turns out to be bad, or when the filter is
   asked to stop.
7. If output is lost, the filter stops reading, and doesn't name a line to resume from.
8. A well-formed takedown never stops the feed, even if its item is already gone. Rules 1 to 4 hold
   for streams with such takedowns too.
9. A line whose `at` is over 99999999999999 is malformed, even a tick, and doesn't move the clock.
10. If the filter stops early after handling a line, it says where to resume, unless its output was
    lost or it was killed outright.

## Other rules
- The window runs from an item's first held change, and later ones don't extend it. A change made at
  `t` goes out when the clock reaches `t` + window, before a line with that time is handled.
- Changes go out in the order of their times, and then of their arrival, unless they're pulled along.
- A line that's stamped before the clock is accepted, and its window runs from its own stamp. So
  after a wrong stamp that's far ahead but within the limit, changes pass unmerged, with that stamp,
  and aren't stuck.
- Changes are merged in the order of their lines, whatever their stamps.
- A sellout pulls along its item's held changes and its parents' held creations, but not their edits.
  A restock waits like any other change, and creating an item with no stock isn't a sellout.
- Every takedown goes out, after the held creations of its shop, its product and its item. So a new
  item that's taken down doesn't vanish, and the index sees it for a moment.
- A takedown of an item whose deletion is held goes out in that deletion's place. If the item is then
  listed again, that waits as any creation does.
- A takedown leaves a held deletion of its shop or product to wait, unless a creation pulls it along.
- A creation that has been pulled along can no longer vanish.
- A deletion or a takedown drops the held edits of its item, and all that's held below it. A deletion
  then goes out when the earliest of those was due.
- An item that's deleted and created again goes out as both, so that its old fields and variants go.
- Adjustments that cancel out send nothing. A field that's set back to its old value is still sent.
- A field's value is replaced whole, and null is passed on like any other value.
- Blank lines are skipped. An unknown member, or a null outside `fields`, makes a line malformed.
- The window is rounded down to whole milliseconds, and with `0s` nothing is held.
