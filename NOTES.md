# Notes

## Open questions
The spec is a brief, so these were decided here.

- **What is a takedown?** It's taken to be a deletion that can't wait, such as a moderator's. It
  removes the item, and doesn't just hide it.
- **Does an item that's created and taken down within the window vanish?** The spec could be read
  either way. Here every takedown goes out, so the item's creation goes out just before it.
- **How is a sellout known?** The filter joins a live stream and has no copy of the catalog. So each
  stock adjustment has to give the stock that's left, which can't be negative.
- **Should a bad line stop the feed?** It does, since skipping it could leave the index wrong for
  good. Everything before that line goes out first.

## Rules that must always hold
1. Applying the output leaves exactly the same catalog as applying the input.
2. A variant never appears before its product or after that product's deletion. The same goes for a
   product and its shop.
3. No change waits beyond the window, measured by the stream's own clock.
4. Sellouts and takedowns go out at once, after the earlier changes that they depend on.
5. A burst of changes to one item goes out as its net effect, and something created and deleted
   within the window vanishes altogether.
6. Nothing that's held is lost when the input ends or turns out to be bad, or when the filter is
   asked to stop.
