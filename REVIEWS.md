# Reviews

## 2027-01-07, of b8e5103: no bug found

### What was tried, on the built program
- 6,000 random histories, with late stamps, ties, sellouts and takedowns, under many windows and quiet
  times. Each matched a separate model line for line, and left the input's catalog. A third of them
  also went through a second filter.
- 300 histories that were killed several times each, with the window and the quiet time changed
  between runs, and then resent from a random number. One of 400,000 lines was stopped 17 times at
  random moments, by SIGKILL or SIGTERM. No number was skipped or reused, and the catalog was right.
- Odd text and options: half surrogates, NUL, CRLF, a byte-order mark, repeated names, deep nesting,
  the largest stocks, and 24 ways to write a time. Each accepted line also survived a kill.
- Large inputs, each with a kill and a recovery: a million held items, a 100 MB line, a million fields
  on one item, 200,000 takedowns, and stamps that run backwards. No run took over 5 seconds.
- A journal cut or changed at each byte, removed or replaced while in use, or reached through a link.
  Two filters on one folder, and one folder inside another.
- Slow readers on pipes and sockets, a signal in the middle of a line, `nohup`, and closed or full
  output.

### For the owner to decide
These follow from README.md or NOTES.md, so they aren't counted as bugs. Each was seen, and could hurt
a user. The worst is first.

1. **A feed that starts its numbers again is skipped without a word.** With position 500 saved,
   `{"seq":1,"at":9,"op":"takedown","shop":"a"}` gives no output, no message and exit 0. So it goes
   until the feed passes 500. Should skipped repeats be counted on standard error?
2. **A sale that races with a takedown reaches the index after it.** Take down product `p`, and then
   sell out its variant `v` or create variant `w`. Both go out after the takedown, with exit 0, though
   SPEC.md says that a variant never appears after its product's deletion. The input isn't a true
   history, but a moderator and a shopper could produce it. After a held `delete` of `p`, a sale of
   `p` stops the feed with exit 1 instead, and a takedown on the next line isn't read. Should such
   changes be dropped?
3. **If the index's loader dies, `--state` alone doesn't bring back what was in the pipe.** With a
   reader that exits without reading, takedown 1 goes into the pipe, and takedown 2 ends the filter
   with 141. The next run sends only number 2. The index has to notice the gap and ask with
   `--resend-after`. README.md's "Stopping" says only "To lose nothing in those cases, use `--state`".
4. **A mistyped or lost state folder counts as new.** It takes any `seq`, and numbers its output from
   1. An index that drops the numbers it has seen then drops new changes, and nothing says so. Should
   making a folder take an option?
5. **A repeated creation with no `seq` cancels a real deletion.** Create `p` at 0, tick at 5000, repeat
   the creation at 5001 and delete `p` at 5002. Only the first creation goes out, with exit 0, so `p`
   stays in the index.
6. **One wrong digit in a stamp turns merging off.** After a tick at 9797000000000, updates at
   1797000000000 and 1797000000001 go out unmerged, with the wrong stamp. There's no warning, and it
   lasts until a restart.
7. **`--quiet` lets more wrong stocks through.** A sale of one that leaves 9, and 3 seconds later a
   sale of one that leaves 5, are refused without `--quiet`. With `--quiet 2s` both go out, so an
   index that adds up `by` disagrees with one that reads `stock`.
8. **Output that fills its file can end in half a line.** The filter exits with 101. If the next run
   appends to that file, its first line is joined to the half. README.md warns of a cut line only for
   a killed run.
9. **A new item that's taken down is in the index for a moment,** since its creation goes out just
   before the takedown.

## 2027-01-07, of 01d9dbe: a second review, no bug found

### What was tried, on the built program
- About 490 runs with `--state`, each with an error, SIGKILL or SIGTERM at one sync, write, read,
  rename, open or lock, and then a recovery. No number was skipped or reused, and the catalog was
  right. A trace shows the syncs in the right order, but no real power cut was tried.
- Odd ids and values, held through a rewrite of the journal and a kill, came out the same. Kills
  during a rewrite leave one temporary file, which the next run removes.
- 1,643 calls of `--position` beside a busy filter, which never failed or went back, and
  `--resend-after` at the edge of the 100,000 kept lines.
- The version before `--quiet` (fd32308), on 4 million changes. The output is the same, and no slower.
  A folder that it left when killed, with 83,103 items held, recovers the same way.
- One huge held item (100,000 fields, or a 20 MB value) under 200,000 updates, variants or sellouts,
  and 600,000 deletions and creations. Each took under a second, also with `--quiet` or `--state`.
- A real terminal, with Ctrl-D, Ctrl-C, a hangup, and a stop and continue. Non-blocking pipes, and a
  signal just as the reader dies.
- Odd paths for FILE and the folder, a named pipe as FILE, closed standard streams, and output that's
  appended to the input.

### For the owner to decide
The nine above are still open. These were seen too, and an owner could have wanted each.

10. **A repeated name inside a field's value stops the feed.** README.md allows "any JSON values", but
    `{"seq":1,"at":0,"op":"update","shop":"a","fields":{"x":{"k":1,"k":2}}}` ends the run with exit 1
    and "has a duplicate key in an object". So does a value nested over 10,000 deep, as "nested too
    deeply". Sending the line again stops there again, and skipping it is a gap, so later takedowns
    wait until someone edits it. That matters if sellers can supply raw JSON. Should such values pass,
    or README.md name the two limits?
11. **`--state` given twice uses the last folder without a word.** With position 0 saved in `a`,
    `--state a --state b` starts `b` as new, and leaves `a` as it was. That's one more way into gap 4.
    Should a repeated option be refused?
12. **Ctrl-\ (SIGQUIT) and SIGUSR1 count as being killed outright.** Without `--state`, a held update
    is lost and no line is named, where SIGTERM sends it. Should they stop the filter cleanly too?
