# coalesce

A filter between a marketplace and its search index. It holds listing changes for a short window,
and writes their net effect. Sellouts and takedowns go out at once.

    stet build
    tmp/main --window 2s examples/sale.jsonl

The eight lines of [examples/sale.jsonl](examples/sale.jsonl) become four. The sellout pulls along
the creations that it needs, two sales of coffee become one, and a product made by mistake vanishes:

    {"at":600,"op":"create","shop":"ani","product":"batik","fields":{"name":"Batik"}}
    {"at":600,"op":"create","shop":"ani","product":"batik","variant":"xl","stock":1}
    {"at":600,"op":"update","shop":"ani","product":"batik","variant":"xl","by":-1,"stock":0}
    {"at":2000,"op":"update","shop":"ani","product":"kopi","fields":{"price":39000},"by":-7,"stock":93}

With no file, it reads standard input and answers as lines arrive. The window is 5s by default.

## The stream
Each line is a JSON object with `at`, the time in whole milliseconds, and `op`. A change names its
item by strings: a `shop`, a `shop` and a `product`, or those and a `variant`.

| `op` | Other members | Meaning |
|-|-|-|
| `create` | `fields`, `stock` (0 if left out) | A new item. |
| `update` | `fields`, and `by` with `stock` | Sets those fields, and adjusts the stock `by` an amount, which leaves `stock`. It's a **sellout** if it takes the stock down to 0. |
| `delete` | | Removes the item and all below it. |
| `takedown` | | The same, but it can't wait. It always goes out, and changes nothing if the item is already gone. |
| `tick` | | Only moves the clock. It names no item, and isn't passed on. |

`fields` is an object of any JSON values, and a field's latest value wins. A shop has no stock.
The output has the same format, with `at` set to the time at which each line left.

The clock is the latest `at` so far. The wall clock has no say, so **send ticks when the stream is
quiet**, or held changes stay until the next line or the end of the input.

A line whose `at` is over 99999999999999 (fourteen nines) is malformed, which catches a stamp in
microseconds. **A smaller wrong stamp is still believed.** If it's far ahead, later changes pass
unmerged until their stamps catch up with it, or you restart the filter.

Takedowns apart, the input has to be a true history of the catalog, though it may start anywhere.
The filter keeps no catalog, so it only notices a contradiction, such as an edit after a deletion,
among what it holds. **Don't repeat a line.** A repeated creation can cancel a real deletion, and the
item then stays in the index.

## Stopping
It exits with 0 at the end of the input, 1 at a malformed or contradictory line, and 2 for a wrong
option or unreadable input. In each case, and on SIGINT, SIGTERM or SIGHUP, it first sends all that
it holds. So that you can resume, it names a bad line, and after a signal or a failed read it says
"stopped after line 2", with the last whole line's number. Send again all that follows that line. If
a read fails before the first whole line, it only gives the reason.

If it can't write its output, it stops reading and exits with 101, or 141 for a closed pipe. What it
held is then lost, so it names no line. The same goes if it's killed outright, as by a second Ctrl-C.

## What's proved and what's tested
These are proved for any number of items and changes, any window and any starting catalog, as long
as the accepted changes are a true history of that catalog. That may have takedowns of items that are
already gone. The claims are in [src/filter.stet](src/filter.stet), and
[src/meaning.stet](src/meaning.stet) defines their terms.
- Once the input ends, the output has left the same items, fields and stock as the input.
- Each change that goes out makes sense when it does. So no item appears before its shop or product,
  or after their deletion. Only a takedown can name such an item, and it then changes nothing.
- The output is never a whole window behind. After each line, if it shows an item's existence, stock
  or field differently from the input, then it shows it as it was just before a change that's
  stamped less than a window ago.
- A sellout or a takedown goes out at once, unmerged, after the changes that it needs.
- Nothing goes out for an item while all that's held at or below it is within its window, unless
  there's a sellout or a takedown there, or the input ends.
- Nothing stays held for an item that neither the input nor the output now has. So a new item that's
  deleted before its creation has gone out vanishes.
- No change in a true history is refused as a contradiction, and a takedown never is, whatever came
  before it.

These are proved of the command, in [src/main.stet](src/main.stet):
- Each line that's read is handled once, in order, and none is read after a bad one.
- No line takes the clock past fourteen nines, and a malformed one changes nothing, not even the
  clock.
- Each change that the filter gives out is printed once, in order, before the next line is handled.
- However the reading ends, all that's held is printed. That leaves out a panic and being killed.
- A run ends by checking that its output was written, and counts as a loss if any such check failed.
  No line is read after one has.
- A run that stops at a bad line, a signal or a failed read has the number of the last line that it
  handled.

The proofs start from the changes that were parsed, and end with those that are formatted. So these
are only tested:
- Reading and writing JSON, the options, the messages, the exit codes, and that a signal ends the
  reading.
- That lost output is noticed before the filter waits for more input.
- That no other change goes out as a sellout or a takedown.
- That a burst leaves as one line, and that adjustments which cancel out send nothing.
- That an item which is deleted and listed again gets a new window, in which it can vanish.
- The order of unrelated items, the `at` on a line that waited, and that a sellout or a takedown
  doesn't pull along its parents' edits.
- That a takedown goes out in place of its item's held deletion, and leaves a parent's to wait.
- That every contradiction among the held changes is noticed.

The tests apply generated histories to a plain catalog. Those have sellouts, late stamps, and
takedowns of items that are listed or gone. The tests also compare each line and each refusal with a
slow model of the filter. Some histories go through the whole command, and end in a bad line, a
signal, a failed read, a closed pipe or a full disk.

In one trial, it took 550,000 changes a second to 5,000 busy items, in 13 MB. With 450,000 items
held at once, it took 75,000 a second, in 300 MB.
