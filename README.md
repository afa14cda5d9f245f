# coalesce

A filter between a marketplace and its search index. It holds listing changes for a short window,
and writes their net effect. Sellouts and takedowns go out at once.

    stet build
    tmp/main --window 2s examples/sale.jsonl

The eight lines of [examples/sale.jsonl](examples/sale.jsonl) become four. The sellout pulls along
the creations that it needs, two sales of coffee become one, and a product made by mistake vanishes:

    {"at":600,"op":"create","shop":"ani","product":"batik","fields":{"name":"Batik"}}
    {"at":600,"op":"create","shop":"ani","product":"batik","variant":"xl","stock":1}
    {"at":600,"op":"update","shop":"ani","product":"batik","variant":"xl","by":-1,"stock":0}
    {"at":2000,"op":"update","shop":"ani","product":"kopi","fields":{"price":39000},"by":-7,"stock":93}

With no file, it reads standard input and answers as lines arrive. The window is 5s by default.

## The stream
Each line is a JSON object with `at`, the time in whole milliseconds, and `op`. A change names its
item by strings: a `shop`, a `shop` and a `product`, or those and a `variant`.

| `op` | Other members | Meaning |
|-|-|-|
| `create` | `fields`, `stock` (0 if left out) | A new item. |
| `update` | `fields`, and `by` with `stock` | Sets those fields, and adjusts the stock `by` an amount, which leaves `stock`. It's a **sellout** if it takes the stock down to 0. |
| `delete` | | Removes the item and all below it. |
| `takedown` | | The same, but it can't wait. |
| `tick` | | Only moves the clock. It names no item, and isn't passed on. |

`fields` is an object of any JSON values, and a field's latest value wins. A shop has no stock.
The output has the same format, with `at` set to the time at which each line left.

The clock is the latest `at` so far. The wall clock has no say, so **send ticks when the stream is
quiet**, or held changes stay until the next line or the end of the input.

The input has to be a true history of the catalog, though it may start anywhere. The filter keeps no
catalog, so it only notices a contradiction, such as an edit after a deletion, among what it holds.

## Stopping
It exits with 0 at the end of the input, 1 at a malformed or contradictory line, and 2 for a wrong
option or unreadable input. In each case, and on SIGINT, SIGTERM or SIGHUP, it first sends all that
it holds. After a bad line or a signal it names the line, so that you can resume. If it's killed
outright, or can't write its output (101, or 141 for a closed pipe), what it held is lost.

## What's proved and what's tested
Proved:
- Merging the changes to one item has the same effect on that item's existence, fields and stock as
  applying them one by one. A creation and a deletion that meet cancel out.
- After each change or tick, nothing that's still held is stamped a whole window ago, and merging
  never moves an item's stamp later. That a change gets the right stamp, and is written out when it
  stops being held, is only tested.
- A sellout or a takedown that isn't refused is released at once, unmerged. That it's then printed,
  after the changes that it depends on, is only tested.

Tested, by applying generated histories and their output to a plain catalog:
- The whole output leaves the same catalog as the input, and no true history is refused.
- No item appears before its shop or product, or after their deletion.
- The index is never more than a window behind, and short-lived items never reach it.

The JSON format, the exit codes and signals are tested too.

In one trial, it took 550,000 changes a second to 5,000 busy items, in 13 MB. With 450,000 items
held at once, it took 75,000 a second, in 300 MB.
