# coalesce

During a sale, a marketplace can change its listings faster than its search index can absorb.
`coalesce` is a command that sits between the two. It reads changes to shops, products and variants,
holds them for a short window, and writes their net effect. Sellouts and takedowns go out at once.
Applying its output leaves the same catalog as applying its input.

## Trying it
Build the program, and run it on the eight lines of [examples/sale.jsonl](examples/sale.jsonl):

    stet build
    tmp/main --window 2s examples/sale.jsonl

It prints four lines. The sellout pulls along the creations that it needs, two sales of coffee become
one, and a product that was made by mistake vanishes.

    {"at":600,"op":"create","shop":"ani","product":"batik","fields":{"name":"Batik"}}
    {"at":600,"op":"create","shop":"ani","product":"batik","variant":"xl","stock":1}
    {"at":600,"op":"update","shop":"ani","product":"batik","variant":"xl","by":-1,"stock":0}
    {"at":2000,"op":"update","shop":"ani","product":"kopi","fields":{"price":39000},"by":-7,"stock":93}

## The stream
Each line is a JSON object with `at`, the time in whole milliseconds, and `op`. A change names its
item by strings: a `shop`, a `shop` and a `product`, or those and a `variant`. The output has the same
format, with `at` set to the time at which each line left.

| `op` | Other members | Meaning |
|-|-|-|
| `create` | `fields`, `stock` (0 if left out) | Adds a new item. |
| `update` | `fields`, and `by` with `stock` | Sets those fields, and adjusts the stock `by` an amount, which leaves `stock`. It's a *sellout* if it takes the stock down to 0. |
| `delete` | | Removes the item and all below it. |
| `takedown` | | Does the same, but can't wait. It always goes out, and changes nothing if the item is already gone. |
| `tick` | | Only moves the clock. It names no item, and isn't passed on. |

A shop has no stock. `fields` is an object of any JSON values that are nested at most 10,000 deep, and
a field's latest value wins. A name may be repeated inside a value, which is passed on with all its
members in their order. A deeper value, or a repeated member of the line or of `fields` itself, makes
the line malformed.

The clock is the highest `at` so far. The wall clock has no say, so **send ticks when the stream is
quiet**, or held changes stay until the next line or the end of the input.

A line whose `at` is over 99999999999999 (fourteen nines) is malformed, which catches a stamp in
microseconds. A smaller wrong stamp is still believed. If it's far ahead, later changes pass unmerged,
with that stamp, until their own stamps catch up with it or you restart the filter.

Apart from takedowns and the races described below, the input has to be a true history of the catalog,
though it may start anywhere. The filter keeps no catalog, so it only notices a contradiction, such as
a second creation, among the changes that it holds. **Don't repeat a line that has no number.** A
repeated creation can cancel a real deletion, and the item then stays in the index.

## Options
    tmp/main [OPTIONS] [FILE]

With no FILE, or with `-`, the filter reads standard input and answers as lines arrive. A TIME is
written as in `500ms`, `1.5s` or `2m`.

| Option | What it does |
|-|-|
| `-w`, `--window TIME` | Sets the longest that a change may wait. The default is `5s`. |
| `--quiet TIME` | [Sends an item's updates sooner](#sending-updates-sooner), once it has had none for this long. |
| `--state DIR` | Keeps what the next run needs in this folder, so that the filter [survives a kill](#surviving-a-kill). |
| `--resend-after N` | Starts the output at number N+1, and then goes on as usual. It needs `--state`. |
| `--position` | Prints the last input `seq` that was saved, or `none`, and stops. It needs `--state`, and can't be combined with `--resend-after`. |
| `-h`, `--help` | Lists the options. |

If `--state` is given twice, the last one counts.

## Numbered lines
Any line may have `seq`, a whole number from 0 to 99999999999999. The first may be any of those, and
each later one is compared with the last number that was used:
- If it's one higher, the line is handled as usual.
- If it's the same or lower, the line is a repeat and is skipped, even if it's a takedown.
- Otherwise there's a gap. That's a bad line, with a message such as "expected seq 42, but got 43".

A run's first repeat gets a message, and so does the first after each line that uses up its number:
"line 1: skipping repeats: got seq 1, but the last accepted is 500". **If the feed has started its
numbers again, this means that its new lines are being skipped.**

Neither a repeat nor a gap moves the clock. A malformed line is refused whatever its `seq`, and no
refused line uses up its number. Line numbers in messages count repeats too.

## Changes that race with a removal
A shopper may buy an item just as a moderator takes it down. So an item counts as *just removed* from
its deletion or takedown until the clock reaches that line's `at` plus the window, or until the item
is created again. It makes no difference whether the removal has gone out or vanished.

Meanwhile the item's updates and deletions are dropped, and so are creations, updates and deletions
below it. A takedown is never dropped. A dropped line first moves the clock, and it uses up its `seq`,
but it has no other effect. The feed goes on, with a message such as "line 2: dropped, since its item
was just removed".

A later change isn't caught, so once the window has passed, a sale of the removed item goes out like
any other. Each run also starts with nothing just removed, even with `--state`, so a change isn't
caught if the filter restarts between the removal and the change.

## Sending updates sooner
With `--quiet TIME`, an item's held update goes out once the item has had no update for that long, by
the stream's clock. So with `--window 30s --quiet 2s`, updates at 0, 1500 and 3000 leave as one line
with `at` 5000, and not 30000.
- Each update starts the quiet time afresh, but the window is still the limit. An item that never goes
  quiet is sent when its window ends.
- Only the item's own updates count, and not its parents', its variants' or a skipped repeat.
- The quiet time runs from the highest stamp among the merged updates. If it has already run out, as
  with `0s` or a late line, the update goes out at once.
- Creations and deletions wait for their window, and so do updates that are merged into a creation.
- Since `--quiet` holds less, fewer wrong stocks are noticed.

With or without `--quiet`, changes go out as they fall due, unless they're pulled along. Those that
fall due in the same millisecond leave in the order of their first stamps, and then of their arrival.
So does all that's still held when the filter stops.

## Stopping
| Exit code | Why the filter stopped |
|-|-|
| 0 | The input ended. |
| 1 | A line was malformed, contradicted a held change or came after a gap. |
| 2 | An option was wrong, the input couldn't be read or the state folder couldn't be used. |
| 101 | The output couldn't be written. |
| 141 | The output was a pipe that had closed. |

At the end of the input, a bad line or a failed read, and on SIGINT, SIGTERM or SIGHUP, the filter
first sends all that it holds. So that you can resume, it names a bad line. After a signal or a failed
read, it says "stopped after line 2", with the last whole line's number, and you should send again all
that follows that line. If a read fails before the first whole line, it only gives the reason.

If the filter can't write its output, it stops reading. What it held is then lost, so it names no
line. The same goes if it's killed outright, as by a second Ctrl-C. SIGQUIT counts as being killed
outright. Output that fills its disk can end in half a line. To lose nothing in these cases, use
`--state` with `--resend-after`.

## Surviving a kill
`--state DIR` keeps what the next run needs in that folder, which is made if it's missing.
- Every change then needs a `seq`, though a tick doesn't. The last number that was used carries over
  between runs. The clock starts afresh, and `--window` and `--quiet` may differ from run to run.
- Each output line begins with a `seq` of its own, counting from 1 across runs. A run that starts
  with no saved state says "new state folder: output is numbered from 1" before it reads input. If you
  didn't expect that, check the folder's name.
- Whenever the filter waits for input, all that it has accepted is saved.
- After a kill or lost output, the next run first sends whatever may not have been written, and then
  all that was held, as a clean stop would have. It doesn't wait for input to do so.

**Give `--resend-after` at every start,** with the last number that the index kept, or 0 if it has
none. `--state` alone doesn't bring back lines that were written but never read, such as those left in
a pipe when the index's loader dies. A run whose output was lost says so and gives this advice, but the
filter can't tell that a loader has died unless it has more to write. The option also guards against a
mistyped folder, since a new one refuses any number above 0. Each old line is sent exactly as it was,
and at least the last 100,000 lines written are kept.

The filter says why and exits with 2, having sent and changed nothing, if the folder is unusable,
damaged or in use, if N is above the last number given out, or if line N+1 is no longer kept. If
saving fails later, it stops with 2 and names no line, and the next run recovers as after a kill.

### A recovery from start to end
This run starts a new folder, gets seven lines, and is killed while it still holds the sales of coffee:

    $ rm -rf tmp/kept
    $ (head -n 7 examples/numbered.jsonl; sleep 2) | timeout -s KILL 1 tmp/main --state tmp/kept --resend-after 0
    coalesce: new state folder: output is numbered from 1
    {"seq":1,"at":600,"op":"create","shop":"ani","product":"batik","fields":{"name":"Batik"}}
    {"seq":2,"at":600,"op":"create","shop":"ani","product":"batik","variant":"xl","stock":1}
    {"seq":3,"at":600,"op":"update","shop":"ani","product":"batik","variant":"xl","by":-1,"stock":0}

Ask how far it got. `--position` reads no input, changes nothing, and works while a filter is running.

    $ tmp/main --state tmp/kept --position
    7

Send again all that follows that number, and say that the index kept the output up to number 3.
Starting earlier in the input does no harm.

    $ tail -n +8 examples/numbered.jsonl | tmp/main --state tmp/kept --resend-after 3
    {"seq":4,"at":600,"op":"update","shop":"ani","product":"kopi","fields":{"price":39000},"by":-7,"stock":93}

If the index's loader died too, and only got as far as number 2, ask for the rest:

    $ tmp/main --state tmp/kept --resend-after 2 < /dev/null
    {"seq":3,"at":600,"op":"update","shop":"ani","product":"batik","variant":"xl","by":-1,"stock":0}
    {"seq":4,"at":600,"op":"update","shop":"ani","product":"kopi","fields":{"price":39000},"by":-7,"stock":93}

Some lines may come twice, so **have the index drop the numbers that it has already seen.** It should
also drop a killed run's last line if that has no newline, since it will come again whole. In a pipe
on Linux, only a line of over 4,096 bytes can be cut like that.

### Power cuts and disk space
The state survives a power cut, as long as the disk keeps what it has synced, because output is synced
before it's printed. Afterwards, ask for the position afresh, and recover as above.

The folder has one file, `journal`, with the kept lines and what's held. It's rewritten at each start
and whenever it has grown by half, so leave room for a second copy. With lines of about 110 bytes, it
takes about 20 MB, unless very many items are held. Removing it starts the numbers from 1 again.
A folder from a version without `--quiet` still opens, but that version may refuse a newer folder as
damaged.

## What's proved
The proofs are about a single run. They start from the changes that were parsed, and end with those
that are formatted. `stet prove` checks them.

### Merging
These hold for any number of items and changes, any window, any quiet time or none, and any starting
catalog. They assume that the accepted changes are a true history of that catalog, apart from
takedowns of items that are already gone. A change that's dropped doesn't count as accepted, or as
input. With `--state`, "the output" here means the changes that are handed over to be saved. The claims
are in [src/filter.stet](src/filter.stet), and [src/meaning.stet](src/meaning.stet) defines their
terms.
- Once the input ends, the output has left the same items, fields and stock as the input.
- Each change that goes out makes sense when it does. So no item appears before its shop or product,
  or after their deletion. Only a takedown can name such an item, and it then changes nothing.
- The output is never a whole window behind. After each line, whatever it shows of an item is either
  up to date, or was true until less than a window ago.
- After each line, an item that has had no update for the quiet time has none held, except as part of
  its creation. If it's listed, the output shows its fields and stock just as the input does, unless
  it was created less than a window ago.
- A sellout or a takedown goes out at once, unmerged, after the changes that it needs.
- Nothing goes out early. An item's changes wait until a window or a quiet time ends, for that item
  or one below it. The exceptions are the end of the input, and a change at or below the item that's
  a sellout, a takedown or so late that its own wait is already over.
- Nothing stays held for an item that neither the input nor the output now has. So a new item that's
  deleted before its creation has gone out vanishes.
- No change in a true history is dropped or refused as a contradiction, and a takedown never is,
  whatever came before it.
- In any stream, true or not, a change is dropped just when it races with a removal, as described
  above. It's then never held or sent, and doesn't stop the feed.

### Reading and printing
These claims are in [src/handling.stet](src/handling.stet), [src/run.stet](src/run.stet) and
[src/printing.stet](src/printing.stet).
- Each line that's read is handled once, in order, and none is read after a bad one.
- A repeat is skipped and a gap is refused, and neither changes what's held, what goes out or the
  clock. No refused line uses up its number. A dropped line does, and it moves the clock.
- No line takes the clock past fourteen nines, and a malformed one changes nothing, not even the
  clock.
- Without `--state`, each change that the filter gives out is printed once, in order, before the next
  line is handled. However the reading ends, all that's held is printed. That leaves out a panic and
  being killed.
- The filter checks that all it prints was written. If a check fails, it reads no more, and the run
  ends as one whose output was lost.
- When a bad line, a signal or a failed read stops the reading, the filter knows which line it handled
  last.

### Saving
These steps of a run with `--state` are proved, but recovery as a whole isn't.
- Each change that's numbered gets the next number.
- After accepting a line, the filter saves before it waits for more input. What it saves is synced.
- Outside a recovery, lines are first saved, then printed in order, and only then marked as written.
- The copy that's made for saving has just what's held, the clock, the window and the quiet time, and
  restoring that copy brings them back.
- `--position` can't read standard input or write to a file.
- A run whose output was lost doesn't end without a message.

## What's only tested
- JSON is read and written rightly, and the options, messages and exit codes are as described.
- A signal ends the reading, and lost output is noticed before the filter waits for more input.
- No other change goes out as a sellout or a takedown, and neither pulls along its parents' edits.
- A burst leaves as one line, and adjustments that cancel out send nothing.
- An update whose own quiet time has already run out still waits if it's merged into a creation, or
  into updates with higher stamps.
- An item that's deleted and listed again gets a new window, in which it can vanish.
- Unrelated items leave in the order described, and a line that waited has the right `at`.
- A takedown goes out in place of its item's held deletion, and leaves a parent's to wait.
- In a stream that isn't a true history, changes that were held before a takedown don't go out after
  it.
- Every contradiction among the held changes is noticed.
- With `--state`, all changes get through the folder to the output. **This is only tested even for a
  run that's never killed.**
- **Recovery works.** The right things are saved and read back, a dropped line stays dropped, and the
  index ends with the feed's catalog.
- Repeats and gaps are noticed across runs, and no output number is skipped or reused across runs.
- Old lines can be sent again, a folder that's in use or damaged is refused, and its size stays bounded.

`stet test --scripts` runs the tests. They apply generated histories to a plain catalog, and compare
each line, drop and refusal with a slow model of the filter, with and without a quiet time. Some
histories go through the whole command, and end in a bad line, a signal, a failed read, a closed pipe
or a full disk. [src/crashes.tests](src/crashes.tests) simulates kills, power cuts and disk faults in
runs and in recoveries, and [test/kills.py](test/kills.py) kills the built program 60 times in a flash
sale. No real power cut has been tried.

## Speed and memory
These rough figures all come from one machine, with two million updates in each run.

| Load | Without `--state` | With `--state` |
|-|-|-|
| 5,000 busy items | 800,000 changes a second, in 6 MB | 330,000 a second, in 13 MB |
| 450,000 items held at once | 240,000 a second, in 250 MB | 75,000 a second, in 610 MB |

With `--state`, the filter syncs once for each read of up to 64 KB, so a slow disk sets the pace. Each
removal is remembered for a window or two, and a million in one window took 130 MB.
