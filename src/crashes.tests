// Checks rules 10 and 11, by stopping the command in every way and resuming as README.md says.
import json
import random
import sim
import server/scenarios { CommandResult, main_host, run_command }
import ./catalog { Catalog }
import ./change { Change }
import ./command { run_slowly, with_limits }
import ./histories { Step, history_of }
import ./lines
import ./model { Model }
import ./store { Limits }
import ./texts { numbered_from, without_shop_stock }

// With these limits, the journal is rewritten every few lines.
const small = Limits { kept_lines: 3, min_growth: 0 }

// A feed whose lines are numbered from 0, and the catalog that it leads to from an empty one.
data Feed { changes: List<Change>, catalog: Catalog }

fn feed_of(steps: [Step]) -> Feed {
  history = history_of(steps)
  start =
    history.start.listings.map((item, listing) => Change { at: 0, item, action: :create(listing) })
  changes = (start + history.changes).map(without_shop_stock)
  var catalog = Catalog {}
  for change in changes { catalog.apply(change) }
  Feed { changes, catalog }
}

fn Feed.after_position(self) -> List<Text> {
  outcome = run_command("--state kept --position")
  expect outcome.exit_code == 0
  position = if outcome.stdout == "none\n" {
    -1
  } else {
    outcome.stdout.trim().to_int() else panic("not a position")
  }

  numbered_from(position + 1, @changes[position + 1..])
}

data Index { seen: List<Text> = [], catalog: Catalog = Catalog {} }

// Drops the numbers that were already seen. `Catalog.apply` fails if an item has no parent.
fn Index.load(edit self, output: Str) {
  for text in output.lines() {
    seq = json.parse(text).at("seq").json().to_int() else panic("each line has a number")
    if seq <= @seen.size {
      expect text == @seen[seq - 1]
      continue
    }

    expect seq == @seen.size + 1
    @seen.push(text)
    :change(change) = lines.parse(text).event else panic("a tick isn't passed on")
    @catalog.apply(change)
  }
}

fn Index.finish(edit self, feed: Feed) {
  // If a sync failed and its record couldn't be cut off, no reader can tell that it isn't saved. A
  // power cut just after --position then takes the answer back, so that case sends the whole feed.
  is_misleading = main_host().edit_disk(disk => disk.has_lost_writes())
  input = if is_misleading { numbered_from(0, feed.changes) } else { feed.after_position() }
  outcome = run_command("--state kept -w 4ms", input.join(""))
  expect outcome.exit_code == 0
  @load(outcome.stdout)
  expect @catalog == feed.catalog
}

fn arguments(window: Int, quiet: u8?) -> Text {
  "--state kept -w {window}ms" + if quiet is some(ms) { " --quiet {ms}ms" } else { "" }
}

test "after a kill at any line, the next run sends just what a clean stop would have" (
  steps: List<Step>,
  window: u8,
  quiet: u8?,
  next_quiet: u8?,
) with scenarios {
  feed = feed_of(steps)
  var model = Model(window, quiet.map(ms => Int(ms)))
  for change in feed.changes { expect model.accept(change) is :accepted }
  sent = model.out.size
  model.flush()
  expected = numbered_from(1, model.out)
  with_limits(small, () => {
    expect run_slowly(arguments(window, quiet), feed.after_position(), is_killed: true).stdout
      == expected[..sent].join("")
    expect feed.after_position() == []
    expect run_command(arguments(1, next_quiet))
      == CommandResult { stdout: expected[sent..].join("") }
  })
}

test "whatever fails in a run or in its recovery, the index ends with the catalog" with scenarios {
  set_time_limit(120s)
  var rng = random.new(each(1, 2)), index = Index {}
  feed = feed_of(histories.busy_steps(edit rng, 12))
  input = numbered_from(0, feed.changes)
  quiet: u8? = each(none, some(2))
  with_limits(small, () => {
    // The second run gets the whole feed, since asking for the position could fail too.
    outputs = simulate(() => [
      run_slowly(arguments(12, quiet), input[..10], is_killed: true).stdout,
      run_slowly(arguments(3, none), input, is_killed: false).stdout,
    ])
    for output in outputs { index.load(output) }
    index.finish(feed)
  })
}

test "however often it's killed, even while recovering, the index ends with the catalog" (
  steps: List<Step>,
  kills: List<u8>,
  window: u8,
  quiet_times: List<u8?>,
) with scenarios {
  set_time_limit(120s)
  feed = feed_of(steps)
  var index = Index {}
  with_limits(small, () => {
    for run, operation in kills {
      quiet = quiet_times.get(run) else none
      input = feed.after_position()
      (output, _) = sim.pause_at_file_operation(
        1 + Int(operation),
        1m,
        () => run_slowly(arguments(window, quiet), input, is_killed: false).stdout,
        _ => scenarios.kill(),
      )

      index.load(output)
    }

    index.finish(feed)
  })
}
