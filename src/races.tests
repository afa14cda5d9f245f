// Checks rule 14 in NOTES.md, on streams that aren't true histories.
import random
import server/scenarios { CommandResult, run_command }
import ./change { Change, Item, Time }
import ./command { expect_run, run_slowly, with_limits }
import ./filter { Filter }
import ./histories { Step, busy_steps, heedless_changes, is_at_or_below }
import ./model { Model }
import ./store { Limits }
import ./texts { dropped, new_folder, numbered_from, stream, without_shop_stock }

test "an edit below a deleted shop is dropped, even after a takedown there" with scenarios {
  input = stream([
    `{"at":0,"op":"delete","shop":"ani"}`,
    `{"at":100,"op":"takedown","shop":"ani","product":"tas"}`,
    `{"at":200,"op":"update","shop":"ani","product":"batik","fields":{"price":1000}}`,
  ])

  output = stream([
    `{"at":100,"op":"takedown","shop":"ani","product":"tas"}`,
    `{"at":200,"op":"delete","shop":"ani"}`,
  ])

  expect_run("", input, CommandResult { stdout: output, stderr: dropped([3]) })
}

test "after a takedown, only another takedown gets through at or below its item" with scenarios {
  input = stream([
    `{"at":0,"op":"takedown","shop":"ani","product":"tas"}`,
    `{"at":5,"op":"update","shop":"ani","product":"tas","variant":"merah","by":-1,"stock":0}`,
    `{"at":6,"op":"create","shop":"ani","product":"tas","variant":"biru","stock":3}`,
    `{"at":7,"op":"update","shop":"ani","product":"tas","fields":{"price":1000}}`,
    `{"at":8,"op":"delete","shop":"ani","product":"tas"}`,
    `{"at":9,"op":"takedown","shop":"ani","product":"tas","variant":"merah"}`,
    `{"at":10,"op":"update","shop":"ani","product":"kopi","by":-1,"stock":0}`,
    `{"at":9000,"op":"tick"}`,
  ])

  output = stream([
    `{"at":0,"op":"takedown","shop":"ani","product":"tas"}`,
    `{"at":9,"op":"takedown","shop":"ani","product":"tas","variant":"merah"}`,
    `{"at":10,"op":"update","shop":"ani","product":"kopi","by":-1,"stock":0}`,
  ])

  stderr = dropped([2, 3, 4, 5])
  expect_run("", input, CommandResult { stdout: output, stderr })
}

test "a sale after a deletion is dropped, even if that vanished, and the feed goes on"
    with scenarios {
  input = stream([
    `{"at":0,"op":"delete","shop":"ani","product":"tas"}`,
    `{"at":5,"op":"update","shop":"ani","product":"tas","by":-1,"stock":3}`,
    `{"at":6,"op":"takedown","shop":"budi"}`,
    `{"at":100,"op":"create","shop":"ani","product":"topi","stock":2}`,
    `{"at":200,"op":"delete","shop":"ani","product":"topi"}`,
    `{"at":300,"op":"update","shop":"ani","product":"topi","by":-2,"stock":0}`,
    `{"at":700,"op":"create","shop":"budi","product":"teh","stock":5}`,
  ])

  output = stream([
    `{"at":6,"op":"takedown","shop":"budi"}`,
    `{"at":700,"op":"delete","shop":"ani","product":"tas"}`,
  ])

  stderr = dropped([2, 6, 7])
  expect_run("", input, CommandResult { stdout: output, stderr })
}

test "an item is just removed for a window from its removal's own stamp" with scenarios {
  input = stream([
    `{"at":0,"op":"update","shop":"ani","product":"tas","fields":{"price":1000}}`,
    `{"at":600,"op":"delete","shop":"ani","product":"tas"}`,
    `{"at":1500,"op":"delete","shop":"ani","product":"tas"}`,
    `{"at":1599,"op":"update","shop":"ani","product":"tas","variant":"merah","by":-1,"stock":0}`,
    `{"at":1600,"op":"update","shop":"ani","product":"tas","variant":"biru","by":-1,"stock":0}`,
    `{"at":700,"op":"takedown","shop":"budi"}`,
    `{"at":1699,"op":"update","shop":"budi","product":"teh","by":-1,"stock":0}`,
    `{"at":1700,"op":"update","shop":"budi","product":"kopi","by":-1,"stock":0}`,
  ])

  output = stream([
    `{"at":1000,"op":"delete","shop":"ani","product":"tas"}`,
    `{"at":1600,"op":"update","shop":"ani","product":"tas","variant":"biru","by":-1,"stock":0}`,
    `{"at":1600,"op":"takedown","shop":"budi"}`,
    `{"at":1700,"op":"update","shop":"budi","product":"kopi","by":-1,"stock":0}`,
  ])

  stderr = dropped([3, 4, 7])
  expect_run("--window 1s", input, CommandResult { stdout: output, stderr })
}

test "once an item is created again, a contradiction is refused as usual" with scenarios {
  input = stream([
    `{"at":0,"op":"delete","shop":"ani","product":"tas"}`,
    `{"at":100,"op":"update","shop":"ani","product":"tas","by":-1,"stock":3}`,
    `{"at":200,"op":"create","shop":"ani","product":"tas","stock":9}`,
    `{"at":300,"op":"update","shop":"ani","product":"tas","by":-1,"stock":2}`,
    `{"at":400,"op":"takedown","shop":"budi"}`,
  ])

  output = stream([
    `{"at":300,"op":"delete","shop":"ani","product":"tas"}`,
    `{"at":300,"op":"create","shop":"ani","product":"tas","stock":9}`,
  ])

  stderr =
    dropped([2]) + "coalesce: line 4: the stock doesn't follow from the item's previous change\n"
  expect_run("", input, CommandResult { exit_code: 1, stdout: output, stderr })
}

test "with no window, nothing is held or just removed" with scenarios {
  input = stream([
    `{"at":10,"op":"create","shop":"ani","product":"tas","stock":2}`,
    `{"at":10,"op":"delete","shop":"ani","product":"tas"}`,
    `{"at":10,"op":"update","shop":"ani","product":"tas","by":-1,"stock":1}`,
  ])

  expect_run("--window 0s", input, CommandResult { stdout: input })
}

test "an item that's removed again is just removed from its highest stamp" with scenarios {
  input = stream([
    `{"at":0,"op":"takedown","shop":"ani","product":"tas"}`,
    `{"at":600,"op":"takedown","shop":"ani","product":"tas"}`,
    `{"at":100,"op":"takedown","shop":"ani","product":"tas"}`,
    `{"at":1599,"op":"update","shop":"ani","product":"tas","variant":"merah","by":-1,"stock":0}`,
    `{"at":1600,"op":"update","shop":"ani","product":"tas","variant":"biru","by":-1,"stock":0}`,
  ])

  output = stream([
    `{"at":0,"op":"takedown","shop":"ani","product":"tas"}`,
    `{"at":600,"op":"takedown","shop":"ani","product":"tas"}`,
    `{"at":600,"op":"takedown","shop":"ani","product":"tas"}`,
    `{"at":1600,"op":"update","shop":"ani","product":"tas","variant":"biru","by":-1,"stock":0}`,
  ])

  expect_run("--window 1s", input, CommandResult { stdout: output, stderr: dropped([4]) })
}

// What a moderator relies on. For a window after a takedown, the index hears nothing more of that
// item or of what's below it, unless it's taken down or listed again.
fn check_bans(changes: [Change], window: Time, quiet: Time?) {
  var filter = Filter(window, quiet), banned_until = Map<Item, Int>()
  for change in changes {
    _ = filter.accept(change) catch _ {}
    if change.action is :create(_) { _ = banned_until.swap_remove(change.item) }
    for sent in filter.take_output() {
      if sent.action is :takedown { continue }
      expect banned_until.all((item, until) => sent.at >= until or not is_at_or_below(sent, item))
    }

    if change.action is :takedown {
      edit until = banned_until.get_or_insert(change.item, 0)
      until = max(until, change.at + window)
    }
  }
}

test "whatever follows a takedown, its item isn't back in the index within the window" (
  steps: List<Step>,
  window: u8,
  quiet: u8?,
) {
  check_bans(heedless_changes(steps), window, quiet.map(ms => Int(ms)))
}

// Sends the changes that the model doesn't refuse, two at a time, and then kills the command and
// lets it recover. With small limits, what's held is often saved as a snapshot.
fn check_drops(changes: [Change], window: Time, quiet: Time, limits: Limits) {
  var model = Model(window, quiet), input = List<Change>(), drops = List<Int>()
  for change in changes.map(without_shop_stock) {
    var next = copy model
    verdict = next.accept(change) catch _ { continue }
    model = next
    input.push(change)
    if verdict is :dropped(_) { drops.push(input.size) }
  }

  sent = model.out.size
  model.flush()
  output = numbered_from(1, model.out)
  with_limits(limits, () => {
    arguments = "--state kept -w {window}ms --quiet {quiet}ms"
    expect run_slowly(arguments, numbered_from(1, input), is_killed: true) == CommandResult {
      exit_code: 137,
      stdout: output[..sent].join(""),
      stderr: new_folder + dropped(drops),
    }

    expect run_command("--state kept --position").stdout
      == if input.is_empty() { "none\n" } else { "{input.size}\n" }
    expect run_command("--state kept") == CommandResult { stdout: output[sent..].join("") }
  })
}

test "any stream has just the lines dropped that the model drops, and a recovery agrees" (
  steps: List<Step>,
  window: u8,
  quiet: u8,
) with scenarios {
  check_drops(heedless_changes(steps), window, quiet, Limits {})
}

test "long and busy streams keep the rules about races" with scenarios {
  set_time_limit(120s)
  (window, quiet) = each((0, 0), (1, 1), (3, 3), (8, 2), (8, 8), (25, 25), (1000, 5))
  limits = each(Limits { kept_lines: 0, min_growth: 0 }, Limits {})
  var rng = random.new(window + quiet + limits.kept_lines)
  changes = heedless_changes(busy_steps(edit rng, 300))
  check_bans(changes, window, quiet)
  check_drops(changes, window, quiet, limits)
}
