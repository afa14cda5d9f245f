// Runs the command on numbered lines, with repeats and gaps.
import random
import server/scenarios { CommandResult, start_command }
import ./command { expect_run, with_tool }
import ./histories { Step, history_of }
import ./model { Model }
import ./texts { dropped, line_of, numbered, rest_of, skipping, stream, without_shop_stock }

test "a repeat is skipped, even a takedown, and doesn't move the clock" with scenarios {
  input = stream([
    `{"seq":0,"at":0,"op":"create","shop":"ani","product":"tas","fields":{"name":"Tas"}}`,
    `{"seq":1,"at":5000,"op":"tick"}`,
    `{"seq":0,"at":0,"op":"create","shop":"ani","product":"tas","fields":{"name":"Tas"}}`,
    `{"seq":2,"at":5100,"op":"delete","shop":"ani","product":"tas"}`,
    `{"seq":3,"at":5200,"op":"takedown","shop":"ani","product":"kopi"}`,
    `{"at":5250,"op":"update","shop":"budi","fields":{"open":true}}`,
    `{"seq":4,"at":5300,"op":"create","shop":"ani","product":"kopi","stock":9}`,
    `{"seq":3,"at":5200,"op":"takedown","shop":"ani","product":"kopi"}`,
    `{"seq":4,"at":60000,"op":"create","shop":"ani","product":"kopi","stock":9}`,
    `{"seq":5,"at":5400,"op":"update","shop":"ani","product":"kopi","by":-2,"stock":7}`,
  ])

  output = stream([
    `{"at":5000,"op":"create","shop":"ani","product":"tas","fields":{"name":"Tas"}}`,
    `{"at":5200,"op":"takedown","shop":"ani","product":"kopi"}`,
    `{"at":5400,"op":"delete","shop":"ani","product":"tas"}`,
    `{"at":5400,"op":"update","shop":"budi","fields":{"open":true}}`,
    `{"at":5400,"op":"create","shop":"ani","product":"kopi","stock":7}`,
  ])

  stderr = skipping(3, 0, 1) + skipping(8, 3, 4)
  expect_run("", input, CommandResult { stdout: output, stderr })
}

test "only the first of a row of repeats is announced, and a dropped line ends the row"
    with scenarios {
  input = stream([
    `{"seq":7,"at":0,"op":"takedown","shop":"ani","product":"tas"}`,
    `{"seq":7,"at":0,"op":"takedown","shop":"ani","product":"tas"}`,
    `{"seq":8,"at":50,"op":"update","shop":"ani","product":"tas","by":-1,"stock":0}`,
    `{"seq":7,"at":0,"op":"takedown","shop":"ani","product":"tas"}`,
    `{"seq":8,"at":50,"op":"update","shop":"ani","product":"tas","by":-1,"stock":0}`,
    `{"seq":9,"at":60,"op":"update","shop":"ani","product":"kopi","by":-1,"stock":4}`,
  ])

  output = stream([
    `{"at":0,"op":"takedown","shop":"ani","product":"tas"}`,
    `{"at":60,"op":"update","shop":"ani","product":"kopi","by":-1,"stock":4}`,
  ])

  stderr = skipping(2, 7, 7) + dropped([3]) + skipping(4, 7, 8)
  expect_run("", input, CommandResult { stdout: output, stderr })
}

test "a gap stops the feed, even at a takedown, and doesn't move the clock" with scenarios {
  input = stream([
    `{"seq":41,"at":100,"op":"update","shop":"ani","product":"kopi","by":-3,"stock":97}`,
    `{"seq":41,"at":100,"op":"update","shop":"ani","product":"kopi","by":-3,"stock":97}`,
    `{"seq":43,"at":9000,"op":"takedown","shop":"ani","product":"kopi"}`,
    `{"seq":42,"at":200,"op":"update","shop":"ani","product":"kopi","by":-1,"stock":96}`,
  ])

  output = stream([`{"at":100,"op":"update","shop":"ani","product":"kopi","by":-3,"stock":97}`])

  stderr = skipping(2, 41, 41) + "coalesce: line 3: expected seq 42, but got 43\n"
  expect_run("", input, CommandResult { exit_code: 1, stdout: output, stderr })
}

test "a malformed line is refused even if its number makes it a repeat" with scenarios {
  input = stream([`{"seq":5,"at":1,"op":"tick"}`, `{"seq":5,"at":1,"op":"delete"}`])
  stderr = "coalesce: line 2: a change needs its \"shop\"\n"
  expect_run("", input, CommandResult { exit_code: 1, stderr })
}

test "repeating any earlier lines at any point never changes the output" (
  steps: List<Step>,
  window: u8,
  first_seq: u32,
  seed: u8,
) with scenarios {
  changes = history_of(steps).changes.map(without_shop_stock)
  var rng = random.new(seed), model = Model(window), input = "", stderr = ""
  for n, change in changes {
    expect model.accept(change) is :accepted
    input.add(numbered(line_of(change), first_seq + n))
    for repeats in 0..rng.below(3) {
      earlier = rng.below(n + 1)
      input.add(numbered(line_of(changes[earlier]), first_seq + earlier))
      if repeats == 0 {
        stderr.add(skipping(input.count("\n"), first_seq + earlier, first_seq + n))
      }
    }
  }

  expect_run("-w {window}ms", input, CommandResult { stdout: rest_of(model), stderr })
}

type Numbering = next | same | restarted | unnumbered | blank

test "wherever repeats begin, that's said at once, and only once" (
  numberings: List<Numbering>,
  has_state: Bool,
) with scenarios {
  with_tool(() => {
    process = start_command(if has_state { "--state kept" } else { "" })
    process.type_text(numbered(`{"at":0,"op":"tick"}`, 500) + "\n")
    expect process.wait_for_exit(1s) is none

    var said = process.stderr(), last = 500, is_skipping = false
    for n, numbering in numberings {
      tick = "\{\"at\":{n},\"op\":\"tick\"}\n"
      match numbering {
        :next => {
          (last, is_skipping) = (last + 1, false)
          process.type_text(numbered(tick, last))
        }
        :same | :restarted => {
          seq = if numbering is :same { last } else { n % 500 }
          if not is_skipping { said.add(skipping(n + 2, seq, last)) }
          is_skipping = true
          process.type_text(numbered(tick, seq))
        }
        :unnumbered => process.type_text(tick)
        :blank => process.type_text("\n")
      }

      expect process.wait_for_exit(1s) is none and process.stderr() == said
    }

    process.close_input()
    expect process.wait_for_exit(1s) == 0
  })
}
