// Checks rules 6 and 7, by ending the command's run in each way.
import random
import unix
import server/scenarios { CommandResult, run_command, start_command }
import ./change { Change, Listing, Time }
import ./command { Trigger, with_tool }
import ./histories { Step, history_of }
import ./model { Model, Refused }
import ./texts { input_of, line_of, rest_of, sale }

test "a bad line ends the run, after all that came before it has gone out" with scenarios {
  with_tool(() => {
    expect run_command("", input: sale(0, 4) + `{"op":"tick"}` + "\n" + sale(1, 3))
      == CommandResult {
        exit_code: 1,
        stdout: sale(0, 4),
        stderr: "coalesce: line 2: \"at\": is needed\n",
      }

    // The bad line's time makes the first change fall due, and that mustn't be lost either.
    expect run_command(
      "",
      input: sale(0, 4)
        + `{"at":10,"op":"create","shop":"t"}`
        + "\n\n"
        + `{"at":5000,"op":"create","shop":"t"}`,
    )
      == CommandResult {
        exit_code: 1,
        stdout: sale(5000, 4) + `{"at":5000,"op":"create","shop":"t"}` + "\n",
        stderr: "coalesce: line 4: the item already exists\n",
      }
  })
}

test "a signal sends what's held, and says how far the input was read" with scenarios {
  with_tool(() => {
    process = start_command("")
    process.type_text(sale(0, 4) + sale(1, 3) + `{"at":2,"op":"del`)
    expect process.wait_for_exit(1s) is none

    process.signal(:term)
    expect process.wait_for_exit(1s) == 143
    expect process.stdout() == sale(1, 3, count: 2)
    expect process.stderr() == "coalesce: stopped after line 2\n"
  })
}

test "a reader that goes away ends the tool quietly with 141" with scenarios {
  with_tool(() => {
    process = start_command("")
    process.close_output()
    process.type_text(sale(0, 0))
    expect process.wait_for_exit(1m) == 141 and process.stderr() == ""
  })
}

test "Ctrl-C that also ends the reader doesn't name a line to resume from" with scenarios {
  with_tool(() => {
    process = start_command("")
    process.type_text(sale(0, 4))
    expect process.wait_for_exit(1s) is none

    process.close_output()
    process.signal(:int)
    expect process.wait_for_exit(1s) == 141
    expect process.stderr() == "coalesce: output was lost: it's closed\n"
  })
}

type Ending = clean | cut_short | unknown_member | shop_with_stock | wild_stamp | contradiction

// A malformed line doesn't move the clock, though a contradictory one does.
fn check_run(changes: [Change], window: Time, ending: Ending) {
  var model = Model(window), input = input_of(changes, edit model)
  at = (changes.last()?.at else 0) + 2
  match ending {
    :clean => {
      expect run_command("-w {window}ms", input: input) == CommandResult { stdout: rest_of(model) }
      return
    }
    :cut_short => input.add(`{"at":9000,"op":"delete","shop":"a"` + "\n")
    :unknown_member => input.add(`{"at":9000,"op":"delete","shop":"a","prodcut":"p"}` + "\n")
    :shop_with_stock => input.add(`{"at":9000,"op":"create","shop":"z","stock":1}` + "\n")
    :wild_stamp =>
      input.add(line_of(Change { at: 100_000_000_000_000 + at, item: ["z"], action: :delete }))
    :contradiction => {
      // With no window nothing is held, so nothing can be contradicted.
      if window == 0 { return }
      listing = Listing { fields: Map(), stock: 0 }
      creation = Change { at: at + 9, item: ["z"], action: :create(listing) }
      again = Change { ..creation, at: creation.at + window - 1 }
      input.add(line_of(creation) + line_of(again))
      expect model.accept(creation) is :accepted
      expect model.accept(again) fails Refused {}
    }
  }

  // Nothing after the bad line is read, however urgent.
  after = line_of(Change { at, item: ["y"], action: :takedown })
  outcome = run_command("-w {window}ms", input: input + after)
  expect outcome.exit_code == 1 and outcome.stdout == rest_of(model)
  expect outcome.stderr.starts_with("coalesce: line {input.count("\n")}: ")
}

test "any history comes out as the model has it, up to a bad line" (
  steps: List<Step>,
  window: u8,
  ending: Ending,
) with scenarios {
  with_tool(() => check_run(history_of(steps).changes, window, ending))
}

test "long histories come out as the model has them, up to a bad line" with scenarios {
  (window, ending) = (each(0, 4, 25), each(Ending.all))
  var rng = random.new(window)
  busy = history_of(histories.busy_steps(edit rng, 150))
  wide = histories.wide_history(edit rng, 150)
  with_tool(() => for history in [busy, wide] { check_run(history.changes, window, ending) })
}

test "each signal sends all that's held of a long history" with scenarios {
  (signal, exit_code) =
    each((unix.SignalKind.hup, 129), (unix.SignalKind.int, 130), (unix.SignalKind.term, 143))
  var rng = random.new(exit_code), model = Model(25)
  input = input_of(histories.wide_history(edit rng, 150).changes, edit model)
  with_tool(() => {
    process = start_command("-w 25ms")
    process.type_text(input)
    expect process.wait_for_exit(1s) is none
    expect process.stdout() == model.out.map(line_of).join("")

    process.signal(signal)
    expect process.wait_for_exit(1s) == exit_code and process.stdout() == rest_of(model)
    expect process.stderr() == "coalesce: stopped after line {input.count("\n")}\n"
  })
}

test "however a run ends, it only names a line or succeeds if its reader got everything" (
  steps: List<Step>,
  window: u8,
) with scenarios {
  var model = Model(window)
  input = input_of(history_of(steps).changes, edit model)
  trigger = each(Trigger.all)
  is_lost = trigger is :takedown or rest_of(model) != model.out.map(line_of).join("")
  with_tool(() => {
    process = start_command("-w {window}ms")
    process.type_text(input)
    expect process.wait_for_exit(1s) is none

    process.close_output()
    trigger.pull(process, seq: 1)
    expect process.wait_for_exit(1s) == match trigger {
      _ if is_lost => 141
      :takedown | :end_of_input => 0
      :bad_line => 1
      :signal => 143
    }

    expect process.stderr().contains("line") == (not is_lost and trigger is not :end_of_input)
  })
}
