// These tests run the real main on a simulated machine.
import system { FakeLog, FakeStdin, FsError }
import server/scenarios { CommandResult, becomes_true, run_command, start_command }
import ./change { Time }
import ./command { expect_run, with_tool }
import ./histories { Small, Step, history_of }
import ./model { Model }
import ./samples { moved, on }
import ./texts { input_of, line_of, rest_of, sale, stream, without_shop_stock }

test "it reads a file or standard input, with a window of 5 seconds unless told" with scenarios {
  with_tool(files: [("in", sale(0, 4) + sale(4999, 3))], () => {
    expect run_command("in") == CommandResult { stdout: sale(4999, 3, count: 2) }
    expect run_command("--window 1.5s in")
      == CommandResult { stdout: sale(1500, 4) + sale(4999, 3) }
    expect run_command("-w 0s in") == CommandResult { stdout: sale(0, 4) + sale(4999, 3) }
    expect run_command("-", input: sale(0, 4) + "\r\n" + sale(5000, 3).trim())
      == CommandResult { stdout: sale(5000, 4) + sale(5000, 3) }
    expect run_command("", input: "") == CommandResult {}
  })
}

test "a file with CR LF, a blank line and no last newline has its bursts merged" with scenarios {
  file = [
    `{"at":0,"op":"update","shop":"ani","product":"kopi","fields":{"tags":{"a":1},"promo":"11.11"},"by":-2,"stock":8}`,
    "",
    `{"at":100,"op":"update","shop":"ani","product":"teh","by":-1,"stock":4}`,
    `{"at":200,"op":"update","shop":"ani","product":"teh","by":1,"stock":5}`,
    `{"at":1499,"op":"update","shop":"ani","product":"kopi","fields":{"promo":null,"tags":{"b":2}},"by":-1,"stock":7}`,
    `{"at":1700,"op":"create","shop":"ani","product":"tas","variant":"merah"}`,
  ].join("\r\n")

  output = stream([
    `{"at":1500,"op":"update","shop":"ani","product":"kopi","fields":{"tags":{"b":2},"promo":null},"by":-3,"stock":7}`,
    `{"at":1700,"op":"create","shop":"ani","product":"tas","variant":"merah","stock":0}`,
  ])

  with_tool(files: [("sale.jsonl", file)], () => {
    expect run_command("-w 1.5s sale.jsonl") == CommandResult { stdout: output }
  })
}

test "a name may be repeated inside a field's value, but not in fields itself" with scenarios {
  input = stream([
    `{"at":0,"op":"update","shop":"ani","fields":{"x":{"k":1,"j":[{"a":null,"a":2}],"k":2}}}`,
    `{"at":10,"op":"takedown","shop":"budi"}`,
    `{"at":20,"op":"update","shop":"ani","fields":{"y":1,"y":2}}`,
  ])

  output = stream([
    `{"at":10,"op":"takedown","shop":"budi"}`,
    `{"at":10,"op":"update","shop":"ani","fields":{"x":{"k":1,"j":[{"a":null,"a":2}],"k":2}}}`,
  ])

  stderr = `coalesce: line 3: "fields.y": appears twice` + "\n"
  expect_run("", input, CommandResult { exit_code: 1, stdout: output, stderr })
}

test "a stamp in microseconds stops the feed, and doesn't move the clock" with scenarios {
  input = stream([
    `{"at":1797000000000,"op":"update","shop":"ani","product":"kopi","by":-1,"stock":9}`,
    `{"at":1797000000100,"op":"update","shop":"ani","product":"kopi","by":-2,"stock":7}`,
    `{"at":1797000000200000,"op":"update","shop":"ani","product":"kopi","by":-1,"stock":6}`,
  ])

  output =
    stream([`{"at":1797000000100,"op":"update","shop":"ani","product":"kopi","by":-3,"stock":7}`])

  stderr = "coalesce: line 3: \"at\": is in milliseconds, and can't be over 99999999999999\n"
  expect_run("", input, CommandResult { exit_code: 1, stdout: output, stderr })
}

test "a repeated stamp is refused as repeated, even if its last value is too high" with scenarios {
  input = stream([
    `{"at":100,"op":"delete","shop":"ani"}`,
    `{"at":5,"at":1797000000200000,"op":"tick"}`,
    `{"at":200,"op":"takedown","shop":"budi"}`,
  ])

  output = stream([`{"at":100,"op":"delete","shop":"ani"}`])

  stderr = `coalesce: line 2: "at": appears twice` + "\n"
  expect_run("", input, CommandResult { exit_code: 1, stdout: output, stderr })
}

test "fourteen nines is the latest stamp, even for a tick" with scenarios {
  input = stream([
    `{"at":99999999999998,"op":"update","shop":"ani","fields":{"open":true}}`,
    `{"at":99999999999999,"op":"update","shop":"ani","fields":{"open":false}}`,
    `{"at":100000000000000,"op":"tick"}`,
  ])

  output = stream([`{"at":99999999999999,"op":"update","shop":"ani","fields":{"open":false}}`])

  stderr = "coalesce: line 3: \"at\": is in milliseconds, and can't be over 99999999999999\n"
  expect_run("", input, CommandResult { exit_code: 1, stdout: output, stderr })
}

test "a wrong command line or a missing file exits with 2" with scenarios {
  with_tool(files: [("in", sale(0, 4) + sale(4999, 3))], () => {
    expect run_command("x")
      == CommandResult { exit_code: 2, stderr: "coalesce: \"x\": no such file or folder\n" }
    expect run_command("--window=-1s in").exit_code == 2
    expect run_command("--window soon in").exit_code == 2
    expect run_command("--help").stdout.contains("--window")
    expect run_command("--help").stdout.contains("--quiet TIME")
  })
}

fn restock(at: Time) -> Text { line_of(on(at, "s/p", :update(moved(0, 9)))) }

test "a sellout or a tick is answered while the input is still open" with scenarios {
  with_tool(() => {
    process = start_command("")
    process.type_text(sale(0, 0) + restock(1))
    expect becomes_true(1s, () => process.stdout() == sale(0, 0))

    // The wall clock has no say.
    expect process.wait_for_exit(1h) is none and process.stdout() == sale(0, 0)

    process.type_text(`{"at":5001,"op":"tick"}` + "\n")
    expect becomes_true(1s, () => process.stdout() == sale(0, 0) + restock(5001))
    process.close_input()
    expect process.wait_for_exit(1s) == 0
  })
}

fn options_with(window: Time) -> Options {
  Options {
    file: none,
    window: Duration.from_ms(window),
    quiet: none,
    state: none,
    position: false,
    resend_after: none,
  }
}

// Standard output on a disk with room for only so many lines. Like the real one, it only reports a
// loss when it's flushed.
shared type SmallDisk { room: Int, printed: Text = "" }

SmallDisk is Console {
  fn print(edit self, text: Str) {
    @room -= 1
    @printed.add("{text}\n")
  }

  fn line(edit self, _text: LogLine) { @room -= 1 }
}

SmallDisk is system.Stdout {
  fn write(edit self, _data: [u8]) { panic("the filter only prints lines") }

  fn write_unbuffered(edit self, _data: [u8], _more_ms: Int) -> Stdout.write_unbuffered {
    panic("the filter only prints lines")
  }

  fn flush(edit self) -> Stdout.flush {
    if @room < 0 { :failed(:full) } else { :done }
  }
}

test "wherever the disk fills up, the filter doesn't wait for another line" (
  steps: List<Step>,
  window: u8,
  room: Small,
) with Stdin = FakeStdin.new([]), Stdout, Console = SmallDisk { room } {
  var model = Model(window), lines_after_loss = 0
  for n, change in history_of(steps).changes {
    if model.out.size > room { lines_after_loss += 1 }
    Stdin.after(1s * (n + 1), input_of([change], edit model))
  }

  model.flush()
  outcome = run(options_with(window), Limits {})
  expect outcome
    == if model.out.size > room { :output_lost(:full) } else { :end_of_input(steps.size) }
  expect Stdin.scheduled.size == lines_after_loss
}

// Standard input on a connection that gives these pieces, and then fails.
shared type BrokenInput { pieces: List<List<u8>>, reason: FsError = :other }

BrokenInput is system.Stdin {
  fn read(edit self, _max_bytes: Int) -> Stdin.read { panic("a Reader has its own buffer") }

  fn read_into(edit self, edit into: [u8]) -> Stdin.read_into {
    if @pieces.is_empty() { return :failed(@reason) }
    piece = @pieces.remove(0)
    for n, byte in piece { into[n] = byte }
    :ok(piece.size)
  }

  fn open_file(edit self) -> Stdin.open_file { :stream }

  fn stat_file(self) -> Stdin.stat_file { :stream }
}

// A scenario's input can't fail, so this does what main does when there's no signal.
fn run_until_read_fails(take input: BrokenInput, window: Time, room: Int) -> CommandResult {
  with Stdin = take input, Stdout, Console = SmallDisk { room }, Log = FakeLog.new() {
    options = options_with(window)
    outcome = run(options, Limits {})
    CommandResult {
      exit_code: report(outcome, options),
      stdout: Console.printed,
      stderr: Log.lines.map(line => "{line}\n").join(""),
    }
  }
}

test "a failed read sends what's held, and names the last whole line" {
  input = sale(0, 4) + sale(1, 3) + `{"at":2,"op":"del`
  expect run_until_read_fails(BrokenInput { pieces: [copy input.bytes] }, 5000, room: 9)
    == CommandResult {
      exit_code: 2,
      stdout: sale(1, 3, count: 2),
      stderr: "coalesce: \"standard input\": the system reported an error; stopped after line 2\n",
    }
}

test "wherever a read fails, it names the last whole line if it has one and no output was lost" (
  steps: List<Step>,
  window: u8,
  position: u16,
  piece_size: Small,
  reason: FsError,
  room: u8,
) {
  changes = history_of(steps).changes.map(without_shop_stock)
  input = changes.map(line_of).join("")
  sent = input.bytes[..Int(position) % (input.size + 1)]
  whole_lines = sent.count(byte => byte == '\n')
  var model = Model(window)
  for change in changes[..whole_lines] { expect model.accept(change) }
  model.flush()

  pieces = sent.chunks(1 + piece_size * 50).map(piece => copy piece)
  outcome = run_until_read_fails(BrokenInput { pieces, reason }, window, room)
  if model.out.size > room {
    expect outcome.exit_code == 101
    expect outcome.stderr == "coalesce: output was lost: the disk is full\n"
    return
  }

  expect outcome.exit_code == 2 and outcome.stdout == rest_of(model)
  problem = io.Error { path: "standard input", reason }
  expect outcome.stderr == match reason {
    :canceled => "coalesce: stopped after line {whole_lines}\n"
    _ if whole_lines == 0 => "coalesce: {problem}\n"
    _ => "coalesce: {problem}; stopped after line {whole_lines}\n"
  }
}
