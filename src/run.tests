// Runs the filter on a fake input and output, which can fail in ways that a scenario's can't.
import system { FakeLog, FakeStdin, FsError }
import server/scenarios { CommandResult }
import ./change { Time }
import ./histories { Small, Step, history_of }
import ./messages { report }
import ./model { Model }
import ./texts { input_of, line_of, rest_of, sale, without_shop_stock }

fn options_with(window: Time) -> Options {
  Options {
    file: none,
    window: Duration.from_ms(window),
    quiet: none,
    state: none,
    position: false,
    resend_after: none,
  }
}

// Standard output on a disk with room for only so many lines. Like the real one, it only reports a
// loss when it's flushed.
shared type SmallDisk { room: Int, printed: Text = "" }

SmallDisk is Console {
  fn print(edit self, text: Str) {
    @room -= 1
    @printed.add("{text}\n")
  }

  fn line(edit self, _text: LogLine) { @room -= 1 }
}

SmallDisk is system.Stdout {
  fn write(edit self, _data: [u8]) { panic("the filter only prints lines") }

  fn write_unbuffered(edit self, _data: [u8], _more_ms: Int) -> Stdout.write_unbuffered {
    panic("the filter only prints lines")
  }

  fn flush(edit self) -> Stdout.flush {
    if @room < 0 { :failed(:full) } else { :done }
  }
}

test "wherever the disk fills up, the filter doesn't wait for another line" (
  steps: List<Step>,
  window: u8,
  room: Small,
) with Stdin = FakeStdin.new([]), Stdout, Console = SmallDisk { room } {
  var model = Model(window), lines_after_loss = 0
  for n, change in history_of(steps).changes {
    if model.out.size > room { lines_after_loss += 1 }
    Stdin.after(1s * (n + 1), input_of([change], edit model))
  }

  model.flush()
  outcome = run(options_with(window), Limits {})
  expect outcome
    == if model.out.size > room { :output_lost(:full) } else { :stopped(:end_of_input(steps.size)) }
  expect Stdin.scheduled.size == lines_after_loss
}

// Standard input on a connection that gives these pieces, and then fails.
shared type BrokenInput { pieces: List<List<u8>>, reason: FsError = :other }

BrokenInput is system.Stdin {
  fn read(edit self, _max_bytes: Int) -> Stdin.read { panic("a Reader has its own buffer") }

  fn read_into(edit self, edit into: [u8]) -> Stdin.read_into {
    if @pieces.is_empty() { return :failed(@reason) }
    piece = @pieces.remove(0)
    for n, byte in piece { into[n] = byte }
    :ok(piece.size)
  }

  fn open_file(edit self) -> Stdin.open_file { :stream }

  fn stat_file(self) -> Stdin.stat_file { :stream }
}

// This does what main does when there's no signal.
fn run_until_read_fails(take input: BrokenInput, window: Time, room: Int) -> CommandResult {
  with Stdin = take input, Stdout, Console = SmallDisk { room }, Log = FakeLog.new() {
    options = options_with(window)
    outcome = run(options, Limits {})
    CommandResult {
      exit_code: report(outcome, options),
      stdout: Console.printed,
      stderr: Log.lines.map(line => "{line}\n").join(""),
    }
  }
}

test "a failed read sends what's held, and names the last whole line" {
  input = sale(0, 4) + sale(1, 3) + `{"at":2,"op":"del`
  expect run_until_read_fails(BrokenInput { pieces: [copy input.bytes] }, 5000, room: 9)
    == CommandResult {
      exit_code: 2,
      stdout: sale(1, 3, count: 2),
      stderr: "coalesce: \"standard input\": the system reported an error; stopped after line 2\n",
    }
}

test "wherever a read fails, it names the last whole line if it has one and no output was lost" (
  steps: List<Step>,
  window: u8,
  position: u16,
  piece_size: Small,
  reason: FsError,
  drawn_room: u8,
) {
  // A drawn room is nearly always enough for what was read.
  room = each(0, 1, drawn_room)
  changes = history_of(steps).changes.map(without_shop_stock)
  input = changes.map(line_of).join("")
  sent = input.bytes[..Int(position) % (input.size + 1)]
  whole_lines = sent.count(byte => byte == '\n')
  var model = Model(window)
  for change in changes[..whole_lines] { expect model.accept(change) is :accepted }
  model.flush()

  pieces = sent.chunks(1 + piece_size * 50).map(piece => copy piece)
  outcome = run_until_read_fails(BrokenInput { pieces, reason }, window, room)
  if model.out.size > room {
    expect outcome.exit_code == 101
    expect outcome.stderr == "coalesce: output was lost: the disk is full\n"
    return
  }

  expect outcome.exit_code == 2 and outcome.stdout == rest_of(model)
  problem = io.Error { path: "standard input", reason }
  expect outcome.stderr == match reason {
    :canceled => "coalesce: stopped after line {whole_lines}\n"
    _ if whole_lines == 0 => "coalesce: {problem}\n"
    _ => "coalesce: {problem}; stopped after line {whole_lines}\n"
  }
}
