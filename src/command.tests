// Runs the whole command on a simulated machine, for the tests of each subject.
import server/scenarios { CommandResult, HostProcess, run_command, start_command }
import ./main
import ./store { Limits }
import ./texts { shop_line }

pub fn with_tool(files: [(Str, [u8])] = [], scene: fn()) {
  scenarios.run(main.main, autostart: false, files: files, scene)
}

// Small limits make the command rewrite its journal every few lines.
pub fn with_limits(limits: Limits, scene: fn()) {
  scenarios.run(() => main.main_with(limits), autostart: false, scene)
}

pub fn expect_run(arguments: Str, input: Str, expected: CommandResult) {
  with_tool(() => { expect run_command(arguments, input: input) == expected })
}

// Gives the command these lines two at a time, and then kills it or ends its input.
pub fn run_slowly(arguments: Str, input: [Text], is_killed: Bool) -> CommandResult {
  process = start_command(arguments)
  _ = process.wait_for_exit(1s)
  for pair in input.chunks(2) {
    process.type_text(pair.join(""))
    _ = process.wait_for_exit(1s)
  }

  if is_killed { process.signal(:kill) } else { process.close_input() }
  exit_code = process.wait_for_exit(1h) else panic("the command didn't end")
  CommandResult { exit_code, stdout: process.stdout(), stderr: process.stderr() }
}

// The ways to make a waiting command write.
pub type Trigger = takedown | end_of_input | bad_line | signal

// The takedown is of shop "b" at time 20, and has this number.
pub fn Trigger.pull(self, process: HostProcess, seq: Int) {
  match self {
    :takedown => process.type_text(shop_line(seq, 20, :takedown, "b"))
    :end_of_input => process.close_input()
    :bad_line => process.type_text("bad\n")
    :signal => process.signal(:term)
  }
}
