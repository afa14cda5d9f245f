// The command line. The comments on Options are its --help.
import cli

type Wait = Duration where it >= 0s, "can't be negative"
type OutputNumber = Int where it >= 0, "can't be negative"

// Merges bursts of listing changes into their net effect. Reads and writes JSON lines.
pub data Options {
  file: cli.FileOrDash?,        // the changes, if they aren't on standard input
  window: Wait = 5s,            // the longest that a change may wait, by the stream's clock
  quiet: Wait?,                 // send an item's updates sooner, once it has had none for this long
  state: cli.File?,             // a folder for what the next run needs, even after a kill
  position: Bool,               // print the last input seq that was saved, and stop
  resend_after: OutputNumber?,  // first send again all the output that follows this seq
}
  where state is not none or not position, "--position needs --state",
    state is not none or resend_after is none, "--resend-after needs --state",
    not position or resend_after is none, "--position and --resend-after can't be combined"

pub Options is cli.Cli {
  file as "FILE",
  window as "-w --window TIME",
  quiet as "--quiet TIME",
  state as "--state DIR",
  resend_after as "--resend-after N"
}
