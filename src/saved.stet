// What a run saves, and how the next run works out from that where things stood.
import bytes { Bytes }
import ./change { Change, Time }
import ./coalescer { Coalescer, Snapshot }
import ./journal { Damaged }
import ./lines
import ./sequence { Seq, max_seq }

// Numbered lines of output, just as they're printed. The first has the number that follows `after`.
pub data Output { after: Seq, lines: List<Text> = [] } where after + lines.size <= max_seq

pub fn Output.last(self) -> Seq { @after + @lines.size }

pub fn Output.add(edit self, take changes: List<Change>) {
  // Rule 11. Each change gets the next number, and the earlier lines keep theirs.
  claim @after == old @after and @lines.size == (old @lines).size + (old changes).size
  claim every n, line in old @lines { @lines[n] == line }
  claim every n, change in old changes {
    @lines[(old @lines).size + n] == lines.format(change, (old self).last() + n + 1)
  }

  for change in take changes {
    seq = Seq.of(@last() + 1) else panic("the numbers last for 200 years of a flash sale")
    @lines.push(lines.format(change, seq))
  }
}

// Drops the lines up to this number.
pub fn Output.drop_through(edit self, number: Int) {
  claim @last() == (old self).last() and @after == min(max(number, old @after), @last())
  claim @lines == (old @lines)[@after - old @after..]

  count = number.clamp(@after, @last()) - @after
  @lines.remove_range(0, count)
  @after += count
}

// What's held is saved whole, or as the input to replay since the record before. That has each
// accepted line, and a tick for each dropped one.
pub type Holding = whole(Snapshot) | input(List<List<u8>>)

// Folders that are already on disk have the case's first name.
pub Holding is Bytes { input as "accepted" }

// A record is saved all at once, so the position always matches what's held and what was given out.
pub data Record { position: Seq?, holding: Holding, output: Output }

pub Record is Bytes { is_saved = true }

// Where the records so far leave things. They have the output after `dropped`, up to `given_out`.
pub type Replay {
  pub readonly position: Seq? = none,
  pub readonly dropped: Seq = 0,
  pub readonly given_out: Seq = 0,
  coalescer: Coalescer,
}

pub fn Replay.new() -> Replay { Replay { coalescer: Coalescer(0) } }

pub fn Replay.apply(edit self, record: Record) {
  if @given_out == 0 {
    @dropped = record.output.after
  } else if record.output.after != @given_out {
    fail Damaged {}
  }

  (@position, @given_out) = (record.position, record.output.last())
  match record.holding {
    :whole(snapshot) => @coalescer = Coalescer.restore(snapshot)
    :input(input) => for line in input {
      @accept_again(line) catch _ { fail Damaged {} }
    }
  }
}

fn Replay.accept_again(edit self, line: [u8]) {
  var already_sent = List<Change>()
  match lines.parse(line).event {
    :tick(now) => @coalescer.advance(now, edit already_sent)
    :change(change) => @coalescer.accept(change, edit already_sent)
  }
}

// A new run's first record. It gives out what was held, as a clean stop would have.
pub fn Replay.restart(take self, window: Time, quiet: Time? = none) -> Record {
  var held = List<Change>(), output = Output { after: @given_out }
  @coalescer.flush(edit held)
  output.add(held)
  Record { position: @position, holding: :whole(Coalescer(window, quiet).snapshot()), output }
}
