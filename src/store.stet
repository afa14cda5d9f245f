// The folder that --state names. It has one file, a journal of the records in src/saved.stet.
import bytes
import io
import tasks
import ./change { Change, Time, Verdict }
import ./filter { Filter }
import ./journal { Damaged, Journal, Mark }
import ./lines
import ./saved { Holding, Output, Record, Replay }
import ./sequence { Seq }

pub type StoreError =
  | in_use
  | damaged
  | unusable(io.Error)
  | not_given_out(last: Seq)
  | not_kept(first: Int)

// Only tests change these.
pub data Limits {
  kept_lines: Size = 100_000,  // How many lines can be sent again once they've been written.
  min_growth: Size = 1 << 20,  // The bytes that a small journal gains before it's rewritten.
}

// The journal's mark is the number of the last line that's known to have been written.
pub type Store {
  lock: io.Lock,
  limits: Limits,
  journal: Journal,
  compact_size: Size,  // The journal's size when it was last rewritten.
  pub readonly position: Seq?,
  input: List<List<u8>> = [],  // The lines to replay, since the last save.
  output: Output,              // The output since the last save, which can't be printed yet.
}

// Saving goes on after a signal, and its failures mustn't be taken for those of the input.
fn on_disk<R: Any, E>(work: fn() -> R fails E | io.Error | Damaged) -> R {
  (tasks.uncanceled(forever, work) catch io.Error(problem) {
    fail StoreError.unusable(problem)
  }) catch Damaged(_) {
    fail StoreError.damaged
  }
}

// A journal that's missing has no records.
fn each_record<E>(path: Path, handle: fn(take Record) fails E) -> Mark {
  file = io.open(path) catch io.Error { reason: :missing, .. } { return 0 }
  journal.read(file, encoded => handle(bytes.try_decode<Record>(encoded) else fail Damaged {}))
}

fn load(folder: Path) -> (Replay, Mark) {
  var replay = Replay()
  written = each_record(journal_in(folder), record => replay.apply(record))
  (replay, written)
}

fn journal_in(folder: Path) -> Path { "{folder}/journal" }

// Replaces the journal with the output that has to be kept, and then `latest`, which has to have
// all that's held.
fn rewrite(path: Path, written: Mark, latest: Record, limits: Limits) -> Journal {
  Journal.create(path, written, add => {
    _ = each_record(path, record => {
      var kept = Record { ..record, holding: :input([]) }
      kept.output.drop_through(written - limits.kept_lines)
      if not kept.output.lines.is_empty() { add(bytes.encode(kept)) }
    })

    add(bytes.encode(latest))
  })
}

// The last input number that was saved. This takes no lock, so it works while a filter is running.
pub fn saved_position(folder: Path) -> Seq? {
  var position: Seq? = none
  on_disk(() => {
    _ = each_record(journal_in(folder), record => { position = record.position })

    // The writer may not have reached its sync, and a power cut mustn't take the answer back.
    if position is not none {
      io.sync(journal_in(folder))
      io.sync_parent(journal_in(folder))
    }
  })

  position
}

fn check_resend(replay: Replay, received: Mark?) {
  number = received else return
  if number > replay.given_out { fail StoreError.not_given_out(replay.given_out) }
  if number < replay.dropped { fail StoreError.not_kept(replay.dropped + 1) }
}

// Locks the folder, and gives numbers to all that the last run still held. `received` is the
// last line that the index has, if we're told.
pub fn Store.open(
  folder: Path,
  window: Time,
  quiet: Time?,
  received: Mark?,
  limits: Limits,
) -> Store {
  on_disk(() => {
    // A refusal mustn't make the folder.
    if not io.exists(folder) { check_resend(Replay(), received) }
    io.make_folders(folder)
    lock = io.lock("{folder}/", 0s) catch io.Error { reason: :busy, .. } { fail StoreError.in_use }
    (replay, written) = load(folder)
    check_resend(replay, received)

    // If this came after the journal was made, a kill in between would leave it unsaid for good.
    if not io.exists(journal_in(folder)) {
      Log.line("coalesce: new state folder: output is numbered from 1")
    }

    first = replay.restart(window, quiet)
    rewritten = rewrite(journal_in(folder), received else written, first, limits)
    Store {
      lock,
      limits,
      compact_size: rewritten.size(),
      journal: rewritten,
      position: first.position,
      output: Output { after: first.output.last() },
    }
  })
}

// Passes on the saved lines that may not have been written, in order.
pub fn Store.each_unwritten<E>(self, handle: fn([Text]) fails E) {
  if @journal.mark == @output.after { return }
  _ = on_disk(() => each_record(@journal.path, record => {
    var output = take record.output
    output.drop_through(@journal.mark)
    handle(output.lines)
  }))
}

// A replay drops nothing, so a dropped line is saved as a tick.
pub fn Store.add_input(edit self, take line: List<u8>, verdict: Verdict, position: Seq?) {
  @input.push(match verdict {
    :accepted => line
    :dropped(at) => lines.format_tick(at).into_bytes()
  })

  @position = position
}

pub fn Store.add_output(edit self, take changes: List<Change>) { @output.add(changes) }

pub spec fn Store.is_saved(self) -> Bool { @input.is_empty() and @output.lines.is_empty() }

// Saves all that was added, and returns the lines that can now be printed.
pub fn Store.save(edit self, filter: Filter) -> List<Text> {
  // Rule 11. The numbers go on from where they were, and no line comes out without being saved.
  claim @output.last() == (old @output).last()
  claim if succeeds { @is_saved() and result == (old @output).lines }
  claim if succeeds and not (old self).is_saved() { Journal.append returned _ }

  if @input.is_empty() and @output.lines.is_empty() { return [] }
  input = replace(edit @input, [])
  output = replace(edit @output, Output { after: @output.last() })

  // After a stop, the input alone wouldn't show that all that was held has been given out.
  holding: Holding = if filter.holds_nothing() { :whole(filter.snapshot()) } else { :input(input) }

  record = Record { position: @position, holding, output }
  on_disk(() => @journal.append(bytes.encode(record)))
  record.output.lines
}

// Notes that all the saved lines have been written, so that the next run doesn't send them.
pub fn Store.mark_written(edit self) {
  if @journal.mark != @output.after { on_disk(() => @journal.set_mark(@output.after)) }
}

// Drops the old input and output once the journal has grown by half.
pub fn Store.compact_if_due(edit self, filter: Filter) {
  proved require @is_saved()
  claim @is_saved()

  if @journal.size() - @compact_size < max(@compact_size / 2, @limits.min_growth) { return }
  latest = Record { position: @position, holding: :whole(filter.snapshot()), output: @output }
  @journal = on_disk(() => rewrite(@journal.path, @journal.mark, latest, @limits))
  @compact_size = @journal.size()
}
