// Where the filter's output goes. All that --state changes about a run's output is here.
import ./change { Change, Verdict }
import ./filter { Filter }
import ./options { Options }
import ./printing { OutputLost, flush_output, print_all, write_lines }
import ./sequence { Seq }
import ./store { Limits, Store, StoreError }

// Without --state, changes are printed as they come. With it, they're numbered and saved first.
pub type Outlet = direct | saved(Store)

// With --state, this also sends what the last run left unsent.
pub fn Outlet.open(options: Options, limits: Limits) -> Outlet {
  claim (fails OutputLost(_)) == Stdout.flush returned :failed(_)
  claim if succeeds { (result is :direct) == (options.state is none) }
  claim if options.state is none { succeeds and write_lines never called }

  folder = options.state else return :direct
  (window, quiet) = (options.window.ms(), options.quiet?.ms())
  var store = Store.open(folder.path(), window, quiet, options.resend_after, limits)
  store.each_unwritten(write_lines)
  store.mark_written()
  :saved(store)
}

// The last input number that was used, counting earlier runs.
pub fn Outlet.position(self) -> Seq? {
  if self is :saved(store) { store.position } else { none }
}

// Keeps what a recovery needs of a line.
pub fn Outlet.add_input(edit self, take line: List<u8>, verdict: Verdict, position: Seq?) {
  if edit self is :saved(store) { store.add_input(line, verdict, position) }
}

// The changes are only sure to reach the reader after `deliver`.
pub fn Outlet.send(edit self, take changes: List<Change>) {
  claim (self is :direct) == (old self is :direct)
  claim print_all.calls.size == (if old self is :direct { 1 } else { 0 })
  claim before print_all(printed) { identical(printed, old changes) }

  match edit self {
    :direct => print_all(changes)
    :saved(store) => store.add_output(changes)
  }
}

// Gets all that was sent to the reader. With a store it's saved first, since a number that has been
// printed must never be given out again.
pub fn Outlet.deliver(edit self, filter: Filter) {
  claim (self is :direct) == (old self is :direct)
  claim (fails OutputLost(_)) == Stdout.flush returned :failed(_)
  claim if fails StoreError(_) { self is :saved(_) }
  claim if self is :direct or succeeds { Stdout.flush called }

  // Rules 11 and 12. All is saved, then written, and only then marked as written.
  claim if succeeds and self is :saved(store) { store.is_saved() }
  claim before write_lines(texts) { last Store.save returned saved and texts == saved[..] }
  claim before Store.mark_written(_) { write_lines returned _ }

  match edit self {
    :direct => flush_output()
    :saved(store) => {
      write_lines(store.save(filter))
      store.mark_written()
      store.compact_if_due(filter)
    }
  }
}
