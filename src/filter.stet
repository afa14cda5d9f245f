// A whole run of the filter. The claims here are about all that it has taken in and given out.
import ./change { Change, Time }
import ./coalescer { Coalescer, Run }
import ./meaning { Branch, View }

pub type Filter {
  coalescer: Coalescer,
  ready: List<Change> = [],  // What has been sent, until the caller takes it.
  pub readonly accepted: ProofOnly<List<Change>> = proof_only([]),
  pub readonly taken: ProofOnly<List<Change>> = proof_only([]),
}
  claim every view: View {
    every start: Branch {
      if @is_true_history(start, view) { @coalescer.accounts_for(@run(start, view), @ready) }
    }
  }

// Whether the accepted changes make sense for a catalog that began as `start`.
pub spec fn Filter.is_true_history(self, start: Branch, view: View) -> Bool {
  start.after_all(@accepted, view).is_sound()
}

spec fn Filter.run(self, start: Branch, view: View) -> Run {
  Run { view, start, accepted: @accepted, index: start.after_all(@taken, view) }
}

pub fn Filter.new(window: Time) -> Filter {
  claim result.accepted == [] and result.taken == []

  Filter { coalescer: Coalescer(window) }
}

// Fails with a Conflict, and then has only moved the clock.
pub fn Filter.accept(edit self, take change: Change) {
  claim identical(@accepted, if succeeds { old @accepted + [old change] } else { old @accepted })
  claim identical(@taken, old @taken)

  // No true history is refused. There's a view in which it makes no sense, however that began.
  claim if fails {
    any view: View {
      every start: Branch {
        not start.after_all(@accepted + [old change], view).is_sound()
      }
    }
  }

  spec accepted = @accepted + [change]
  @coalescer.accept(change, edit @ready)
  @accepted = proof_only(accepted)
}

pub fn Filter.tick(edit self, now: Time) {
  claim identical(@accepted, old @accepted) and identical(@taken, old @taken)

  @coalescer.advance(now, edit @ready)
}

// What has been sent since the last call.
pub fn Filter.take_output(edit self) -> List<Change> {
  claim identical(@accepted, old @accepted) and identical(@taken, old @taken + result)

  // Rule 2. Each change that has gone out made sense when it did. So nothing came before its parent
  // or after its parent's deletion.
  claim every view: View {
    every start: Branch {
      if @is_true_history(start, view) { start.after_all(@taken, view).is_sound() }
    }
  }

  prove every view: View {
    every start: Branch {
      start.after_all(@taken + @ready, view)
        == start.after_all(@taken, view).after_all(@ready, view)
    }
  }

  @taken = proof_only(@taken + @ready)
  replace(edit @ready, [])
}

// The rest of the output, for when the input has ended.
pub fn Filter.finish(edit self) -> List<Change> {
  claim identical(@accepted, old @accepted) and identical(@taken, old @taken + result)

  // Rules 1 and 6. The whole output leaves the same catalog as the accepted changes.
  claim every view: View {
    every start: Branch {
      if @is_true_history(start, view) {
        start.after_all(@taken, view) == start.after_all(@accepted, view)
      }
    }
  }

  @coalescer.flush(edit @ready)
  @take_output()
}
