// A whole run of the filter. The claims here are about all that it has taken in and given out.
import ./change { Change, Item, Time, Verdict }
import ./coalescer { Coalescer, Run, Snapshot, is_sellout_or_takedown, sends_nothing_early }
import ./meaning { Branch, Level, View, is_quiet_since, races_are_unsound, races_with_removal }
import ./removals { Removals }

pub type Filter {
  coalescer: Coalescer,
  removals: Removals,
  ready: List<Change> = [],  // What has been sent, until the caller takes it.
  pub readonly accepted: ProofOnly<List<Change>> = proof_only([]),
  pub readonly taken: ProofOnly<List<Change>> = proof_only([]),
}
  claim @coalescer.is_on_time()
  // What has been taken, what's ready and what's held add up to all that was accepted.
  claim every view: View {
    every start: Branch {
      if @is_true_history(start, view) { @coalescer.accounts_for(@run(start, view), @ready) }
    }
  }
  claim @removals.window == @coalescer.window and @removals.recalls(@accepted, @coalescer.clock)
  // A quiet time never runs from later than its item's last update.
  claim every item: Item {
    if @coalescer.updated_at(item) is some(at) { not is_quiet_since(@accepted, item, at - 1) }
  }

// Whether the accepted changes make sense for a catalog that began as `start`.
pub spec fn Filter.is_true_history(self, start: Branch, view: View) -> Bool {
  start.after_all(@accepted, view).is_sound()
}

spec fn Filter.run(self, start: Branch, view: View) -> Run {
  Run { view, start, accepted: @accepted, index: start.after_all(@taken, view) }
}

// The stream's clock, which is the latest time on any line.
pub spec fn Filter.clock(self) -> Time { @coalescer.clock }

pub spec fn Filter.window(self) -> Time { @coalescer.window }

pub spec fn Filter.quiet(self) -> Time? { @coalescer.quiet }

// Whether the change would race with a removal if it came next.
pub spec fn Filter.is_racing(self, change: Change) -> Bool {
  races_with_removal(@accepted, change, max(@clock(), change.at) - @window())
}

// Whether each item that the output shows wrongly is as it was before a change whose window is
// still open.
spec fn Filter.is_up_to_date(self, start: Branch, view: View) -> Bool {
  every level: Level {
    shown = start.after_all(@taken, view).state(level)
    changed_at = start.left_at(@accepted, view, level, shown)
    shown == start.after_all(@accepted, view).state(level)
      or (changed_at >= 0 and @clock() < changed_at + @window())
  }
}

// Whether nothing is held for the items that neither the catalog nor the output has.
spec fn Filter.holds_no_trace(self, start: Branch, view: View) -> Bool {
  every level: Level {
    is_gone = start.after_all(@accepted, view).state(level) is :absent
      and start.after_all(@taken, view).state(level) is :absent
    not (is_gone and @coalescer.is_holding(view.item(level)))
  }
}

// Whether there's a quiet time, and the item has had no update for that long.
spec fn Filter.has_gone_quiet(self, item: Item) -> Bool {
  @quiet() is some(quiet) and is_quiet_since(@accepted, item, @clock() - quiet)
}

// Whether the output is right about each listed item that has gone quiet, unless that was created
// less than a window ago.
spec fn Filter.shows_quiet_items(self, start: Branch, view: View) -> Bool {
  every level: Level {
    actual = start.after_all(@accepted, view).state(level)
    created_at = start.left_at(@accepted, view, level, :absent)
    if actual is :listed(_, _) and @has_gone_quiet(view.item(level)) {
      start.after_all(@taken, view).state(level) == actual
        or (created_at >= 0 and @clock() < created_at + @window())
    }
  }
}

pub fn Filter.new(window: Time, quiet: Time?) -> Filter {
  claim result.accepted == [] and result.taken == []
  claim result.clock() == 0 and result.window() == window and result.quiet() == quiet

  Filter { coalescer: Coalescer(window, quiet), removals: Removals(window) }
}

// Fails with a Conflict. A change that's refused or dropped has only moved the clock.
pub fn Filter.accept(edit self, take change: Change) -> Verdict {
  spec is_accepted = succeeds and result is :accepted
  claim identical(@accepted, if is_accepted { old @accepted + [old change] } else { old @accepted })
  claim identical(@taken, old @taken)
  claim @clock() == max((old self).clock(), (old change).at)
  claim @window() == (old self).window() and @quiet() == (old self).quiet()

  // Rule 4. A takedown is never refused or dropped, whatever came before it.
  claim if (old change).action is :takedown { is_accepted }

  // Rule 14. A change that races with a removal doesn't stop the feed, and the part of the
  // filter that holds and sends changes never sees it.
  claim if (old self).is_racing(old change) {
    succeeds and result == :dropped((old change).at) and Coalescer.accept never called
  }

  // No other change is dropped.
  claim if succeeds and result is :dropped(_) { (old self).is_racing(old change) }

  // Rule 4. A sellout or a takedown is sent at once, as it came.
  claim if is_accepted and is_sellout_or_takedown((old change).action) {
    @ready.last() == Change { ..old change, at: @clock() }
  }

  // It follows the creations of its item, product and shop. Rule 2 doesn't say that of a takedown.
  claim if is_accepted and is_sellout_or_takedown((old change).action) {
    every view: View {
      every start: Branch {
        if (old self).is_true_history(start, view) {
          index = start.after_all(@taken, view).after_all(@ready[..@ready.size - 1], view)
          index.has_path_to((old change).item, start.after_all(old @accepted, view), view)
        }
      }
    }
  }

  // Rule 5. Other changes wait, so that they can be merged or vanish.
  claim sends_nothing_early(old @coalescer, old @ready, old change, @coalescer, @ready)

  // Rule 14. A change is only refused or dropped if there's a view in which the history makes no
  // sense, however that began.
  claim if not is_accepted {
    any view: View {
      every start: Branch {
        not start.after_all(@accepted + [old change], view).is_sound()
      }
    }
  }

  if @removals.blocks(change, @coalescer.clock) {
    proof races_are_unsound(@accepted, change, max(@clock(), change.at) - @window())
    @tick(change.at)
    return :dropped(change.at)
  }

  // The coalescer takes the change, and may refuse it, so its effect is worked out first.
  spec accepted = @accepted + [change]
  effect = @removals.effect_of(change)
  @coalescer.accept(change, edit @ready)
  @removals.apply(effect, @coalescer.clock)
  @accepted = proof_only(accepted)
  :accepted
}

pub fn Filter.tick(edit self, now: Time) {
  claim identical(@accepted, old @accepted) and identical(@taken, old @taken)
  claim @clock() == max((old self).clock(), now)
  claim @window() == (old self).window() and @quiet() == (old self).quiet()
  claim sends_nothing_early(old @coalescer, old @ready, none, @coalescer, @ready)

  @coalescer.advance(now, edit @ready)
}

pub fn Filter.holds_nothing(self) -> Bool { @coalescer.holds_nothing() }

pub fn Filter.snapshot(self) -> Snapshot { @coalescer.snapshot() }

// What has been sent since the last call.
pub fn Filter.take_output(edit self) -> List<Change> {
  claim identical(@accepted, old @accepted) and identical(@taken, old @taken + result)
  claim identical(result, old @ready) and identical(@coalescer, old @coalescer)

  // Rule 2. Each change that has gone out made sense when it did. So nothing came before its parent
  // or after its parent's deletion.
  claim every view: View {
    every start: Branch {
      if @is_true_history(start, view) { start.after_all(@taken, view).is_sound() }
    }
  }

  // Rule 3. The output is never a whole window behind.
  claim every view: View {
    every start: Branch {
      if @is_true_history(start, view) { @is_up_to_date(start, view) }
    }
  }

  // Rule 13. An item that has gone quiet has no update held, except as part of its creation.
  claim every item: Item {
    if @has_gone_quiet(item) { @coalescer.updated_at(item) is none }
  }

  // So once a burst is over, shoppers don't see an old price or stock.
  claim every view: View {
    every start: Branch {
      if @is_true_history(start, view) { @shows_quiet_items(start, view) }
    }
  }

  // Rule 5. A new item that's deleted before its creation has gone out leaves nothing held.
  claim every view: View {
    every start: Branch {
      if @is_true_history(start, view) { @holds_no_trace(start, view) }
    }
  }

  prove every view: View {
    every start: Branch {
      start.after_all(@taken + @ready, view)
        == start.after_all(@taken, view).after_all(@ready, view)
    }
  }

  @taken = proof_only(@taken + @ready)
  replace(edit @ready, [])
}

// The rest of the output, for when the input has ended.
pub fn Filter.finish(edit self) -> List<Change> {
  claim identical(@accepted, old @accepted) and identical(@taken, old @taken + result)

  // Rules 1 and 6. The whole output leaves the same catalog as the accepted changes.
  claim every view: View {
    every start: Branch {
      if @is_true_history(start, view) {
        start.after_all(@taken, view) == start.after_all(@accepted, view)
      }
    }
  }

  @coalescer.flush(edit @ready)
  @take_output()
}
