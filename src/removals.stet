// Which items were just removed, so that a change which raced with the removal can be dropped.
// A `cutoff` is a window before the clock, and only a removal that's stamped after it still counts.
import ./change { Change, Item, Time }
import ./meaning { is_at_or_below, is_below, is_covered_by, removed_at }

pub type Removals {
  stamps: Map<Item, Time> = Map(),  // Some of these may no longer count.
  swept_at: Time = 0,
}

// Whether this has just the removals among `changes` that still count.
pub spec fn Removals.recalls(self, changes: [Change], cutoff: Int) -> Bool {
  every item: Item {
    max(@stamps.get(item) else cutoff, cutoff) == max(removed_at(changes, item) else cutoff, cutoff)
  }
}

pub fn Removals.new() -> Removals { Removals {} }

pub fn Removals.rules_out(self, change: Change, cutoff: Int) -> Bool {
  claim result == any top: Item { is_covered_by(change, top) and @has(top, cutoff) }

  if change.action is :takedown or @stamps.is_empty() { return false }

  // A creation ends its own item's removal, but not a parent's.
  if change.action is not :create(_) and @has(change.item, cutoff) { return true }
  var top: Item = copy change.item
  while top.size > 1 {
    invariant every other: Item {
      if is_below(change.item, other) and other.size >= top.size { not @has(other, cutoff) }
    }

    _ = top.pop()
    if @has(top, cutoff) { return true }
  }

  false
}

fn Removals.has(self, item: Item, cutoff: Int) -> Bool {
  @stamps.get(item) is some(at) and at > cutoff
}

// Whether `add` has any use for the change.
pub fn Removals.depends_on(self, change: Change) -> Bool {
  match change.action {
    :create(_) => @stamps.has(change.item)
    :update(_) => false
    :delete | :takedown => true
  }
}

pub fn Removals.add(edit self, change: Change) {
  match change.action {
    :create(_) => @stamps.swap_remove(change.item)
    :update(_) => {}
    :delete | :takedown => {
      edit at = @stamps.get_or_insert(change.item, change.at)
      at = max(at, change.at)
    }
  }
}

// Frees the removals that no longer count. This is done once a window, so each is only seen twice.
pub fn Removals.sweep(edit self, clock: Time, cutoff: Int) {
  if cutoff < @swept_at { return }
  @stamps.retain((_, at) => at > cutoff)
  @swept_at = clock
}
