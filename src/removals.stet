// Which items were just removed, so that a change which raced with the removal can be dropped.
import ./change { Change, Item, Time }
import ./meaning { is_below, is_covered_by, removed_at }

pub type Removals {
  pub readonly window: Time,
  stamps: Map<Item, Time> = Map(),  // Some of these may no longer count.
  swept_at: Time = 0,
}

// Whether this has just the removals among `changes` that still count at `clock`.
pub spec fn Removals.recalls(self, changes: [Change], clock: Time) -> Bool {
  cutoff = clock - @window
  every item: Item {
    max(@stamps.get(item) else cutoff, cutoff) == max(removed_at(changes, item) else cutoff, cutoff)
  }
}

pub fn Removals.new(window: Time) -> Removals { Removals { window } }

// Whether the change races with a removal, once it has moved the clock on from `clock`.
pub fn Removals.blocks(self, change: Change, clock: Time) -> Bool {
  claim result == any top: Item {
    is_covered_by(change, top) and @is_just_removed(top, max(clock, change.at))
  }

  if change.action is :takedown or @stamps.is_empty() { return false }
  now = max(clock, change.at)

  // A creation ends its own item's removal, but not a parent's.
  if change.action is not :create(_) and @is_just_removed(change.item, now) { return true }
  var top: Item = copy change.item
  while top.size > 1 {
    invariant every other: Item {
      if is_below(change.item, other) and other.size >= top.size {
        not @is_just_removed(other, now)
      }
    }

    _ = top.pop()
    if @is_just_removed(top, now) { return true }
  }

  false
}

fn Removals.is_just_removed(self, item: Item, clock: Time) -> Bool {
  @stamps.get(item) is some(at) and at > clock - @window
}

// What a change will do to the removals, if it's accepted.
pub type Effect = starts(item: Item, at: Time) | ends(Item) | nothing

pub fn Removals.effect_of(self, change: Change) -> Effect {
  match change.action {
    :delete | :takedown => :starts(change.item, change.at)
    :create(_) if @stamps.has(change.item) => :ends(change.item)
    :create(_) | :update(_) => :nothing
  }
}

pub fn Removals.apply(edit self, take effect: Effect, clock: Time) {
  claim @window == old @window
  claim every changes: List<Change> {
    every change: Change {
      if (old self).recalls(changes, clock) and (old self).effect_of(change) == old effect {
        @recalls(changes + [change], clock)
      }
    }
  }

  match take effect {
    :starts(item, at) => {
      edit latest = @stamps.get_or_insert(item, at)
      latest = max(latest, at)
    }
    :ends(item) => @stamps.swap_remove(item)
    :nothing => {}
  }

  @sweep(clock)
}

// Frees the removals that no longer count. This is done once a window, so each is only seen twice.
fn Removals.sweep(edit self, clock: Time) {
  cutoff = clock - @window
  if cutoff < @swept_at { return }
  @stamps.retain((_, at) => at > cutoff)
  @swept_at = clock
}
