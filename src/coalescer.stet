// Holds changes for a window, and decides when each goes out. Whatever goes out is pushed on the
// caller's `out`, stamped with the time at which it left.
part proofs/coalescer

import sorted { SortedMap }
import ./change { Action, Change, Item, Time, is_within, parents }
import ./held { Held, Stamp, Write, is_creation, is_restamped }
import ./meaning { Branch, Level, State, View, count_within, is_at_or_below, is_below, view_of }

// A time plus a wait, which may be too large for a Time.
type Deadline = u64

fn deadline(start: Time, wait: Time) -> Deadline { u64(start) + u64(wait) }

// A reminder to look at what an item has held from `since`. It's set again if that turns out to be
// due later, so a burst needs only one. It stays in the heap if its change goes out early or
// vanishes, and then finds nothing to send.
data Timer { due: Deadline, since: Stamp, item: Item }

fn is_sooner(a: Timer, b: Timer) -> Bool { (a.due, a.since) < (b.due, b.since) }

// The ways that a change can contradict those that are held. Merging it would corrupt the catalog.
pub table Conflict | message: Str {
  no_parent        | "the item's shop or product doesn't exist"
  no_item          | "the item doesn't exist"
  exists           | "the item already exists"
  wrong_stock      | "the stock doesn't follow from the item's previous change"
}

pub type Coalescer {
  pub readonly window: Time,
  pub readonly quiet: Time?,  // How long an update waits for the next, if not for its whole window.
  pub readonly clock: Time = 0,  // The latest time that the stream has shown.
  arrivals: Int = 0,
  held: SortedMap<Item, Held> = SortedMap.new(),  // Sorted, so what's below an item follows it.
  timers: Heap<Timer> = Heap(),
}
  claim @held.is_valid() and is_heap(@timers.items(), is_sooner)
  claim every item: Item { not (@held.get(item) is some(held) and held.is_empty()) }
  // Nothing that's held can be forgotten, or looked at too late.
  claim every item: Item {
    has_timers(@timers.items(), item, @held.get(item), @window, @quiet)
  }

// Rules 3 and 13. When a creation or an update has to go out.
spec fn due_time(write: Write, window: Time, quiet: Time?) -> Int {
  if write.contents is :updated(_) and quiet is some(pause) {
    min(write.since.at + window, write.latest + pause)
  } else {
    write.since.at + window
  }
}

spec fn has_timer(timers: [Timer], item: Item, since: Stamp, due: Int) -> Bool {
  any timer in timers {
    timer.item == item and timer.since == since and timer.due <= due
  }
}

spec fn has_timers(timers: [Timer], item: Item, held: Held?, window: Time, quiet: Time?) -> Bool {
  (if held?.deletion is some(since) {
    has_timer(timers, item, since, since.at + window)
  } else {
    true
  })
    and (if held?.write is some(write) {
      has_timer(timers, item, write.since, due_time(write, window, quiet))
    } else {
      true
    })
}

pub spec fn is_sellout_or_takedown(action: Action) -> Bool {
  :update(update) = action else return action is :takedown
  update.adjustment is some(stock) and stock.after == 0 and stock.before != 0
}

// Whether nothing that's held is due yet.
pub spec fn Coalescer.is_on_time(self) -> Bool {
  every item: Item {
    held = @held.get(item)
    (if held?.deletion is some(since) { @clock < since.at + @window } else { true })
      and (if held?.write is some(write) {
        @clock < due_time(write, @window, @quiet)
      } else {
        true
      })
  }
}

pub spec fn Coalescer.is_holding(self, item: Item) -> Bool { @held.has(item) }

// The highest stamp among the item's held updates, if it has any that aren't part of a creation.
pub spec fn Coalescer.updated_at(self, item: Item) -> Time? {
  write = try @held.get(item)?.write
  if write.contents is :updated(_) { write.latest } else { none }
}

// Whether all that's held at or below `top` is due at `time` or later. There may be none.
pub spec fn Coalescer.waits_until(self, top: Item, time: Int) -> Bool {
  every item: Item {
    if is_at_or_below(item, top) {
      (if @held.get(item)?.deletion is some(since) { time <= since.at + @window } else { true })
        and (if @held.get(item)?.write is some(write) {
          time <= due_time(write, @window, @quiet)
        } else {
          true
        })
    }
  }
}

// If that was so before, then it still is, and nothing at or below `top` has been sent.
spec fn leaves_waiting(
  before: Coalescer,
  old_out: [Change],
  after: Coalescer,
  out: [Change],
  top: Item,
  time: Int,
) -> Bool {
  if before.waits_until(top, time) {
    after.waits_until(top, time) and count_within(out, top) == count_within(old_out, top)
  }
}

// Whether the change would be due before `time` if nothing were merged with it.
spec fn Coalescer.is_due_before(self, change: Change, time: Int) -> Bool {
  change.at + @window < time
    or (change.action is :update(_) and @quiet is some(quiet) and change.at + quiet < time)
}

// Rule 5. Nothing goes out before it's due, unless a change at or below its item is urgent or due
// sooner. `change` is none for a tick.
pub spec fn sends_nothing_early(
  before: Coalescer,
  old_out: [Change],
  change: Change?,
  after: Coalescer,
  out: [Change],
) -> Bool {
  every top: Item {
    every time: Int {
      may_pull = change is some(new)
        and is_at_or_below(new.item, top)
        and (after.is_due_before(new, time) or is_sellout_or_takedown(new.action))
      if after.clock < time and not may_pull {
        leaves_waiting(before, old_out, after, out, top, time)
      }
    }
  }
}

// One view of a run so far. The catalog began as `start`, and has had the `accepted` changes. The
// `index` has had all that has been sent, apart from what's still in the caller's `out`.
pub spec data Run { view: View, start: Branch, accepted: List<Change>, index: Branch }

pub spec fn Run.catalog(self) -> Branch { @start.after_all(@accepted, @view) }

pub spec fn Run.then(self, change: Change) -> Run { Run { ..self, accepted: @accepted + [change] } }

// Whether `out` and then all that's held would take the index to just where the catalog is, and
// nothing that's held is stamped later than a change that it stands for.
pub spec fn Coalescer.accounts_for(self, run: Run, out: [Change]) -> Bool {
  bridges(pending(@held, run.view), run.index.after_all(out, run.view), run)
}

pub fn Coalescer.new(window: Time, quiet: Time? = none) -> Coalescer { Coalescer { window, quiet } }

pub fn Coalescer.holds_nothing(self) -> Bool { @held.is_empty() }

// All that it takes to bring a coalescer back in a later run.
pub data Snapshot {
  window: Time,
  clock: Time,
  arrivals: Int,
  held: Map<Item, Held>,
  quiet: Time? = none,
}

spec fn Coalescer.matches(self, snapshot: Snapshot) -> Bool {
  (@window, @quiet, @clock, @arrivals)
      == (snapshot.window, snapshot.quiet, snapshot.clock, snapshot.arrivals)
    and every item: Item { identical(@held.get(item), snapshot.held.get(item)) }
}

pub fn Coalescer.snapshot(self) -> Snapshot {
  claim @matches(result)

  var held = Map<Item, Held>()
  for item in @held.keys() {
    held[item] = @held.get(item) else panic("it's one of the keys")
  }

  Snapshot { window: @window, quiet: @quiet, clock: @clock, arrivals: @arrivals, held }
}

// Only the timers that have something to send are set again.
pub fn Coalescer.restore(snapshot: Snapshot) -> Coalescer {
  claim if every _, held in snapshot.held { not held.is_empty() } { result.matches(snapshot) }

  var restored = Coalescer {
    window: snapshot.window,
    quiet: snapshot.quiet,
    clock: snapshot.clock,
    arrivals: snapshot.arrivals,
  }

  for item, held in snapshot.held { restored.put_back(item, held) }
  restored
}

fn Coalescer.put_back(edit self, item: Item, held: Held) {
  claim is_same_except(old @held, @held, item)
  claim held.is_empty() or identical(@held.get(item), some(held))

  if held.is_empty() { return }
  if held.deletion is some(since) {
    @timers.push(Timer { due: deadline(since.at, @window), since, item }, is_sooner)
  }

  if held.write is some(write) {
    @timers.push(Timer { due: @due(write), since: write.since, item }, is_sooner)
  }

  _ = @held.put(item, held)
}

// Fails with a Conflict, and then has only moved the clock.
pub fn Coalescer.accept(edit self, take change: Change, edit out: List<Change>) {
  claim @is_on_time() and @clock == max(old @clock, (old change).at)
  claim @window == old @window and @quiet == old @quiet
  claim if succeeds and is_sellout_or_takedown((old change).action) {
    out.last() == Change { ..old change, at: @clock }
      and creates_path_to((old change).item, old self, old out, out[..out.size - 1])
  }

  claim if (old change).action is :takedown { succeeds }

  claim if succeeds { takes_in(old self, old out, old change, self, out) }
  claim if fails { loses_nothing(old self, old out, self, out) }

  // A change is only refused if there's a view in which it can't be true.
  claim if fails {
    any view: View {
      every run: Run {
        if run.view == view and @accounts_for(run, out) {
          not run.then(old change).catalog().is_sound()
        }
      }
    }
  }

  claim sends_nothing_early(old self, old out, old change, self, out)

  // Only an item's own update starts its quiet time afresh.
  claim every item: Item {
    is_own = succeeds and (old change).item == item and (old change).action is :update(_)
    if @updated_at(item) is some(at) {
      at == (old self).updated_at(item) or (is_own and at == (old change).at)
    }
  }

  Change { at, item, action } = take change
  @advance(at, edit out)
  if @conflict(item, action) is some(conflict) { fail conflict }
  if action.is_urgent() { return @send_urgent(item, action, edit out) }

  @hold(item, action, Stamp { at, arrival: @arrivals })
  @arrivals += 1

  // The change is due already if its wait is 0, or if it arrived that much late.
  @advance(at, edit out)
}

// Moves the clock on to `now`, and sends what falls due on the way. The clock never goes back.
pub fn Coalescer.advance(edit self, now: Time, edit out: List<Change>) {
  claim @is_on_time() and @clock == max(old @clock, now)
  claim @window == old @window and @quiet == old @quiet
  claim loses_nothing(old self, old out, self, out)
  claim sends_nothing_early(old self, old out, none, self, out)
  claim changes_no_write(old @held, @held)

  target = max(@clock, now)
  while @timers.peek() is some(next) and next.due <= u64(target) {
    @clock = max(@clock, Int(next.due))
    @fire_next_timer(edit out)
  }

  @clock = target
}

// Sends all that's still held, in the order of its stamps, for when the input has ended.
pub fn Coalescer.flush(edit self, edit out: List<Change>) {
  claim every item: Item { not @held.has(item) }
  claim loses_nothing(old self, old out, self, out)

  // Timers fire as they fall due, which is only the order of their stamps if there's no quiet time.
  // It's put back because it's a setting of the run, which the last snapshot still records.
  quiet = @quiet
  if quiet is not none { @drop_quiet_time() }
  while not @timers.is_empty() { @fire_next_timer(edit out) }
  @quiet = quiet
}

// Gives all that's held a whole window, so that it's due in the order of its stamps.
fn Coalescer.drop_quiet_time(edit self) {
  claim identical(@held, old @held)

  var timers = replace(edit @timers, Heap()).into_list()
  for edit timer in timers { timer.due = deadline(timer.since.at, @window) }
  @timers = Heap.of(timers, is_sooner)
  @quiet = none
}

// An update is due once its item has gone quiet. If it never does, the window still ends the wait.
fn Coalescer.due(self, write: Write) -> Deadline {
  window_end = deadline(write.since.at, @window)
  quiet = @quiet else return window_end
  match write.contents {
    :created(_) => window_end
    :updated(_) => min(window_end, deadline(write.latest, quiet))
  }
}

// There's no copy of the catalog here, so this only finds what the held changes rule out.
fn Coalescer.conflict(self, item: Item, action: Action) -> Conflict? {
  claim result is none or any view: View { rules_out(pending(@held, view), item, action, view) }

  // A moderator may take down an item that's already gone.
  if action is :takedown { return none }

  // This is the view that shows the conflict, if there is one.
  spec view = view_of(@first_below(item) else item)
  proof refusing(self, item, action, view)

  // Below a new shop or product, only what has been created since can exist.
  var is_below_new = false
  for done, parent in parents(item) {
    invariant is_below_new == (done > 0 and is_creation(@held.get(parents(item)[done - 1])))

    held = @held.get(parent)
    if is_missing(held, is_below_new) { return :no_parent }
    is_below_new = held is some(known) and known.is_created()
  }

  held = @held.get(item)
  if action is :create(_) {
    is_listed = held?.write is not none or @first_below(item) is not none
    return if is_listed { :exists } else { none }
  }

  if is_missing(held, is_below_new) { return :no_item }
  :update(update) = action else return none
  if (try update.adjustment).before != (try held?.stock()) { :wrong_stock } else { none }
}

fn is_missing(held: read Held?, is_below_new: Bool) -> Bool {
  if held is some(known) { known.is_deleted() } else { is_below_new }
}

// An urgent change is never merged, since a restock or a creation that's held could cancel it.
fn Coalescer.send_urgent(edit self, item: Item, take action: Action, edit out: List<Change>) {
  proved require action is :update(_) | :takedown
  claim every at: Time {
    takes_in(old self, old out, Change { at, item, action: old action }, self, out)
  }

  claim only_shrinks(old @held, @held) and sends_only_along(item, old out, out)
  claim out.size > 0 and creates_path_to(item, old self, old out, out[..out.size - 1])

  @send_new_parents(item, edit out)

  // Of what's held here, a takedown only depends on the item's creation. The rest is moot.
  if action is :update(_) or @is_new(item) { @send_held(item, edit out) }
  spec ready = self
  prove creates_path_to(item, old self, old out, out) by { having_created(ready, out, item) }
  if action is :takedown {
    _ = @discard_below(item)
    _ = @held.remove(item)
  }

  proof passing_on(ready, self, out, Change { at: @clock, item, action })
  out.push(Change { at: @clock, item, action })
}

fn Coalescer.hold(edit self, item: Item, take action: Action, stamp: Stamp) {
  proved require action is not :takedown
  claim every out: List<Change> {
    takes_in(old self, out, Change { at: stamp.at, item, action: old action }, self, out)
  }

  claim every top: Item {
    every time: Int {
      if (old self).waits_until(top, time)
          and not (is_at_or_below(item, top)
            and @is_due_before(Change { at: stamp.at, item, action: old action }, time)) {
        @waits_until(top, time)
      }
    }
  }

  // A deletion stands in for the changes below it, so it can't wait any longer than they could.
  since = if action is :delete { min(stamp, @discard_below(item) else stamp) } else { stamp }
  spec change = Change { at: stamp.at, item, action }
  @merge(item, action, since)
  prove every out: List<Change> { takes_in(old self, out, change, self, out) } by {
    prove every run: Run {
      if (old self).accounts_for(run, out) and run.then(change).catalog().is_sound() {
        @accounts_for(run.then(change), out)
      }
    } by {
      holding(old self, self, out, change, since, run)
    }
  }
}

fn Coalescer.merge(edit self, item: Item, take action: Action, since: Stamp) {
  claim is_same_except(old @held, @held, item)
  claim merges((old @held).get(item), old action, since, @held.get(item))

  prove has_timers(@timers.items(), item, @held.get(item), @window, @quiet)
  if add_change(edit @held, item, action, since) {
    spec before = @timers.items()

    // No change is due sooner than this, so one wait serves every kind. For a creation or a
    // deletion it can be early, which is harmless: `send_due` sets the timer again for the window's
    // end, or lets it go if the change has vanished by then.
    shortest_wait = min(@window, @quiet else @window)
    @timers.push(Timer { due: deadline(since.at, shortest_wait), since, item }, is_sooner)
    prove every timer in before { @timers.items().has(timer) }
  }
}

// Returns whether `since` is now one of the item's stamps, and so needs a timer.
fn add_change(
  edit all: SortedMap<Item, Held>,
  item: Item,
  take action: Action,
  since: Stamp,
) -> Bool {
  proved require all.is_valid()
  claim all.is_valid() and is_same_except(old all, all, item)
  claim merges((old all).get(item), old action, since, all.get(item))
  claim result == (all.get(item)?.deletion == since or all.get(item)?.write?.since == since)

  edit held = all.get_or_insert(item, Held())
  held.add(since, action)
  has_stamp = held.deletion == since or held.write?.since == since
  if held.is_empty() { _ = all.remove(item) }
  has_stamp
}

fn Coalescer.first_below(self, item: Item) -> Item? {
  claim if result is some(below) { @held.has(below) and is_below(below, item) }
  claim if result is none {
    every other: Item {
      if is_below(other, item) { not @held.has(other) }
    }
  }

  next = try @held.iter().greater_than(item).first()
  if is_within(next.key, item) { next.key } else { none }
}

// Drops what's held below the item, and returns the earliest of its stamps.
fn Coalescer.discard_below(edit self, item: Item) -> Stamp? {
  claim identical(self, Coalescer { ..old self, held: @held })
  claim every other: Item {
    if is_below(other, item) { is_no_later(result, (old @held).get(other)) }
  }

  claim every other: Item {
    identical(@held.get(other), if is_below(other, item) { none } else { (old @held).get(other) })
  }

  claim every time: Int {
    if (old self).waits_until(item, time) and result is some(since) { time <= since.at + @window }
  }

  var earliest: Stamp? = none
  while @first_below(item) is some(below) {
    invariant every other: Item {
      identical(@held.get(other), (old @held).get(other))
        or (is_below(other, item) and not @held.has(other))
    }

    invariant every other: Item {
      @held.has(other) or is_no_later(earliest, (old @held).get(other))
    }

    invariant every time: Int {
      if (old self).waits_until(item, time) and earliest is some(since) {
        time <= since.at + @window
      }
    }

    if @held.remove(below)?.earliest() is some(since) { earliest = min(since, earliest else since) }
  }

  earliest
}

fn Coalescer.fire_next_timer(edit self, edit out: List<Change>) {
  claim loses_nothing(old self, old out, self, out)
  claim if (old @timers).peek() is some(next) {
    sends_only_up_to(next.due, old self, old out, self, out)
  }

  claim changes_no_write(old @held, @held)

  timer = copy @timers.peek() else return
  match @send_due(timer, edit out) {
    some(due) => @timers.replace_first(Timer { ..timer, due }, is_sooner)
    none => @timers.pop(is_sooner)
  }
}

// Sends what the timer was set for, if that's still held. If it's due later, returns when instead.
fn Coalescer.send_due(edit self, timer: Timer, edit out: List<Change>) -> Deadline? {
  claim loses_nothing(old self, old out, self, out)
  claim sends_only_up_to(timer.due, old self, old out, self, out)
  claim changes_no_write(old @held, @held)

  // If the timer is still needed, it can be set again in time.
  claim if @held.get(timer.item)?.write is some(write) and write.since == timer.since {
    result is some(due) and due <= due_time(write, @window, @quiet)
  }

  claim if @held.get(timer.item)?.deletion == timer.since {
    result is some(due) and due <= timer.since.at + @window
  }

  held = try @held.get(timer.item)
  if held.write is some(write) and write.since == timer.since {
    due = @due(write)
    if due > timer.due { return due }
    @send_new_parents(timer.item, edit out)
    @send_held(timer.item, edit out)
  } else if held.deletion == timer.since {
    due = deadline(timer.since.at, @window)
    if due > timer.due { return due }
    @send_deletion(timer.item, edit out)
  }

  none
}

// Sends the item's deletion, and leaves any creation that follows it to wait.
fn Coalescer.send_deletion(edit self, item: Item, edit out: List<Change>) {
  proved require has_deletion(@held.get(item))
  claim loses_nothing(old self, old out, self, out)
  claim is_same_except(old @held, @held, item) and not has_deletion(@held.get(item))
  claim identical(@held.get(item)?.write, (old @held).get(item)?.write)
  claim sends_only_along(item, old out, out)

  clear_deletion(edit @held, item)
  proof deleting(old self, self, out, Change { at: @clock, item, action: :delete })
  out.push(Change { at: @clock, item, action: :delete })
}

fn clear_deletion(edit all: SortedMap<Item, Held>, item: Item) {
  proved require all.is_valid()
  claim all.is_valid() and is_same_except(old all, all, item) and not has_deletion(all.get(item))
  claim identical(all.get(item)?.write, (old all).get(item)?.write)
  claim all.has(item) == (all.get(item)?.write is not none)

  edit held = all.get(item) else return
  held.clear_deletion()
  if held.is_empty() { _ = all.remove(item) }
}

// Whether the item's creation is held.
fn Coalescer.is_new(self, item: Item) -> Bool {
  @held.get(item) is some(held) and held.is_created()
}

// Sends the creations of the item's shop and product, if those are held.
fn Coalescer.send_new_parents(edit self, item: Item, edit out: List<Change>) {
  claim loses_nothing(old self, old out, self, out)
  claim has_no_new_parent(@held, item)
  claim only_shrinks(old @held, @held) and sends_only_along(item, old out, out)

  for done, parent in parents(item) {
    invariant only_shrinks(old @held, @held) and sends_only_along(item, old out, out)
    invariant every above: Item {
      if is_below(item, above) and above.size <= done { not is_creation(@held.get(above)) }
    }

    if @is_new(parent) { @send_held(parent, edit out) }
  }
}

fn Coalescer.send_held(edit self, item: Item, edit out: List<Change>) {
  proved require has_no_new_parent(@held, item)
  claim loses_nothing(old self, old out, self, out)
  claim is_same_except(old @held, @held, item) and not @held.has(item)
  claim sends_only_along(item, old out, out)

  held = @held.remove(item) else return
  actions = held.into_actions()
  spec sent = actions.map(action => Change { at: @clock, item, action })
  prove every run: Run {
    if (old self).accounts_for(run, out) { @accounts_for(run, out + sent) }
  } by {
    releasing(old self, self, out, item, sent, run)
  }

  for action in take actions { out.push(Change { at: @clock, item, action }) }
  prove identical(out, old out + sent)
}
