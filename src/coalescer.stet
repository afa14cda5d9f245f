// Holds changes for a window, and decides when each goes out. Whatever goes out is pushed on the
// caller's `out`, stamped with the time at which it left.
import sorted { SortedMap }
import ./change { Action, Change, Item, Time, is_within, parents }
import ./held { Held, Stamp }

// A reminder to look at an item one window after `since`. It stays in the heap if its change goes
// out early or vanishes, and then finds nothing to send.
data Timer { since: Stamp, item: Item }

fn is_sooner(a: Timer, b: Timer) -> Bool { a.since < b.since }

// The ways that a change can contradict those that are held. Merging it would corrupt the catalog.
pub table Conflict | message: Str {
  no_parent        | "the item's shop or product doesn't exist"
  no_item          | "the item doesn't exist"
  exists           | "the item already exists"
  wrong_stock      | "the stock doesn't follow from the item's previous change"
}

pub type Coalescer {
  window: Time,
  clock: Time = 0,  // The latest time that the stream has shown.
  arrivals: Int = 0,
  held: SortedMap<Item, Held> = SortedMap.new(),  // Sorted, so what's below an item follows it.
  timers: Heap<Timer> = Heap(),
}
  claim @held.is_valid() and is_heap(@timers.items(), is_sooner)
  // Nothing that's held can be forgotten.
  claim every entry in @held.entries() {
    has_timer(@timers.items(), entry.key, entry.value.deletion)
      and has_timer(@timers.items(), entry.key, entry.value.write?.since)
  }

spec fn has_timer(timers: [Timer], item: Item, stamp: Stamp?) -> Bool {
  if stamp is some(since) { timers.has(Timer { since, item }) } else { true }
}

spec fn is_sellout_or_takedown(action: Action) -> Bool {
  :update(update) = action else return action is :takedown
  update.adjustment is some(stock) and stock.after == 0 and stock.before != 0
}

// Whether all that's held is still within its window.
spec fn Coalescer.is_on_time(self) -> Bool {
  every entry in @held.entries() {
    (if entry.value.deletion is some(since) { @clock < since.at + @window } else { true })
      and (if entry.value.write is some(write) { @clock < write.since.at + @window } else { true })
  }
}

pub fn Coalescer.new(window: Time) -> Coalescer { Coalescer { window } }

// Fails with a Conflict, and then has only moved the clock.
pub fn Coalescer.accept(edit self, take change: Change, edit out: List<Change>) {
  claim @is_on_time() and @clock == max(old @clock, (old change).at) and @window == old @window
  claim if succeeds and is_sellout_or_takedown((old change).action) {
    out.last() == Change { ..old change, at: @clock }
  }

  Change { at, item, action } = take change
  @advance(at, edit out)
  if @conflict(item, action) is some(conflict) { fail conflict }
  if action.is_urgent() { return @send_urgent(item, action, edit out) }

  @hold(item, action, Stamp { at, arrival: @arrivals })
  @arrivals += 1

  // The change is due already if the window is 0, or if it arrived a whole window late.
  @advance(at, edit out)
}

// Moves the clock on to `now`, and sends what falls due on the way. The clock never goes back.
pub fn Coalescer.advance(edit self, now: Time, edit out: List<Change>) {
  claim @is_on_time() and @clock == max(old @clock, now) and @window == old @window

  target = max(@clock, now)
  while @timers.peek() is some(next) and next.since.at <= target - @window {
    @clock = max(@clock, next.since.at + @window)
    @fire_next_timer(edit out)
  }

  @clock = target
}

// Sends all that's still held, for when the input has ended.
pub fn Coalescer.flush(edit self, edit out: List<Change>) {
  claim every entry in @held.entries() {
    entry.value.deletion is none and entry.value.write is none
  }

  while not @timers.is_empty() { @fire_next_timer(edit out) }
}

// There's no copy of the catalog here, so this only finds what the held changes rule out.
fn Coalescer.conflict(self, item: Item, action: Action) -> Conflict? {
  // Below a new shop or product, only what has been created since can exist.
  var is_below_new = false
  for parent in parents(item) {
    held = @held.get(parent)
    if is_missing(held, is_below_new) { return :no_parent }
    is_below_new = held is some(known) and known.is_created()
  }

  held = @held.get(item)
  if action is :create(_) {
    is_listed = held?.write is not none or @first_below(item) is not none
    return if is_listed { :exists } else { none }
  }

  if is_missing(held, is_below_new) { return :no_item }
  :update(update) = action else return none
  if (try update.adjustment).before != (try held?.stock()) { :wrong_stock } else { none }
}

fn is_missing(held: read Held?, is_below_new: Bool) -> Bool {
  if held is some(known) { known.is_deleted() } else { is_below_new }
}

// An urgent change is never merged, since a restock or a creation that's held could cancel it.
fn Coalescer.send_urgent(edit self, item: Item, take action: Action, edit out: List<Change>) {
  if action is :takedown {
    // Of what's held here, a takedown only depends on the item's creation. The rest is moot.
    _ = @discard_below(item)
    if @held.get(item) is some(held) and not held.is_created() { _ = @held.remove(item) }
  }

  @release(item, edit out)
  out.push(Change { at: @clock, item, action })
}

fn Coalescer.hold(edit self, item: Item, take action: Action, stamp: Stamp) {
  // A deletion stands in for the changes below it, so it can't wait any longer than they could.
  since = if action is :delete { min(stamp, @discard_below(item) else stamp) } else { stamp }
  @merge(item, action, since)
}

fn Coalescer.merge(edit self, item: Item, take action: Action, since: Stamp) {
  edit held = @held.get_or_insert(item, Held())
  prove has_timer(@timers.items(), item, held.deletion)
  prove has_timer(@timers.items(), item, held.write?.since)
  held.add(since, action)
  prove @held.is_valid()
  if held.is_empty() {
    _ = @held.remove(item)
  } else if held.deletion == since or held.write?.since == since {
    spec before = @timers.items()
    @timers.push(Timer { since, item }, is_sooner)
    prove every timer in before { @timers.items().has(timer) }
    prove has_timer(@timers.items(), item, since)
    prove has_timer(@timers.items(), item, held.deletion)
    prove has_timer(@timers.items(), item, held.write?.since)
  }
}

fn Coalescer.first_below(self, item: Item) -> Item? {
  next = try @held.iter().greater_than(item).first()
  if is_within(next.key, item) { next.key } else { none }
}

// Drops what's held below the item, and returns the earliest of its stamps.
fn Coalescer.discard_below(edit self, item: Item) -> Stamp? {
  claim identical(self, Coalescer { ..old self, held: @held })

  var earliest: Stamp? = none
  while @first_below(item) is some(below) {
    if @held.remove(below)?.earliest() is some(since) { earliest = min(since, earliest else since) }
  }

  earliest
}

fn Coalescer.fire_next_timer(edit self, edit out: List<Change>) {
  timer = @timers.peek() else return
  @send_due(timer, edit out)
  _ = @timers.pop(is_sooner)
}

fn Coalescer.send_due(edit self, timer: Timer, edit out: List<Change>) {
  edit held = @held.get(timer.item) else return
  if held.write is some(write) and write.since <= timer.since {
    @release(timer.item, edit out)
  } else if held.deletion is some(since) and since <= timer.since {
    held.clear_deletion()
    if held.is_empty() { _ = @held.remove(timer.item) }
    out.push(Change { at: @clock, item: timer.item, action: :delete })
  }
}

// Sends what's held for the item, after the creations of its shop and product if those are held.
fn Coalescer.release(edit self, item: Item, edit out: List<Change>) {
  for parent in parents(item) {
    if @held.get(parent) is some(held) and held.is_created() { @send_held(parent, edit out) }
  }

  @send_held(item, edit out)
}

fn Coalescer.send_held(edit self, item: Item, edit out: List<Change>) {
  held = @held.remove(item) else return
  for action in take held.into_actions() { out.push(Change { at: @clock, item, action }) }
}
