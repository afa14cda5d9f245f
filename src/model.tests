// A slow filter, written from README.md and NOTES.md. It keeps each waiting change as it came, in
// one list, and only adds them up as they leave. It calls none of the filter's code.
import ./catalog { Catalog }
import ./change { Action, Adjustment, Change, Fields, Item, Listing, Time, Update, Verdict }
import ./histories { is_at_or_below, is_sellout_or_takedown }

data Waiting { change: Change, turn: (Time, Int) }

pub type Model {
  window: Time,
  quiet: Time?,
  drops_races: Bool = true,
  clock: Time = 0,
  arrivals: Int = 0,
  waiting: List<Waiting> = [],
  accepted: List<Change> = [],
  pub readonly out: List<Change> = [],
}

pub fn Model.new(window: Time, quiet: Time? = none) -> Model { Model { window, quiet } }

// Stands for a coalescer by itself, as a recovery uses one.
pub fn Model.without_drops(window: Time, quiet: Time?) -> Model {
  Model { window, quiet, drops_races: false }
}

pub data Refused {}

pub fn Model.accept(edit self, change: Change) -> Verdict {
  @advance(change.at)
  if @drops_races and @is_racing(change) { return :dropped(change.at) }
  if not could_be_true(@waiting.map(entry => entry.change) + [change]) { fail Refused {} }
  @accepted.push(change)
  @hold_or_send(change)
  :accepted
}

fn Model.is_racing(self, change: Change) -> Bool {
  if change.action is :takedown { return false }
  for n, removal in @accepted {
    is_recent = removal.action is :delete | :takedown and @clock < removal.at + @window
    if not is_recent or not is_at_or_below(change, removal.item) { continue }
    is_created_again = (@accepted[n..] + [change]).any(later => {
      later.item == removal.item and later.action is :create(_)
    })

    if not is_created_again { return true }
  }

  false
}

fn Model.hold_or_send(edit self, change: Change) {
  item = change.item
  is_new = @is_new(item)
  var turn = (change.at, @arrivals)
  @arrivals += 1
  if change.action is :takedown {
    @waiting.retain(entry => {
      not is_at_or_below(entry.change, item) or (is_new and entry.change.item == item)
    })
  } else if change.action is :delete and is_new {
    // All that's left is a deletion from before the creation.
    @waiting.retain(entry => {
      not is_at_or_below(entry.change, item)
        or (entry.change.item == item and entry.change.action is :delete)
    })

    return
  } else if change.action is :delete {
    for entry in @waiting {
      if is_at_or_below(entry.change, item) { turn = min(turn, entry.turn) }
    }

    @waiting.retain(entry => not is_at_or_below(entry.change, item))
  }

  if is_sellout_or_takedown(change) {
    @send_with_parents(item)
    @write(item, change.action)
  } else {
    @waiting.push(Waiting { change, turn })
    @advance(change.at)
  }
}

pub fn Model.advance(edit self, now: Time) {
  while @waiting.find_min_by(entry => (@due(entry), entry.turn)) is some(next) {
    due = @due(@waiting[next])
    if due > max(@clock, now) { break }
    @clock = max(@clock, due)
    @send_next(next)
  }

  @clock = max(@clock, now)
}

pub fn Model.flush(edit self) {
  while @waiting.find_min_by(entry => entry.turn) is some(next) { @send_next(next) }
}

fn Model.due(self, entry: Waiting) -> Int {
  item = entry.change.item
  limit = entry.turn.0 + @window
  quiet = @quiet else return limit
  if entry.change.action is not :update(_) or @is_new(item) { return limit }

  var highest = entry.change.at
  for other in @waiting {
    if other.change.item == item { highest = max(highest, other.change.at) }
  }

  min(limit, highest + quiet)
}

fn Model.is_new(self, item: Item) -> Bool {
  @waiting.any(entry => entry.change.item == item and entry.change.action is :create(_))
}

// A deletion leaves the item's next creation to wait.
fn Model.send_next(edit self, next: Int) {
  change = @waiting[next].change
  if change.action is :delete {
    _ = @waiting.remove(next)
    @write(change.item, :delete)
  } else {
    @send_with_parents(change.item)
  }
}

fn Model.send_with_parents(edit self, item: Item) {
  for size in 1..=item.size {
    next = copy item[..size]
    if next != item and not @is_new(next) { continue }
    actions = @waiting.filter(entry => entry.change.item == next).map(entry => entry.change.action)
    @waiting.retain(entry => entry.change.item != next)
    for action in net_effect(actions) { @write(next, action) }
  }
}

fn Model.write(edit self, item: Item, action: Action) {
  @out.push(Change { at: @clock, item, action })
}

fn net_effect(actions: [Action]) -> List<Action> {
  var net = List<Action>(), fields: Fields = Map(), adjustments = List<Adjustment>()
  var created: Listing? = none
  for action in actions {
    match action {
      :delete | :takedown => net.push(action)
      :create(listing) => {
        created = listing
        fields = listing.fields
      }
      :update(update) => {
        for name, value in update.fields { fields[name] = value }
        if update.adjustment is some(adjustment) { adjustments.push(adjustment) }
      }
    }
  }

  moved = adjustments.sum(entry => entry.after - entry.before)
  if created is some(listing) {
    net.push(:create(Listing { fields, stock: listing.stock + moved }))
  } else if moved != 0 or not fields.is_empty() {
    before = adjustments.first()?.before
    adjustment = before.map(stock => Adjustment { before: stock, after: stock + moved })
    net.push(:update(Update { fields, adjustment }))
  }

  net
}

// Whether the changes fit some catalog. The one to try has just the items that they take for
// granted, each with the stock that its first adjustment starts from.
fn could_be_true(changes: [Change]) -> Bool {
  var catalog = Catalog {}
  for n, change in changes {
    for size in 1..=change.item.size {
      item = copy change.item[..size]
      if changes[..n].any(earlier => is_at_or_below(earlier, item)) { continue }
      if item == change.item and change.action is :create(_) { continue }
      if size > 1 and not catalog.listings.has(copy item[..size - 1]) { continue }
      stocks = changes.filter(entry => entry.item == item).filter_map(stock_before)
      catalog.listings[item] = Listing { fields: Map(), stock: stocks.first() else 0 }
    }
  }

  for change in changes {
    catalog.apply(change) catch _ { return false }
  }

  true
}

fn stock_before(change: Change) -> Int? {
  :update(update) = change.action else return none
  update.adjustment?.before
}
