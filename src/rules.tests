// Checks the rules in NOTES.md on generated histories, by applying both the input and the output
// to a plain catalog.
import json
import random
import ./catalog { Catalog }
import ./change { Action, Adjustment, Change, Fields, Item, Listing, Time, Update }
import ./coalescer { Coalescer }

// There are few items, so that changes often meet. One shop's id begins with the other's.
table Place    | path: Str {
  shop         | "a"
  product      | "a/p"
  variant      | "a/p/x"
  sibling      | "a/p/y"
  next_product | "a/q"
  next_variant | "a/q/x"
  next_shop    | "ab"
  far_product  | "ab/p"
}

fn Place.item(self) -> Item { @path.split('/').map(id => copy id) }

type Move = rename | reprice | restock | sell | sell_and_reprice | delete | takedown
type Small = Int where 0 <= it <= 6

data Step { place: Place, move: Move, wait: Small, lateness: Small }
data History { start: Catalog, changes: List<Change> }

// Each value is the number of the change that set it, so no two are alike.
fn field(name: Str, number: Int) -> Fields { Map.of_pairs([(copy name, json.encode_raw(number))]) }

fn action_for(move: Move, stock: Int, number: Int) -> Action {
  sale = Adjustment { before: stock, after: max(stock - 1, 0) }
  restock = Adjustment { before: stock, after: stock + 1 }
  match move {
    :rename => :update(Update { fields: field("name", number), adjustment: none })
    :reprice => :update(Update { fields: field("price", number), adjustment: none })
    :restock => :update(Update { fields: Map(), adjustment: restock })
    :sell => :update(Update { fields: Map(), adjustment: sale })
    :sell_and_reprice => :update(Update { fields: field("price", number), adjustment: sale })
    :delete => :delete
    :takedown => :takedown
  }
}

// A step whose item doesn't exist creates it instead, or its first missing parent.
fn history_of(steps: [Step]) -> History {
  var start = Catalog {}
  for place in Place.all[..5] {
    start.listings[place.item()] = Listing { fields: Map(), stock: 2 }
  }

  var catalog = copy start, changes = List<Change>(), now = 10
  for number, step in steps {
    now += step.wait
    var item = step.place.item()
    while item.size > 1 and not catalog.listings.has(copy item[..item.size - 1]) { _ = item.pop() }
    action: Action = match catalog.listings.get(item) {
      some(listing) => action_for(step.move, listing.stock, number)
      none => :create(Listing { fields: field("born", number), stock: number % 3 })
    }

    change = Change { at: now - step.lateness, item, action }
    catalog.apply(change)
    changes.push(change)
  }

  History { start, changes }
}

fn is_sellout_or_takedown(change: Change) -> Bool {
  :update(update) = change.action else return change.action is :takedown
  update.adjustment is some(stock) and stock.after == 0 and stock.before != 0
}

// Whether the index shows the item as it once was, and no change to it since then is due.
// `past[n]` is the catalog after n changes.
fn is_fresh(index: Catalog, item: Item, past: [Catalog], changes: [Change], cutoff: Int) -> Bool {
  shown = past.find_last_where(catalog => catalog.listings.get(item) == index.listings.get(item))
    else return false
  for n in shown..past.size - 1 {
    if past[n].listings.get(item) == past[n + 1].listings.get(item) { continue }

    // A change isn't waiting if it vanished with an item that was created and deleted.
    has_vanished = past[shown..n + 1].any(catalog => not catalog.listings.has(item))
      and past[n + 1..].any(catalog => not catalog.listings.has(item))
    if changes[n].at <= cutoff and not has_vanished { return false }
  }

  true
}

// Rules 1 to 4 and 6. `Catalog.apply` fails if an item comes without its parent.
fn check_rules(history: History, window: Time) {
  var coalescer = Coalescer(window), index = history.start, past: List<Catalog> = [history.start]
  var clock = 0
  for n, change in history.changes {
    var catalog = past[n], out = List<Change>()
    catalog.apply(change)
    past.push(catalog)
    coalescer.accept(change, edit out)

    expect out.map(sent => sent.at).is_sorted()
    expect out.all(sent => clock <= sent.at <= max(clock, change.at))
    clock = max(clock, change.at)

    for sent in out { index.apply(sent) }
    if is_sellout_or_takedown(change) { expect out.last() == Change { ..change, at: clock } }
    expect out.count(is_sellout_or_takedown) == if is_sellout_or_takedown(change) { 1 } else { 0 }
    for place in Place.all {
      expect is_fresh(index, place.item(), past, history.changes, clock - window)
    }
  }

  var rest = List<Change>()
  coalescer.flush(edit rest)
  for sent in rest { index.apply(sent) }
  expect index == past.last()
}

// Rule 5, for a history that's in order and has nothing urgent to pull changes along.
fn check_merging(history: History, window: Time) {
  var coalescer = Coalescer(window), out = List<Change>(), catalog = history.start
  var creations = List<Change>(), short_lived = List<json.RawJson>()
  for change in history.changes {
    coalescer.accept(change, edit out)
    catalog.apply(change)
    if change.action is :create(_) { creations.push(change) }
    for creation in creations {
      if not catalog.listings.has(creation.item) and change.at - creation.at < window {
        short_lived.push(birth(creation) else panic("each creation has one"))
      }
    }

    creations.retain(creation => catalog.listings.has(creation.item))
  }

  coalescer.advance(Int.max_value(), edit out)
  for n, sent in out {
    expect not (birth(sent) is some(born) and short_lived.has(born))

    // An update comes a whole window after the item's last line, or it would have been merged.
    if sent.action is :update(_) and out[..n].last_where(o => o.item == sent.item) is some(last) {
      expect sent.at - last.at >= window
    }
  }
}

fn birth(change: Change) -> json.RawJson? {
  :create(listing) = change.action else return none
  listing.fields.get("born")
}

fn calmed(step: Step) -> Step {
  move: Move = match step.move {
    :sell | :sell_and_reprice => :restock
    :takedown => :delete
    else => step.move
  }

  Step { ..step, move, lateness: 0 }
}

test "every history keeps the rules" (steps: List<Step>, window: u8) {
  check_rules(history_of(steps), window)
  check_merging(history_of(steps.map(calmed)), window)
}

test "long and busy histories keep the rules" {
  window = each(0, 1, 3, 8, 25, 1000)
  var rng = random.new(1)
  for _ in 0..60 {
    steps = List.filled_by(80, _ => Step {
      place: Place.all[rng.below(Place.all.size)],
      move: Move.all[rng.below(Move.all.size)],
      wait: rng.below(2),
      lateness: if rng.below(5) == 0 { rng.below(7) } else { 0 },
    })

    check_rules(history_of(steps), window)
    check_merging(history_of(steps.map(calmed)), window)
  }
}

test "ticks change when output is written, but not what it says" (
  steps: List<Step>,
  window: Small,
) {
  var plain = Coalescer(window), plain_out = List<Change>()
  var ticked = Coalescer(window), ticked_out = List<Change>()
  for change in history_of(steps).changes {
    plain.accept(change, edit plain_out)
    for now in max(change.at - 12, 0)..change.at { ticked.advance(now, edit ticked_out) }
    ticked.accept(change, edit ticked_out)
  }

  expect plain_out == ticked_out
}
