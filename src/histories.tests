// Makes true histories of a catalog, for the tests to filter.
import json
import random
import ./catalog { Catalog }
import ./change { Action, Adjustment, Change, Fields, Id, Item, Listing, Update }

// There are few items, so that changes often meet. One shop's id begins with the other's.
pub table Place | path: Str {
  shop          | "a"
  product       | "a/p"
  variant       | "a/p/x"
  sibling       | "a/p/y"
  next_product  | "a/q"
  next_variant  | "a/q/x"
  next_shop     | "ab"
  far_product   | "ab/p"
}

pub fn Place.item(self) -> Item { @path.split('/').map(id => copy id) }

pub type Move = rename | reprice | restock | sell | sell_and_reprice | delete | takedown
pub type Small = Int where 0 <= it <= 6

pub data Step { place: Place, move: Move, wait: Small, lateness: Small }
pub data History { start: Catalog, changes: List<Change> }

// Each value is the number of the change that set it, so no two are alike.
fn field(name: Str, number: Int) -> Fields { Map.of_pairs([(copy name, json.encode_raw(number))]) }

fn action_for(move: Move, stock: Int, number: Int) -> Action {
  sale = Adjustment { before: stock, after: max(stock - 1, 0) }
  restock = Adjustment { before: stock, after: stock + 1 }
  match move {
    :rename => :update(Update { fields: field("name", number), adjustment: none })
    :reprice => :update(Update { fields: field("price", number), adjustment: none })
    :restock => :update(Update { fields: Map(), adjustment: restock })
    :sell => :update(Update { fields: Map(), adjustment: sale })
    :sell_and_reprice => :update(Update { fields: field("price", number), adjustment: sale })
    :delete => :delete
    :takedown => :takedown
  }
}

// A step whose item doesn't exist creates it instead, or its first missing parent. But a takedown
// comes whether or not its item exists.
pub fn history_of(steps: [Step]) -> History { history_at(steps, step => step.place.item()) }

fn history_at(steps: [Step], item_of: fn(Step) -> Item) -> History {
  var start = Catalog {}
  for place in Place.all[..5] {
    start.listings[place.item()] = Listing { fields: Map(), stock: 2 }
  }

  var catalog = copy start, changes = List<Change>(), now = 10
  for number, step in steps {
    now += step.wait
    var item = item_of(step)
    action: Action = match catalog.listings.get(item) {
      some(listing) => action_for(step.move, listing.stock, number)
      none if step.move is :takedown => :takedown
      none => {
        while item.size > 1 and not catalog.listings.has(copy item[..item.size - 1]) {
          _ = item.pop()
        }

        :create(Listing { fields: field("born", number), stock: number % 3 })
      }
    }

    change = Change { at: now - step.lateness, item, action }
    catalog.apply(change)
    changes.push(change)
  }

  History { start, changes }
}

// Changes that pay no heed to the catalog, so that many race with a removal or contradict another.
pub fn heedless_changes(steps: [Step]) -> List<Change> {
  var changes = List<Change>(), now = 10
  for number, step in steps {
    now += step.wait
    action: Action = if step.move is :rename {
      :create(Listing { fields: field("born", number), stock: 1 })
    } else {
      action_for(step.move, 1, number)
    }

    changes.push(Change { at: now - step.lateness, item: step.place.item(), action })
  }

  changes
}

// Mostly in order, with several changes to a millisecond.
pub fn busy_steps(edit rng: random.Rng, count: Size) -> List<Step> {
  List.filled_by(count, _ => Step {
    place: Place.all[rng.below(Place.all.size)],
    move: Move.all[rng.below(Move.all.size)],
    wait: rng.below(2),
    lateness: if rng.below(5) == 0 { rng.below(7) } else { 0 },
  })
}

// Ids that begin with one another, and that have bytes on both sides of any likely separator.
const odd_ids: List<Id> = ["a", "a ", "a/", "a/p", "a0", "ab", "p", "\"", "\n", "é", "☕", "~"]

// A history of up to 1,884 items. Few of its shops and products are removed, so that they fill up.
pub fn wide_history(edit rng: random.Rng, count: Size) -> History {
  history_at(busy_steps(edit rng, count), step => {
    is_spared = step.move is :delete | :takedown and rng.below(30) > 0
    depth = if is_spared or rng.below(2) == 0 { 3 } else { step.place.item().size }
    List.filled_by(depth, _ => odd_ids[rng.below(odd_ids.size)])
  })
}

pub fn is_sellout_or_takedown(change: Change) -> Bool {
  :update(update) = change.action else return change.action is :takedown
  update.adjustment is some(stock) and stock.after == 0 and stock.before != 0
}

pub fn is_at_or_below(change: Change, top: Item) -> Bool {
  change.item.first_items(top.size) == top[..]
}
