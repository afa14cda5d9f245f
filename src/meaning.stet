// What changes mean for a catalog. This is only for claims, and shares nothing with the code that
// merges changes.
import json
import ./change { Action, Change, Item, Time }

// An item as the catalog has it, seen through one of its fields. Claims cover every field's name.
// It's broken once it has had a change that made no sense, such as an update while it was absent.
// A takedown always makes sense.
pub type State = absent | listed(value: json.RawJson?, stock: Int) | broken

pub spec fn applied(state: State, action: Action, name: Text) -> State {
  match (state, action) {
    (:absent, :create(listing)) => :listed(listing.fields.get(name), listing.stock)
    (:listed(value, stock), :update(update)) => {
      new_value = update.fields.get(name) else value
      adjustment = update.adjustment else return :listed(new_value, stock)
      if adjustment.before == stock { :listed(new_value, adjustment.after) } else { :broken }
    }
    (:listed(_, _), :delete | :takedown) | (:absent, :takedown) => :absent
    else => :broken
  }
}

pub spec fn is_below(item: Item, top: Item) -> Bool {
  top.size < item.size and item[..top.size] == top
}

pub spec fn is_at_or_below(item: Item, top: Item) -> Bool { item == top or is_below(item, top) }

// How many of the changes are to `top` or to something below it.
pub spec fn count_within(changes: [Change], top: Item) -> Int {
  changes.count(change => is_at_or_below(change.item, top))
}

// Whether none of the changes is an update of the item that's stamped after `time`.
pub spec fn is_quiet_since(changes: [Change], item: Item, time: Int) -> Bool {
  every change in changes {
    if change.item == item and change.action is :update(_) { change.at <= time }
  }
}

// The highest stamp on the item's own deletions and takedowns since it was last created.
pub spec fn removed_at(changes: [Change], item: Item) -> Time? {
  last = changes.last() else return none
  earlier = removed_at(changes[..changes.size - 1], item)
  if last.item != item { return earlier }
  match last.action {
    :create(_) => none
    :update(_) => earlier
    :delete | :takedown => max(last.at, earlier else last.at)
  }
}

// Whether the change is to `top` or below it, and is neither a takedown nor the creation of `top`.
pub spec fn is_covered_by(change: Change, top: Item) -> Bool {
  match change.action {
    :create(_) => is_below(change.item, top)
    :update(_) | :delete => is_at_or_below(change.item, top)
    :takedown => false
  }
}

// Whether `change` is covered by an item whose removal is stamped after `time`.
pub spec fn races_with_removal(changes: [Change], change: Change, time: Int) -> Bool {
  any top: Item {
    is_covered_by(change, top) and removed_at(changes, top) is some(at) and at > time
  }
}

// Any one variant with its product and its shop, and the name of any one field. None of them has
// to exist. So what's true in every view is true of the whole catalog.
pub data View { shop: Item, product: Item, variant: Item, field: Text }
  where variant.size == 3 and product[..] == variant[..2] and shop[..] == variant[..1]

// One of the views that have the item in them.
pub spec fn view_of(item: Item) -> View {
  claim item == result.shop or item == result.product or item == result.variant

  (shop, product, variant) = (item[0], item.get(1) else item[0], item.get(2) else item[0])
  View { shop: [shop], product: [shop, product], variant: [shop, product, variant], field: "" }
}

// The part of a catalog that a view sees.
pub data Branch { shop: State, product: State, variant: State }

// Whether each change so far made sense, and nothing is listed without its parent.
pub spec fn Branch.is_sound(self) -> Bool {
  match (@shop, @product, @variant) {
    (:absent | :listed(_, _), :absent, :absent) => true
    (:listed(_, _), :listed(_, _), :absent | :listed(_, _)) => true
    else => false
  }
}

// A branch that isn't sound stays that way, so if one ends up sound, it was after every change.
pub spec fn Branch.after(self, item: Item, action: Action, view: View) -> Branch {
  if not @is_sound() { return self }
  is_removal = action is :delete | :takedown
  if item == view.shop {
    shop = applied(@shop, action, view.field)
    if is_removal {
      Branch { shop, product: :absent, variant: :absent }
    } else {
      Branch { ..self, shop }
    }
  } else if item == view.product {
    product = applied(@product, action, view.field)
    if is_removal {
      Branch { ..self, product, variant: :absent }
    } else {
      Branch { ..self, product }
    }
  } else if item == view.variant {
    Branch { ..self, variant: applied(@variant, action, view.field) }
  } else {
    self
  }
}

pub spec fn Branch.after_all(self, changes: [Change], view: View) -> Branch {
  last = changes.last() else return self
  @after_all(changes[..changes.size - 1], view).after(last.item, last.action, view)
}

pub type Level = shop | product | variant

pub spec fn View.item(self, level: Level) -> Item {
  match level {
    :shop => @shop
    :product => @product
    :variant => @variant
  }
}

pub spec fn Branch.state(self, level: Level) -> State {
  match level {
    :shop => @shop
    :product => @product
    :variant => @variant
  }
}

// Whether this has the item, its product and its shop, as far as `catalog` has them.
pub spec fn Branch.has_path_to(self, item: Item, catalog: Branch, view: View) -> Bool {
  every level: Level {
    if is_at_or_below(item, view.item(level)) and catalog.state(level) is :listed(_, _) {
      @state(level) is :listed(_, _)
    }
  }
}

// The latest stamp on any change that took the item at `level` out of `state`, or -1 if none did.
pub spec fn Branch.left_at(self, changes: [Change], view: View, level: Level, state: State) -> Int {
  last = changes.last() else return -1
  earlier = changes[..changes.size - 1]
  before = @after_all(earlier, view)
  leaves = before.state(level) == state
    and before.after(last.item, last.action, view).state(level) != state
  max(@left_at(earlier, view, level, state), if leaves { last.at } else { -1 })
}

// Rule 2 in the spec's words, to show that being sound rules out what it should. Only a takedown
// can name an item that has no parent, and that changes nothing.
pub proof fn sound_means_parents_first(start: Branch, changes: [Change], n: Int, view: View) {
  require start.after_all(changes, view).is_sound(), 0 <= n < changes.size

  spec before = start.after_all(changes[..n], view)
  spec is_idle_takedown =
    changes[n].action is :takedown and start.after_all(changes[..n + 1], view) == before
  claim if changes[n].item == view.variant { before.product is :listed(_, _) or is_idle_takedown }
  claim if changes[n].item == view.product { before.shop is :listed(_, _) or is_idle_takedown }
}

// And it allows what it should, or the claims about true histories would say nothing.
pub proof fn fair_changes_are_sound(branch: Branch, level: Level, action: Action, view: View) {
  require branch.is_sound()
  require level is not :product or branch.shop is :listed(_, _)
  require level is not :variant or branch.product is :listed(_, _)
  require match (branch.state(level), action) {
    (:absent, :create(_)) | (:listed(_, _), :delete | :takedown) => true
    (:listed(_, stock), :update(update)) => (update.adjustment?.before else stock) == stock
    else => false
  }

  claim branch.after(view.item(level), action, view).is_sound()
}

// Any takedown can be part of a true history, and one of an item that's gone changes nothing.
pub proof fn takedowns_are_sound(branch: Branch, level: Level, view: View) {
  require branch.is_sound()

  spec after = branch.after(view.item(level), :takedown, view)
  claim after.is_sound() and after.state(level) is :absent
  claim if branch.state(level) is :absent { after == branch }
}

// An item that has been removed stays absent until it's created again.
proof fn removed_items_are_absent(start: Branch, changes: [Change], level: Level, view: View) {
  claim if removed_at(changes, view.item(level)) is not none
      and start.after_all(changes, view).is_sound() {
    start.after_all(changes, view).state(level) is :absent
  }

  if changes.size > 0 {
    removed_items_are_absent(start, changes[..changes.size - 1], level, view)
  }
}

// So a change that races with a removal is never part of a true history.
pub proof fn races_are_unsound(changes: [Change], change: Change, time: Int) {
  require races_with_removal(changes, change, time)

  spec view = view_of(change.item)
  claim every start: Branch { not start.after_all(changes + [change], view).is_sound() } by {
    removed_items_are_absent(start, changes, :shop, view)
    removed_items_are_absent(start, changes, :product, view)
    removed_items_are_absent(start, changes, :variant, view)
  }
}
