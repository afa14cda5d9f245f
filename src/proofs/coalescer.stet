// Why the coalescer's claims hold.
part of coalescer

// What's held for the three items in a view.
spec data Pending { shop: Held?, product: Held?, variant: Held? }

spec fn pending(held: SortedMap<Item, Held>, view: View) -> Pending {
  Pending {
    shop: held.get(view.shop),
    product: held.get(view.product),
    variant: held.get(view.variant),
  }
}

spec fn has_deletion(held: Held?) -> Bool { held?.deletion is not none }

spec fn effect(held: Held?, start: State, field: Text) -> State {
  if held is some(known) { known.effect(start, field) } else { start }
}

// The index as it would be if all of these went out, parents first.
spec fn Pending.applied_to(self, index: Branch, field: Text) -> Branch {
  loses_product = has_deletion(@shop)
  loses_variant = loses_product or has_deletion(@product)
  Branch {
    shop: effect(@shop, index.shop, field),
    product: effect(@product, if loses_product { :absent } else { index.product }, field),
    variant: effect(@variant, if loses_variant { :absent } else { index.variant }, field),
  }
}

// Whether what's pending is just the difference between the index and the catalog.
spec fn bridges(pending: Pending, index: Branch, run: Run) -> Bool {
  index.is_sound()
    and run.catalog().is_sound()
    and pending.applied_to(index, run.view.field) == run.catalog()
    and keeps_up(pending.shop, pending.shop?.deletion, index, run, :shop)
    and keeps_up(
      pending.product,
      pending.shop?.deletion else pending.product?.deletion,
      index,
      run,
      :product,
    )
    and keeps_up(
      pending.variant,
      pending.shop?.deletion else pending.product?.deletion else pending.variant?.deletion,
      index,
      run,
      :variant,
    )
}

// Whether the stamps that an item waits on are no later than the changes that they stand for.
// `removal` is that of its own deletion or a parent's, and a branch can only have one of those.
spec fn keeps_up(held: Held?, removal: Stamp?, index: Branch, run: Run, level: Level) -> Bool {
  shown = index.state(level)
  shown_until = run.start.left_at(run.accepted, run.view, level, shown)
  absent_until = run.start.left_at(run.accepted, run.view, level, :absent)
  (if removal is some(since) { shown is :absent or since.at <= shown_until } else { true })
    and match held?.write {
      none => true
      some(write) if is_creation(held) => write.since.at <= absent_until
      some(write) => shown == run.catalog().state(level) or write.since.at <= shown_until
    }
}

// Whether `stamp` is there and no later than any of these, if there are any.
spec fn is_no_later(stamp: Stamp?, held: Held?) -> Bool {
  (if held?.deletion is some(since) { stamp is some(known) and known.at <= since.at } else { true })
    and (if held?.write is some(write) {
      stamp is some(known) and known.at <= write.since.at
    } else {
      true
    })
}

// Whether a step leaves every run accounted for.
spec fn loses_nothing(
  before: Coalescer,
  old_out: [Change],
  after: Coalescer,
  out: [Change],
) -> Bool {
  every run: Run {
    if before.accounts_for(run, old_out) { after.accounts_for(run, out) }
  }
}

// The same, for a step that adds `change` to the run.
spec fn takes_in(
  before: Coalescer,
  old_out: [Change],
  change: Change,
  after: Coalescer,
  out: [Change],
) -> Bool {
  every run: Run {
    next = run.then(change)
    if before.accounts_for(run, old_out) and next.catalog().is_sound() {
      after.accounts_for(next, out)
    }
  }
}

// Whether `out` leaves the index with the item, its product and its shop, where they're listed.
spec fn creates_path_to(item: Item, before: Coalescer, old_out: [Change], out: [Change]) -> Bool {
  every run: Run {
    if before.accounts_for(run, old_out) {
      run.index.after_all(out, run.view).has_path_to(item, run.catalog(), run.view)
    }
  }
}

// Whether all that's due after `latest` still waits, unless something below it wasn't.
spec fn sends_only_up_to(
  latest: Deadline,
  before: Coalescer,
  old_out: [Change],
  after: Coalescer,
  out: [Change],
) -> Bool {
  every top: Item {
    every time: Int {
      if latest < time { leaves_waiting(before, old_out, after, out, top, time) }
    }
  }
}

// Whether all that has been added to `out` is for the item or its parents.
spec fn sends_only_along(item: Item, old_out: [Change], out: [Change]) -> Bool {
  every top: Item {
    is_at_or_below(item, top) or count_within(out, top) == count_within(old_out, top)
  }
}

spec fn only_shrinks(before: SortedMap<Item, Held>, after: SortedMap<Item, Held>) -> Bool {
  every item: Item {
    after.get(item) is none or identical(after.get(item), before.get(item))
  }
}

// Whether each creation or update that's still held is just as it was.
spec fn changes_no_write(before: SortedMap<Item, Held>, after: SortedMap<Item, Held>) -> Bool {
  every item: Item {
    after.get(item)?.write is none or identical(after.get(item)?.write, before.get(item)?.write)
  }
}

spec fn has_no_new_parent(held: SortedMap<Item, Held>, item: Item) -> Bool {
  every above: Item {
    if is_below(item, above) { not is_creation(held.get(above)) }
  }
}

spec fn is_same_except(
  before: SortedMap<Item, Held>,
  after: SortedMap<Item, Held>,
  item: Item,
) -> Bool {
  every other: Item {
    other == item or identical(after.get(other), before.get(other))
  }
}

// Whether `after` is what should be held for an item once `action` is merged in.
spec fn merges(before: Held?, action: Action, stamp: Stamp, after: Held?) -> Bool {
  is_restamped(before, action, stamp, after)
    and (after is none or after?.deletion is not none or after?.write is not none)
    and every start: State {
      every name: Text {
        expected = meaning.applied(effect(before, start, name), action, name)
        expected is :broken or effect(after, start, name) == expected
      }
    }
}

// The index only lacks a listed item while its creation is held.
proof fn having_created(coalescer: Coalescer, out: [Change], item: Item) {
  require has_no_new_parent(coalescer.held, item), not is_creation(coalescer.held.get(item))
  claim creates_path_to(item, coalescer, out, out)
}

// An urgent change can go straight out, once what it depends on has.
proof fn passing_on(before: Coalescer, after: Coalescer, out: [Change], change: Change) {
  require change.action is :update(_) | :takedown
  require has_no_new_parent(before.held, change.item), not is_creation(before.held.get(change.item))
  require after.held.get(change.item) is none
  require change.action is :takedown or before.held.get(change.item) is none
  require every other: Item {
    is_dropped =
      other == change.item or (change.action is :takedown and is_below(other, change.item))
    identical(after.held.get(other), if is_dropped { none } else { before.held.get(other) })
  }

  claim every at: Time {
    takes_in(before, out, Change { ..change, at }, after, out + [change])
  }
}

// A change that can wait is merged in, and a deletion replaces what's held below it.
proof fn holding(
  before: Coalescer,
  after: Coalescer,
  out: [Change],
  change: Change,
  since: Stamp,
  run: Run,
) {
  require merges(before.held.get(change.item), change.action, since, after.held.get(change.item))
  require change.action is not :takedown
  require if change.action is :delete { since.at <= change.at } else { since.at == change.at }
  require every other: Item {
    if change.action is :delete and is_below(other, change.item) {
      is_no_later(since, before.held.get(other))
    }
  }

  require every other: Item {
    is_dropped = change.action is :delete and is_below(other, change.item)
    other == change.item
      or identical(after.held.get(other), if is_dropped { none } else { before.held.get(other) })
  }

  require before.accounts_for(run, out), run.then(change).catalog().is_sound()
  claim after.accounts_for(run.then(change), out)

  view = run.view
  placing(view, change.item)
  prove run.then(change).catalog() == run.catalog().after(change.item, change.action, view)
  if change.item == view.shop {
    prove after.accounts_for(run.then(change), out) by { cases change.action }
  } else if change.item == view.product {
    prove after.accounts_for(run.then(change), out) by { cases change.action }
  } else if change.item == view.variant {
    prove after.accounts_for(run.then(change), out) by { cases change.action }
  } else {
    prove identical(pending(after.held, view), pending(before.held, view))
  }
}

// Where an item stands to the three in a view.
proof fn placing(view: View, item: Item) {
  claim view.shop != view.product and view.shop != view.variant and view.product != view.variant
  claim not is_below(view.shop, item)
  claim is_below(view.product, item) == (item == view.shop)
  claim is_below(view.variant, item) == (item == view.shop or item == view.product)
}

// All that's held for an item can go out, once its parents' creations have.
proof fn releasing(
  before: Coalescer,
  after: Coalescer,
  out: [Change],
  item: Item,
  sent: [Change],
  run: Run,
) {
  require has_no_new_parent(before.held, item), is_same_except(before.held, after.held, item)
  require before.held.get(item) is some(held)
    and held.is_carried_out_by(sent.map(change => change.action))
  require not after.held.has(item), every change in sent { change.item == item }
  require before.accounts_for(run, out)
  claim after.accounts_for(run, out + sent)

  view = run.view
  placing(view, item)
  index = run.index.after_all(out, view)
  first = if sent.size < 1 { index } else { index.after(item, sent[0].action, view) }
  last = if sent.size < 2 { first } else { first.after(item, sent[1].action, view) }
  prove run.index.after_all(out + sent, view) == last by { cases sent.size }
  if item == view.shop {
    prove bridges(pending(after.held, view), last, run) by { cases sent.size }
  } else if item == view.product {
    prove bridges(pending(after.held, view), last, run) by { cases sent.size }
  } else if item == view.variant {
    prove bridges(pending(after.held, view), last, run) by { cases sent.size }
  } else {
    prove identical(pending(after.held, view), pending(before.held, view))
  }
}

// A deletion can go out by itself.
proof fn deleting(before: Coalescer, after: Coalescer, out: [Change], change: Change) {
  require change.action is :delete, is_same_except(before.held, after.held, change.item)
  require has_deletion(before.held.get(change.item)), not has_deletion(after.held.get(change.item))
  require identical(after.held.get(change.item)?.write, before.held.get(change.item)?.write)

  claim loses_nothing(before, out, after, out + [change])
}

// Whether the action makes no sense after these changes, whatever the index has.
spec fn rules_out(pending: Pending, item: Item, action: Action, view: View) -> Bool {
  every index: Branch {
    if index.is_sound() {
      not pending.applied_to(index, view.field).after(item, action, view).is_sound()
    }
  }
}

spec fn is_gone(held: Held?, parent: Held?) -> Bool {
  if held is some(known) {
    known.deletion is not none and known.write is none
  } else {
    is_creation(parent)
  }
}

// Each kind of conflict is a real one.
proof fn refusing(coalescer: Coalescer, item: Item, action: Action, view: View) {
  require item == view.shop or item == view.product or item == view.variant
  require action is not :takedown

  spec held = pending(coalescer.held, view)
  spec is_ruled_out = rules_out(held, item, action, view)
  spec depth = if action is :create(_) { item.size - 1 } else { item.size }
  claim if depth >= 1 and is_gone(held.shop, none) { is_ruled_out }
  claim if depth >= 2 and is_gone(held.product, held.shop) { is_ruled_out }
  claim if depth >= 3 and is_gone(held.variant, held.product) { is_ruled_out }
  claim if action is :create(_) and coalescer.held.get(item)?.write is not none { is_ruled_out }
  claim if action is :create(_) and item.size < 2 and held.product is not none { is_ruled_out }
  claim if action is :create(_) and item.size < 3 and held.variant is not none { is_ruled_out }
  claim if action is :update(update)
      and update.adjustment is some(adjustment)
      and coalescer.held.get(item)?.stock() is some(stock)
      and stock != adjustment.before {
    is_ruled_out
  }
}
