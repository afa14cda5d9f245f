// Checks the rules in NOTES.md on generated histories, by applying both the input and the output
// to a plain catalog.
import json
import random
import ./catalog { Catalog }
import ./change { Change, Item, Time }
import ./coalescer { Coalescer }
import ./histories {
  History, Move, Place, Small, Step, history_of, is_at_or_below, is_sellout_or_takedown,
}
import ./model { Model, Refused }

// Whether the index shows the item as it once was, and no change to it since then is due.
// `past[n]` is the catalog after n changes.
fn is_fresh(index: Catalog, item: Item, past: [Catalog], changes: [Change], cutoff: Int) -> Bool {
  shown = past.find_last_where(catalog => catalog.listings.get(item) == index.listings.get(item))
    else return false
  for n in shown..past.size - 1 {
    if past[n].listings.get(item) == past[n + 1].listings.get(item) { continue }

    // A change isn't waiting if it vanished with an item that was created and deleted.
    has_vanished = past[shown..n + 1].any(catalog => not catalog.listings.has(item))
      and past[n + 1..].any(catalog => not catalog.listings.has(item))
    if changes[n].at <= cutoff and not has_vanished { return false }
  }

  true
}

// Rules 1 to 4 and 6. `Catalog.apply` fails if an item comes without its parent.
fn check_rules(history: History, window: Time, quiet: Time? = none) {
  var coalescer = Coalescer(window, quiet), index = history.start
  var past: List<Catalog> = [history.start], clock = 0
  for n, change in history.changes {
    var catalog = past[n], out = List<Change>()
    catalog.apply(change)
    past.push(catalog)
    coalescer.accept(change, edit out)

    expect out.map(sent => sent.at).is_sorted()
    expect out.all(sent => clock <= sent.at <= max(clock, change.at))
    clock = max(clock, change.at)

    for sent in out {
      // The index takes any takedown, so check that this one hasn't overtaken a creation.
      if sent.action is :takedown {
        expect past[n].listings.all(
          (item, _) => index.listings.has(item) or not is_at_or_below(sent, item)
        )
      }

      index.apply(sent)
    }

    if is_sellout_or_takedown(change) { expect out.last() == Change { ..change, at: clock } }
    expect out.count(is_sellout_or_takedown) == if is_sellout_or_takedown(change) { 1 } else { 0 }
    for place in Place.all {
      expect is_fresh(index, place.item(), past, history.changes, clock - window)
    }
  }

  var rest = List<Change>()
  coalescer.flush(edit rest)
  for sent in rest { index.apply(sent) }
  expect index == past.last()
}

// Rule 5, on vanishing. A creation whose item is gone again reaches the index only if something at
// or below that item was urgent or fell due while it lived.
fn check_vanishing(history: History, window: Time, quiet: Time? = none) {
  var coalescer = Coalescer(window, quiet), out = List<Change>()
  for change in history.changes { coalescer.accept(change, edit out) }
  coalescer.flush(edit out)

  for start, creation in history.changes {
    born = birth(creation) else continue
    later = history.changes[start..]
    life = later.find_where(change => {
      change.action is :delete | :takedown and is_at_or_below(creation, change.item)
    }) else continue

    clock = history.changes[..start + life + 1].map(change => change.at).max() else 0
    may_appear = (later[life].action is :takedown and later[life].item == creation.item)
      or later[..life].any(change => {
        is_at_or_below(change, creation.item)
          and (is_sellout_or_takedown(change) or change.at + window <= clock)
      })

    expect may_appear or not out.any(sent => birth(sent) == born)
  }
}

// Rule 5, on merging. An update goes out only for a sellout, or when a change that has come since
// the item's last line is due. A line leaves none of its item's changes behind.
fn check_merging(history: History, window: Time) {
  var coalescer = Coalescer(window), catalog = copy history.start, index = copy history.start
  var unsent = List<Change>()
  for change in history.changes {
    // What falls due before the change is checked apart from what the change causes.
    for is_handled in [false, true] {
      var out = List<Change>()
      if is_handled {
        coalescer.accept(change, edit out)
        catalog.apply(change)
        unsent.push(change)
      } else {
        coalescer.advance(change.at, edit out)
      }

      for sent in out { index.apply(sent) }
      for sent in out {
        if sent.action is :delete | :takedown { continue }
        expect index.listings.get(sent.item) == catalog.listings.get(sent.item)
        if sent.action is :update(_) and not is_sellout_or_takedown(sent) {
          expect unsent.any(waiting => {
            waiting.item == sent.item
              and (is_sellout_or_takedown(waiting) or waiting.at + window <= sent.at)
          })
        }

        unsent.retain(waiting => waiting.item != sent.item)
      }
    }
  }
}

// Rule 5 has no exceptions in a history that's in order and has nothing urgent.
fn check_calm_merging(history: History, window: Time) {
  var coalescer = Coalescer(window), out = List<Change>(), catalog = history.start
  var creations = List<Change>(), short_lived = List<json.RawJson>()
  for change in history.changes {
    coalescer.accept(change, edit out)
    catalog.apply(change)
    if change.action is :create(_) { creations.push(change) }
    for creation in creations {
      if not catalog.listings.has(creation.item) and change.at - creation.at < window {
        short_lived.push(birth(creation) else panic("each creation has one"))
      }
    }

    creations.retain(creation => catalog.listings.has(creation.item))
  }

  coalescer.advance(Int.max_value(), edit out)
  for n, sent in out {
    expect not (birth(sent) is some(born) and short_lived.has(born))

    // An update comes a whole window after the item's last line, or it would have been merged.
    if sent.action is :update(_) and out[..n].last_where(o => o.item == sent.item) is some(last) {
      expect sent.at - last.at >= window
    }
  }
}

fn birth(change: Change) -> json.RawJson? {
  :create(listing) = change.action else return none
  listing.fields.get("born")
}

fn calmed(step: Step) -> Step {
  move: Move = match step.move {
    :sell | :sell_and_reprice => :restock
    :takedown => :delete
    else => step.move
  }

  Step { ..step, move, lateness: 0 }
}

// Each change is refused or not, and each line goes out, just as the model has it.
fn check_against_model(changes: [Change], window: Time, quiet: Time? = none) {
  var coalescer = Coalescer(window, quiet)
  var out = List<Change>()
  var model = Model.without_drops(window, quiet)
  for change in changes {
    var is_refused = false
    coalescer.accept(change, edit out) catch _ { is_refused = true }
    if is_refused {
      expect model.accept(change) fails Refused {}
    } else {
      expect model.accept(change) is :accepted
    }

    expect out.size == model.out.size
  }

  coalescer.flush(edit out)
  model.flush()
  expect out == model.out
}

fn check_all(steps: [Step], window: Time) {
  history = history_of(steps)
  check_rules(history, window)
  check_vanishing(history, window)
  check_merging(history, window)
  check_calm_merging(history_of(steps.map(calmed)), window)
  check_against_model(history.changes, window)
}

test "every history keeps the rules" (steps: List<Step>, window: u8) { check_all(steps, window) }

test "long and busy histories keep the rules" {
  window = each(0, 1, 3, 8, 25, 1000)
  var rng = random.new(1)
  for _ in 0..60 { check_all(histories.busy_steps(edit rng, 80), window) }
}

// Rule 13. Once an item has been quiet, the index shows it as the catalog has it, unless it was
// created less than a window ago.
fn check_quiet_items(history: History, window: Time, quiet: Time) {
  var coalescer = Coalescer(window, quiet), catalog = copy history.start, index = copy history.start
  var clock = 0
  for n, change in history.changes {
    var out = List<Change>()
    coalescer.accept(change, edit out)
    catalog.apply(change)
    for sent in out { index.apply(sent) }
    clock = max(clock, change.at)

    for item, listing in catalog.listings {
      may_wait = history.changes[..n + 1].any(earlier => {
        earlier.item == item and match earlier.action {
          :create(_) => clock < earlier.at + window
          :update(_) => clock < earlier.at + quiet
          :delete | :takedown => false
        }
      })

      expect may_wait or index.listings.get(item) == listing
    }
  }
}

fn check_all_with_quiet(steps: [Step], window: Time, quiet: Time) {
  history = history_of(steps)
  check_rules(history, window, quiet)
  check_vanishing(history, window, quiet)
  check_quiet_items(history, window, quiet)
  check_against_model(history.changes, window, quiet)
}

test "every history keeps the rules with a quiet time" (steps: List<Step>, window: u8, quiet: u8) {
  check_all_with_quiet(steps, window, quiet)
}

// Without removals, items last long enough for their updates to come in bursts.
fn without_removal(step: Step) -> Step {
  if step.move is :delete | :takedown { Step { ..step, move: :restock } } else { step }
}

test "long and busy histories keep the rules with a quiet time" {
  (window, quiet) = each((0, 2), (8, 0), (8, 3), (8, 8), (8, 20), (25, 1), (25, 7), (1000, 5))
  var rng = random.new(4)
  for _ in 0..30 {
    steps = histories.busy_steps(edit rng, 80)
    check_all_with_quiet(steps, window, quiet)
    check_all_with_quiet(steps.map(without_removal), window, quiet)
  }
}

test "a history with lines lost or repeated is refused just where what's held rules it out" {
  window = each(0, 3, 8, 25, 1000)
  var rng = random.new(2)
  for _ in 0..60 {
    var changes = List<Change>()
    for change in history_of(histories.busy_steps(edit rng, 80)).changes {
      for _ in 0..[0, 1, 1, 1, 2][rng.below(5)] { changes.push(change) }
    }

    check_against_model(changes, window)
    check_against_model(changes, window, quiet: 4)
  }
}

test "a history of many items with odd ids leaves the same catalog" {
  window = each(40, 5000)
  var rng = random.new(window)
  history = histories.wide_history(edit rng, 4000)
  var coalescer = Coalescer(window), out = List<Change>()
  var catalog = copy history.start, index = copy history.start
  for change in history.changes {
    catalog.apply(change)
    coalescer.accept(change, edit out)
  }

  coalescer.flush(edit out)
  for sent in out { index.apply(sent) }
  expect index == catalog
  check_against_model(history.changes[..400], window)

  // A SortedMap keeps 512 entries to a block, and this has to fill more than one.
  expect catalog.listings.size > 600
}

test "ticks change when output is written, but not what it says" (
  steps: List<Step>,
  window: Small,
  quiet: Small?,
) {
  var plain = Coalescer(window, quiet), plain_out = List<Change>()
  var ticked = Coalescer(window, quiet), ticked_out = List<Change>()
  for change in history_of(steps).changes {
    plain.accept(change, edit plain_out)
    for now in max(change.at - 12, 0)..change.at { ticked.advance(now, edit ticked_out) }
    ticked.accept(change, edit ticked_out)
  }

  expect plain_out == ticked_out
}

test "a coalescer that's brought back from a snapshot at any point goes on as the model does" {
  window = each(3, 8, 25, 1000)
  quiet: Time? = each(none, some(4))
  var rng = random.new(3)
  for _ in 0..60 {
    var coalescer = Coalescer(window, quiet), out = List<Change>(), model = Model(window, quiet)
    for change in history_of(histories.busy_steps(edit rng, 80)).changes {
      coalescer.accept(change, edit out)
      expect model.accept(change) is :accepted
      if rng.below(4) == 0 { coalescer = Coalescer.restore(coalescer.snapshot()) }
    }

    coalescer.flush(edit out)
    model.flush()
    expect out == model.out
  }
}
