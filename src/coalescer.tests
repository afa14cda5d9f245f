import json
import ./change { Listing, Stock, Update }
import ./samples { moved, on }

fn created(stock: Stock = 0) -> Action { :create(Listing { fields: Map(), stock }) }

fn priced(price: Int) -> Action {
  :update(Update { fields: Map.of_pairs([("price", json.encode_raw(price))]), adjustment: none })
}

// All that goes out by time 1000, with a window of 10.
fn output_of(changes: [Change], quiet: Time? = none) -> List<Change> {
  var coalescer = Coalescer(10, quiet), out = List<Change>()
  for change in changes { coalescer.accept(change, edit out) }
  coalescer.advance(1000, edit out)
  out
}

test "a steady trickle of edits doesn't put off the first one" {
  edits = [0, 4, 9, 10, 19].map(at => on(at, "s/p", priced(at)))
  expect output_of(edits) == [on(10, "s/p", priced(9)), on(20, "s/p", priced(19))]
}

test "changes from the same millisecond keep their order" {
  expect output_of([on(0, "z", priced(1)), on(0, "a", priced(2))])
    == [on(10, "z", priced(1)), on(10, "a", priced(2))]
}

test "a product that's created and deleted vanishes with its variants" {
  expect output_of([on(0, "s/p", created()), on(1, "s/p/v", created(5)), on(9, "s/p", :delete)])
    == []
}

test "a deletion a whole window after the creation is too late to cancel it" {
  expect output_of([on(0, "s/p", created()), on(10, "s/p", :delete)])
    == [on(10, "s/p", created()), on(20, "s/p", :delete)]
}

test "an item that's listed again can vanish after its first deletion has gone out" {
  expect output_of([on(0, "s/p", :delete), on(8, "s/p", created()), on(15, "s/p", :delete)])
    == [on(10, "s/p", :delete)]
}

test "a deletion replaces the changes below it, and goes out when the first was due" {
  expect output_of([on(0, "s/p/v", :delete), on(1, "s2/p", priced(1)), on(8, "s", :delete)])
    == [on(10, "s", :delete), on(11, "s2/p", priced(1))]
}

test "a variant that's stamped before its product still follows it" {
  expect output_of([on(5, "s/p", created()), on(3, "s/p/v", created(5))])
    == [on(13, "s/p", created()), on(13, "s/p/v", created(5))]
}

test "after a stamp from far in the future, changes pass at once instead of being stuck" {
  var coalescer = Coalescer(10), out = List<Change>()
  coalescer.advance(Int.max_value(), edit out)
  coalescer.accept(on(5, "s/p/v", :update(moved(9, 7))), edit out)
  expect out == [on(Int.max_value(), "s/p/v", :update(moved(9, 7)))]
}

test "the end of the input sends what's held" {
  var coalescer = Coalescer(Int.max_value()), out = List<Change>()
  coalescer.accept(on(5, "s", priced(1)), edit out)
  expect out.is_empty()

  coalescer.flush(edit out)
  expect out == [on(5, "s", priced(1))]
}

test "a sellout pulls along the creations that it needs, and nothing else" {
  expect output_of([
    on(0, "s", priced(1)),
    on(1, "s/p", created()),
    on(2, "s/p/other", created(3)),
    on(3, "s/p/v", created(5)),
    on(4, "s/p/v", :update(moved(5, 2))),
    on(5, "s/p/v", :update(moved(2, 0))),
  ])
    == [
      on(5, "s/p", created()),
      on(5, "s/p/v", created(2)),
      on(5, "s/p/v", :update(moved(2, 0))),
      on(10, "s", priced(1)),
      on(12, "s/p/other", created(3)),
    ]
}

test "a restock doesn't hide a sellout, whether it comes before or after" {
  expect output_of([
    on(0, "s/p", :update(moved(0, 5))),
    on(1, "s/p", :update(moved(5, 0))),
    on(2, "s/p", :update(moved(0, 5))),
  ])
    == [
      on(1, "s/p", :update(moved(0, 5))),
      on(1, "s/p", :update(moved(5, 0))),
      on(12, "s/p", :update(moved(0, 5))),
    ]
}

test "a takedown drops the edits of its item and all that's held below it" {
  expect output_of([on(0, "s/p", priced(1)), on(1, "s/p/v", created(5)), on(2, "s/p", :takedown)])
    == [on(2, "s/p", :takedown)]
}

test "a takedown of a new variant follows its product's deletion and new listing" {
  expect output_of([
    on(0, "s/p", :delete),
    on(1, "s/p", created()),
    on(2, "s/p/v", created(5)),
    on(3, "s/p/v", :takedown),
  ])
    == [
      on(3, "s/p", :delete),
      on(3, "s/p", created()),
      on(3, "s/p/v", created(5)),
      on(3, "s/p/v", :takedown),
    ]
}

test "a takedown goes out in place of its item's deletion, and again if it's repeated" {
  expect output_of([on(0, "s/p", :delete), on(1, "s/p", :takedown), on(2, "s/p", :takedown)])
    == [on(1, "s/p", :takedown), on(2, "s/p", :takedown)]
}

test "a takedown of an item that has vanished still follows its new shop" {
  expect output_of([
    on(0, "s", created()),
    on(1, "s/p", created()),
    on(2, "s/p", :delete),
    on(3, "s/p/v", :takedown),
  ]) == [on(3, "s", created()), on(3, "s/p/v", :takedown)]
}

test "a change that follows a sellout gets a whole window" {
  expect output_of([
    on(0, "s/p", :update(moved(2, 1))),
    on(1, "s/p", :update(moved(1, 0))),
    on(5, "s/p", priced(1)),
  ])
    == [
      on(1, "s/p", :update(moved(2, 1))),
      on(1, "s/p", :update(moved(1, 0))),
      on(15, "s/p", priced(1)),
    ]
}

test "a change that contradicts what's held is refused" {
  deleted = on(0, "s/p", :delete)
  expect output_of([deleted, on(1, "s/p/v", created())]) fails :no_parent
  expect output_of([on(0, "s", created()), on(1, "s/p/v", created())]) fails :no_parent
  expect output_of([deleted, on(1, "s/p", each(priced(1), :delete))]) fails :no_item
  expect output_of([on(0, "s/p", created()), on(1, "s/p/v", priced(1))]) fails :no_item
  expect output_of([on(0, "s/p", priced(1)), on(1, "s/p", created())]) fails :exists
  expect output_of([on(0, "s/p/v", created()), on(1, "s/p", created())]) fails :exists
  expect output_of([
    on(0, "s/p", created(5)),
    on(1, "s/p", :update(moved(4, 0))),
  ]) fails :wrong_stock
  expect output_of([
    on(0, "s/p", :update(moved(9, 5))),
    on(1, "s/p", :update(moved(4, 3))),
  ]) fails :wrong_stock
}

test "an item that never goes quiet is still sent when its window ends" {
  edits = [0, 2, 4, 6, 8, 10, 12].map(at => on(at, "s/p", priced(at)))
  expect output_of(edits, quiet: 3) == [on(10, "s/p", priced(8)), on(15, "s/p", priced(12))]
}

test "a late update doesn't shorten the quiet time, but does win a tie" {
  edits = [on(5, "a", priced(1)), on(5, "b", priced(2)), on(1, "b", priced(3))]
  expect output_of(edits, quiet: 3) == [on(8, "b", priced(3)), on(8, "a", priced(1))]
}

test "an update that follows a sellout gets a whole quiet time" {
  changes = [
    on(0, "s/p", :update(moved(2, 1))),
    on(1, "s/p", :update(moved(1, 0))),
    on(2, "s/p", priced(1)),
  ]
  expect output_of(changes, quiet: 3).last() == on(5, "s/p", priced(1))
}

test "what's held at the end leaves by its first stamp, and not by when it's due" {
  var coalescer = Coalescer(each(10, Int.max_value()), each(4, Int.max_value()))
  var out = List<Change>()
  for change in [
    on(0, "a", created()),
    on(1, "b", priced(1)),
    on(2, "c", priced(2)),
    on(3, "b", priced(3)),
  ] {
    coalescer.accept(change, edit out)
  }

  coalescer.flush(edit out)
  expect out == [on(3, "a", created()), on(3, "b", priced(3)), on(3, "c", priced(2))]
}

test "timers don't pile up in a long window, whether an item has one burst or many" {
  var coalescer = Coalescer(100_000, each(0, 1, 500)), out = List<Change>()
  for at in 0..2000 {
    coalescer.accept(on(at, "s/p", priced(at)), edit out)
    expect coalescer.timers.size <= 1
  }
}
