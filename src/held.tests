import ./samples { moved }

fn stamp(at: Time) -> Stamp { Stamp { at, arrival: 0 } }

fn stocked(stock: Stock) -> Listing { Listing { fields: Map(), stock } }

test "updates fold into a creation, which keeps its place in time" {
  var held = Held()
  held.create(stamp(1), stocked(9))
  held.update(stamp(2), moved(9, 7))
  expect held.earliest() == stamp(1) and held.stock() == 7
  expect held.into_actions() == [:create(stocked(7))]
}

test "a creation and a deletion cancel out" {
  var held = Held()
  held.create(stamp(1), stocked(9))
  held.delete(stamp(2))
  expect held.is_empty()
}

test "a deletion is due when the update that it replaces was" {
  var held = Held()
  held.update(stamp(1), moved(9, 7))
  held.delete(stamp(2))
  expect held.earliest() == stamp(1)
  expect held.into_actions() == [:delete]
}

test "an item that's listed again is deleted first, so that its old fields and variants go" {
  var held = Held()
  held.delete(stamp(1))
  held.create(stamp(2), stocked(9))
  expect held.into_actions() == [:delete, :create(stocked(9))]

  held.delete(stamp(3))
  expect held.earliest() == stamp(1)
  expect held.into_actions() == [:delete]
}

test "adjustments that cancel out send nothing" {
  var held = Held()
  held.update(stamp(1), moved(9, 7))
  held.update(stamp(2), moved(7, 9))
  expect held.into_actions().is_empty()
}

test "merged updates keep their lowest and their highest stamp, in whatever order they come" {
  var held = Held()
  for at in each([3, 5, 8], [8, 5, 3], [5, 8, 3], [3, 8, 5]) { held.update(stamp(at), moved(9, 9)) }
  expect held.earliest() == stamp(3) and held.write?.latest == 8
}
