import ./samples { moved }

fn fields(text: Str) -> Fields { json.decode<Fields>(text) }

test "the later value of a field wins, and the other fields stay" {
  var update = Update { fields: fields(`{"name":"Batik","price":90}`), adjustment: none }
  update.absorb(Update { fields: fields(`{"price":75,"promo":null}`), adjustment: none })
  expect update.fields == fields(`{"name":"Batik","price":75,"promo":null}`)
}

test "adjustments add up, and may cancel out" {
  var update = moved(9, 7)
  update.absorb(moved(7, 4))
  expect update == moved(9, 4) and not update.does_nothing()

  update.absorb(moved(4, 9))
  expect update.does_nothing()
}

test "a new listing takes in the updates that follow it" {
  var listing = Listing { fields: fields(`{"price":90}`), stock: 9 }
  listing.absorb(moved(9, 7))
  listing.absorb(Update { fields: fields(`{"price":75}`), adjustment: none })
  expect listing == Listing { fields: fields(`{"price":75}`), stock: 7 }
}
