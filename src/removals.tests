test "removals don't pile up, and each counts for its whole window" {
  var removals = Removals()
  for clock in 0..1000 {
    removals.add(Change { at: clock, item: ["{clock}"], action: :takedown })
    removals.sweep(clock, clock - 10)
    expect removals.stamps.size <= 20
    for at in 0..=clock {
      expect removals.has(["{at}"], clock - 10) == (clock < at + 10)
    }
  }
}
