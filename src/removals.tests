test "removals don't pile up, and each counts for its whole window" {
  var removals = Removals(10)
  for clock in 0..1000 {
    takedown = Change { at: clock, item: ["{clock}"], action: :takedown }
    removals.apply(removals.effect_of(takedown), clock)
    expect removals.stamps.size <= 20
    for at in 0..=clock {
      expect removals.is_just_removed(["{at}"], clock) == (clock < at + 10)
    }
  }
}
