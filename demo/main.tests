test "the line holds the fire in a steady wind, and a shift sends it to the village" {
  land = valley()
  steady = illustrate(land, [start], winds(:w))
  shifted = illustrate(land, [start], winds(:n))
  expect steady.frame(hours).at(Spot { x: 119, y: 24 }) == :burning
  expect steady.frame(hours).at(Spot { x: 121, y: 24 }) == :unburned
  expect steady.arrivals.at(village) is none
  expect shifted.arrivals.at(village) is not none
  expect figure(land, shifted, hours, Wind { from: :n, kmh: 25 }).text().contains(shifted.label)
}
