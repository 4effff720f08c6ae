import ./deal { Number }

test "everything that's built is on dry land, and no landmark is in its way" (number: Number) {
  deal = Deal(number)
  island = survey(deal)
  for spot in built_up_points(deal) {
    expect depth(island.coast, spot) > 15.0
    expect clearance(spot, island.landmarks.map(landmark => landmark.at)) > 30.0
  }

  expect depth(island.coast, island.compass) < 0.0
}
