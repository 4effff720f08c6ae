import ./deal { Number }
import ./geometry { length }

test "a ribbon starts as its card, and ends as its road" (number: Number, square: Square) {
  deal = Deal(number)
  card = ribbon(deal, square, Blend(:cards))
  expect card[path_steps / 2].distance_to(deal.places[square].at) < 0.01
  expect length(card).is_near(card_size, 0.01) and ribbon_width(Blend(:cards)) == card_size
  expect ribbon(deal, square, Blend(:map)) == deal.road_path(square)
  expect ribbon_width(Blend(:map)) == road_width
  expect ribbon(deal, square, Blend(:grid))[path_steps / 2] == tile(square)
}

test "a set's pins start on its three cards, and end at its town" (number: Number, line: Line) {
  deal = Deal(number)
  for i, pin in pins(deal, line, Blend(:cards)) {
    expect pin.distance_to(deal.places[lines[line][i]].at) < 110.0
  }

  expect pins(deal, line, Blend(:map)).all(pin => pin == deal.plan.sites[line].at)
}

test "on the grid, a set's pins are evenly spaced along a straight line" (
  number: Number,
  line: Line,
) {
  [first, middle, last] = pins(Deal(number), line, Blend(:grid)) else panic("there aren't three")
  expect first.toward(last, 0.5) == middle and first.distance_to(middle) > tile_size
}

test "on a card, each pin is on the bullet of its own grievance" (number: Number, line: Line) {
  deal = Deal(number)
  for i, pin in pins(deal, line, Blend(:cards)) {
    (card, place) = (deal.boards.cards[lines[line][i]], deal.places[lines[line][i]])
    on_card = (pin - place.at).turned(-place.tilt)
    for row, grievance in card.grievances {
      expect (on_card.distance_to(bullet(row)) < 0.01) == (grievance == deal.grievances[line])
    }
  }
}
