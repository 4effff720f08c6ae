import ./geometry { clearance }

// Deal panics if its boards or their labels fail the check.
test "every number deals a pair that passes the check" {
  set_time_limit(120s)

  for number in 1..=last_number { expect Deal(number).number == number }
}

test "a number always deals the same boards, and the next one deals others" (number: Number) {
  expect Deal(number) == Deal(number)
  expect Deal(number).boards != Deal(number % last_number + 1).boards
}

test "a card's grievances translate to just the towns on its road" (
  number: Number,
  square: Square,
) {
  deal = Deal(number)
  translated = deal.boards.cards[square].grievances.map(grievance => grievance.town.name)
  expect translated.sorted() == deal.boards.roads[square].towns.map(town => town.name).sorted()
}

test "a line's grievance and town belong to just its squares" (number: Number, line: Line) {
  deal = Deal(number)
  for square in squares {
    is_on_line = lines[line].has(square)
    expect deal.boards.cards[square].grievances.has(deal.grievances[line]) == is_on_line
    expect deal.boards.roads[square].towns.has(deal.town(line)) == is_on_line
    expect (clearance(deal.plan.sites[line].at, deal.road_path(square)) < 1.0) == is_on_line
  }
}

test "each card has its own seat, and no winning three lie in a row" (number: Number) {
  seats = Deal(number).places.map(place => place.seat)
  expect seats.sorted() == squares[..]
  for [a, b, c] in lines {
    expect not lines.has(sorted_three(seats[a], seats[b], seats[c]))
  }
}

fn sorted_three(a: Square, b: Square, c: Square) -> [Square; 3] {
  var three = [a, b, c]
  three.sort()
  three
}

// atlas.tests checks each plan's own routes, so this carries that over to every map that's drawn.
test "every number's roads are drawn just as a plan in the atlas has them" {
  set_time_limit(120s)

  for number in 1..=last_number {
    deal = Deal(number)
    expect atlas.plans.has(deal.plan)
    for square, route in deal.plan.routes {
      stops = route.stops.map(line => deal.plan.sites[line].at)
      expect deal.road_path(square) == curve_through(stops, route.bend)
      expect deal.boards.cards[square].grievances.size == stops.size
    }
  }
}

test "grievances that are filed under the wrong lines are refused" {
  deal = Deal(7)
  expect is_described(deal.grievances, deal.plan, deal.boards)
  expect not is_described(deal.grievances[..7], deal.plan, deal.boards)
  for one in 0..8 {
    for another in 0..one {
      var swapped = copy deal.grievances
      swapped.swap(one, another)
      expect not is_described(swapped, deal.plan, deal.boards)
    }
  }
}

test "a plan that the roads weren't made from is refused" {
  deal = Deal(7)
  var plan = copy deal.plan
  plan.routes[each(0..9)].stops.reverse()
  expect not is_described(deal.grievances, plan, deal.boards)
}

test "a word that wins nothing passes `verify`, but is refused for having no translation" {
  deal = Deal(7)
  var draft = Draft { cards: deal.boards.cards, roads: deal.boards.roads }
  square = each(0..9)
  if each(true, false) {
    draft.cards[square].grievances.push(:greasy)
  } else {
    draft.roads[square].towns.push(:glossy_spa)
  }

  expect not is_described(deal.grievances, deal.plan, try boards.verify(draft))
}

test "any other summit can come next, and no two numbers deal the same boards" {
  set_time_limit(120s)

  last = each(1, 7, 9999)
  next = List.filled_by(last_number - 1, skip => number_after(last, skip))
  expect Set.of(next.map(number => Deal(number).boards) + [Deal(last).boards]).size == last_number
}
