import ./geometry { clearance }

// Deal panics if its boards fail the check.
test "every number deals a pair that passes the check" {
  set_time_limit(120s)

  for number in 1..=last_number { expect Deal(number).number == number }
}

test "a number always deals the same boards, and the next one deals others" (number: Number) {
  expect Deal(number) == Deal(number)
  expect Deal(number).boards != Deal(number % last_number + 1).boards
}

test "a card's grievances translate to just the towns on its road" (
  number: Number,
  square: Square,
) {
  deal = Deal(number)
  translated = deal.boards.cards[square].grievances.map(grievance => grievance.town.name)
  expect translated.sorted() == deal.boards.roads[square].towns.map(town => town.name).sorted()
}

test "a line's grievance and town belong to just its squares" (number: Number, line: Line) {
  deal = Deal(number)
  for square in squares {
    is_on_line = lines[line].has(square)
    expect deal.boards.cards[square].grievances.has(deal.grievances[line]) == is_on_line
    expect deal.boards.roads[square].towns.has(deal.town(line)) == is_on_line
    expect (clearance(deal.plan.sites[line].at, deal.road_path(square)) < 1.0) == is_on_line
  }
}

test "each card has its own seat, and no winning three lie in a row" (number: Number) {
  seats = Deal(number).places.map(place => place.seat)
  expect seats.sorted() == squares[..]
  for [a, b, c] in lines {
    expect not lines.has(sorted_three(seats[a], seats[b], seats[c]))
  }
}

fn sorted_three(a: Square, b: Square, c: Square) -> [Square; 3] {
  var three = [a, b, c]
  three.sort()
  three
}
