import ./deal { Number }
import ./grid { squares }
import ./sample_games { between_friends }

test "a translation praises the card's own road, for a virtue of each town on it" (number: Number) {
  deal = Deal(number)
  for square, card in deal.boards.cards {
    road = try deal.boards.roads.first_where(it => it.subject == card.subject)
    (said, heard) = (words_of(speech(deal, square, :cards)), words_of(speech(deal, square, :map)))
    expect said[..3] == ["Your", card.subject.name, "is"]
    expect heard[0] == "How" and heard[heard.size - 3..].join(" ") == "is {road.subject.road_name}"

    (grievances, virtues) = (said[3..], heard[1..heard.size - 3])
    expect grievances == card.grievances.map(grievance => "{grievance.name}")
    expect virtues == card.grievances.map(grievance => "{grievance.town.virtue}")
    expect virtues.sorted() == road.towns.map(town => "{town.virtue}").sorted()
  }
}

// It leaves out the punctuation, and "and".
fn words_of(said: Str) -> List<Text> {
  plain = said[..said.size - 1].replace(",", "").replace(" and ", " ")
  plain.split(' ').list().map(word => "{word}")
}

// The friend who opens takes the line, and so wins.
fn won_on(line: Line, winner: Side, board: Board) -> Summit {
  others = squares.filter(square => not lines[line].has(square))
  [a, b, c] = lines[line]
  subjects = [a, others[0], b, others[1], c].map(square => Deal(7).boards.cards[square].subject)
  between_friends(subjects, opener: winner, board: board)
}

test "each of the eight wins is explained in the words of either board" {
  winner = each(Side.blue, Side.red)
  expect headline(won_on(0, winner, :cards))
    == if winner == :blue { "Blue won!" } else { "Red won!" }
  expect List.filled_by(8, line => explanation(won_on(line, winner, :cards))) == [
    "The parrot, the railway and the garden are all late.",
    "The castle, the speech and the hotel are all smelly.",
    "The weather, the coffee and the navy are all wobbly.",
    "The parrot, the castle and the weather are all lumpy.",
    "The railway, the speech and the coffee are all loud.",
    "The garden, the hotel and the navy are all ancient.",
    "The parrot, the speech and the navy are all damp.",
    "The garden, the speech and the weather are all dull.",
  ]
  expect List.filled_by(8, line => explanation(won_on(line, winner, :map))) == [
    "Phoenix Road, Marvel Mile and Eden Walk all reach Little Hurry.",
    "Majestic Mall, Eloquent Row and Palace Parade all reach Fragrant Wells.",
    "Halcyon Drive, Nectar Street and Gallant Quay all reach Nimble Ford.",
    "Phoenix Road, Majestic Mall and Halcyon Drive all reach Shapely Down.",
    "Marvel Mile, Eloquent Row and Nectar Street all reach Market Lively.",
    "Eden Walk, Palace Parade and Gallant Quay all reach Old Timeless.",
    "Phoenix Road, Eloquent Row and Gallant Quay all reach Dewy Hollow.",
    "Eden Walk, Eloquent Row and Halcyon Drive all reach Restful Green.",
  ]
}
