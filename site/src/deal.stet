// Makes a pair of boards from a number, and lays them out.
import random { Rng }

import ./atlas { Plan, Site }
import ./boards { Boards, Card, Draft, Road }
import ./geometry { Point, center, curve_through, point }
import ./grid { Line, Square, are_in_line, line_numbers, lines, squares }
import ./phrasebook { Grievance, Subject, Town }

pub const last_number = 9999

pub type Number = Int where 1 <= it <= last_number

// Counts past `last` by one more than `skip`, going round to 1 again after the last number.
pub fn number_after(last: Number, skip: Int) -> Number {
  require 0 <= skip < last_number - 1
  claim result != last

  (last + skip) % last_number + 1
}

// Where a card lies on the table. The seats are numbered in reading order.
pub data Place { seat: Square, at: Point, tilt: F64 }

pub type Deal {
  pub readonly number: Number,
  pub readonly boards: Boards,
  // The grievance that each line of the grid is disguised as.
  pub readonly grievances: List<Grievance>,
  // The place of each square's card.
  pub readonly places: List<Place>,
  pub readonly plan: Plan,
}
  // The map, the verdict and the reveal go by the grievances and the plan, which `verify` never
  // sees.
  claim describes(@grievances, @plan, @boards)

// Each line's grievance and town are on just that line's cards and roads, and nothing else is on
// them. The plan routes each road through its own towns, in order.
spec fn describes(grievances: [Grievance], plan: Plan, verified: Boards) -> Bool {
  grievances.size == 8 and every square: Square {
    card = verified.cards[square]
    road = verified.roads[square]
    road.towns == plan.routes[square].stops.map(line => grievances[line].town)
      and every grievance in card.grievances { grievances.has(grievance) }
      and every line: Line {
        card.grievances.has(grievances[line]) == lines[line].has(square)
          and road.towns.has(grievances[line].town) == lines[line].has(square)
      }
  }
}

fn is_described(grievances: [Grievance], plan: Plan, verified: Boards) -> Bool {
  claim result == describes(grievances, plan, verified)

  if grievances.size != 8 { return false }
  squares.all(square => {
    (card, road) = (verified.cards[square], verified.roads[square])
    road.towns == plan.routes[square].stops.map(line => grievances[line].town)
      and card.grievances.all(grievance => grievances.has(grievance))
      and line_numbers.all(
        line => card.grievances.has(grievances[line]) == lines[line].has(square)
          and road.towns.has(grievances[line].town) == lines[line].has(square)
      )
  })
}

pub fn Deal.new(number: Number) -> Deal {
  claim result.number == number

  var rng = random.new(number)
  subjects = rng.sample(Subject.all, 9)
  grievances = rng.sample(Grievance.all, 8)
  plan = atlas.plans[rng.below(atlas.plans.size)]

  var cards = [Card { subject: :soup, grievances: [] }; 9]
  var roads = [Road { subject: :soup, towns: [] }; 9]
  for square, subject in subjects {
    cards[square] = write_card(edit rng, square, subject, grievances)
    roads[square] = Road {
      subject,
      towns: plan.routes[square].stops.map(line => grievances[line].town),
    }
  }

  verified = boards.verify(Draft { cards, roads }) else panic("the boards aren't the same game")
  if not is_described(grievances, plan, verified) { panic("the labels aren't those of the boards") }
  Deal { number, boards: verified, grievances, places: scatter_cards(edit rng), plan }
}

fn write_card(edit rng: Rng, square: Square, subject: Subject, by_line: [Grievance]) -> Card {
  var grievances = List<Grievance>()
  for line, grievance in by_line {
    if lines[line].has(square) { grievances.push(grievance) }
  }

  // Otherwise the cards that share a grievance would all give it in the same place.
  rng.shuffle(edit grievances)
  Card { subject, grievances }
}

fn scatter_cards(edit rng: Rng) -> List<Place> {
  var seats = squares
  while gives_a_line_away(seats) { rng.shuffle(edit seats) }
  seats.map(seat => place_at(edit rng, seat))
}

fn gives_a_line_away(seats: [Square]) -> Bool {
  lines.any(line => are_in_line(seats[line[0]], seats[line[1]], seats[line[2]]))
}

// The rows are staggered like bricks, so that they don't suggest a grid.
fn place_at(edit rng: Rng, seat: Square) -> Place {
  (column, row) = (seat % 3 - 1, seat / 3 - 1)
  stagger = if row == 0 { 16 } else { -16 }
  x = column * 216 + stagger + rng.between(-4, 4)
  y = row * 222 + rng.between(-7, 7)
  Place { seat, at: center + point(F64(x), F64(y)), tilt: F64(rng.between(-35, 35)) / 10.0 }
}

pub fn Deal.town(self, line: Line) -> Town {
  // It's the town that just this line's roads serve.
  claim every square: Square {
    @boards.roads[square].towns.has(result) == lines[line].has(square)
  }

  @grievances[line].town
}

// A card's complaints are translated by just the towns on its road.
pub proof fn a_card_says_what_its_road_does(deal: Deal, square: Square, grievance: Grievance) {
  claim deal.boards.cards[square].grievances.has(grievance)
    == deal.boards.roads[square].towns.has(grievance.town)
}

pub proof fn no_two_towns_are_alike(deal: Deal, one: Line, another: Line) {
  claim (deal.town(one) == deal.town(another)) == (one == another)
}

fn Deal.site_of(self, town: Town) -> Site {
  claim every line: Line {
    if @town(line) == town { identical(result, @plan.sites[line]) }
  }

  line = @grievances.find_where(grievance => grievance.town == town) else panic("no such town")
  @plan.sites[line]
}

// This follows the towns on the verified road, so that the map shows just what was verified.
fn Deal.stops(self, square: Square) -> List<Point> {
  spec route = @plan.routes[square].stops
  claim every line: Line { route.has(line) == lines[line].has(square) }
  claim result.size == route.size
    and every i, line in route { identical(result[i], @plan.sites[line].at) }

  // A town stands for just one line, so the road's towns settle which lines are on its route.
  prove every line: Line {
    route.has(line) == @boards.roads[square].towns.has(@town(line))
  } by {
    prove every other: Line { (@town(other) == @town(line)) == (other == line) }
  }

  @boards.roads[square].towns.map(town => @site_of(town).at)
}

pub fn Deal.road_path(self, square: Square) -> List<Point> {
  curve_through(@stops(square), @plan.routes[square].bend)
}
