// Games for the tests of any file, and ways to play them without a page.
//
// Most tests play summit 7, which hides this grid:
//
//                lumpy     loud      ancient
//     late       parrot    railway   garden
//     smelly     castle    speech    hotel
//     wobbly     weather   coffee    navy
//
// Its diagonals are damp, from the parrot, and dull, from the garden.
import ./deal { Deal }
import ./game { Game }
import ./grid { Side, Square, squares }
import ./phrasebook { Subject }
import ./rival { Rank }
import ./summit { Board, Summit }

// Each of these is the player's half of a whole game, which they open against the consul.

// The consul takes the hotel, the garden and the navy.
pub const usual_loss: List<Subject> = [:parrot, :railway, :coffee]

// The consul takes the hotel, the navy and the weather.
pub const usual_win: List<Subject> = [:parrot, :speech, :garden, :railway]

// The consul takes the hotel, the weather, the railway and the speech.
pub const usual_draw: List<Subject> = [:parrot, :castle, :garden, :navy, :coffee]

// Nobody ever threatens to win. The consul's replies are those of the usual draw.
pub const draw_without_a_threat: List<Subject> = [:garden, :coffee, :castle, :parrot, :navy]

// The player has a sure win from move 3. At move 7 they take the castle, when the garden would win.
pub const draw_by_a_missed_win: List<Subject> = [:speech, :navy, :weather, :castle, :railway]

// At move 7 the player blocks with the coffee, when the railway would win.
pub const draw_by_a_needless_block: List<Subject> = [:parrot, :speech, :garden, :coffee, :castle]

// A game on the bare grid.
pub fn game_of(moves: [Square], opener: Side = :blue) -> Game {
  var game = Game(opener)
  for square in moves { expect game.play(square) }
  game
}

// People claim these pieces in turn. If the computer is at the table, it replies to each.
pub fn play_on(start: Summit, subjects: [Subject]) -> Summit {
  var summit = start
  for subject in subjects {
    square = squares.first_where(it => summit.deal.boards.cards[it].subject == subject)
      else panic("this summit has no such piece")
    expect summit.pick(square)
    summit.let_rival_move()
  }

  summit
}

pub fn against_the_consul(subjects: [Subject], board: Board = :cards) -> Summit {
  play_on(Summit(Deal(7), :computer(:consul), :blue, board), subjects)
}

pub fn between_friends(subjects: [Subject], opener: Side = :blue, board: Board = :cards) -> Summit {
  play_on(Summit(Deal(7), :friend, opener, board), subjects)
}

// Whether the boards are swapped before a move, and which free square is taken if a person makes
// it. Any nine of these finish any game, so a test can have them generated.
pub data Turn { swaps: Bool, choice: Square }

// Plays to the end. It also returns the summit as it stood just before each of those moves.
pub fn play_out(start: Summit, turns: [Turn; 9]) -> (Summit, List<Summit>) {
  var summit = start, stood = List<Summit>()
  for turn in turns {
    if turn.swaps { summit.swap_boards() }
    if summit.game.is_over() { break }

    stood.push(summit)
    free = summit.game.position.free_squares()
    if summit.awaits_rival() {
      summit.let_rival_move()
    } else {
      expect summit.pick(free[turn.choice % free.size])
    }
  }

  (summit, stood)
}

// Whether some play wins from here, against the replies that the computer really makes.
fn can_be_won(start: Summit) -> Bool {
  var summit = start
  summit.let_rival_move()
  if summit.game.is_over() { return summit.game.position.has_won(:blue) }

  summit.game.position.free_squares().any(square => {
    var next = copy summit
    next.pick(square) and can_be_won(next)
  })
}

pub fn count_unwinnable_summits(rank: Rank, opener: Side) -> Int {
  List
    .filled_by(deal.last_number, i => i + 1)
    .count(number => not can_be_won(Summit(Deal(number), :computer(rank), opener, :cards)))
}

// The squares that a text names, in the words of one board.
pub fn named_in(text: Str, deal: Deal, board: Board) -> List<Square> {
  squares.filter(square => {
    subject = deal.boards.cards[square].subject
    if board == :cards {
      text.lower_ascii().contains("the {subject.name}")
    } else {
      text.contains(subject.road_name)
    }
  })
}
