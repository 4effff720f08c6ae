// The structure that lies under both boards, which is the grid of noughts and crosses.

// The squares are numbered in reading order.
pub type Square = Int where 0 <= it < 9
pub type Line = Int where 0 <= it < 8

pub const line_numbers: [Line; 8] = [0, 1, 2, 3, 4, 5, 6, 7]
pub const squares: [Square; 9] = [0, 1, 2, 3, 4, 5, 6, 7, 8]

// The rows come first, then the columns, and then the diagonals.
pub const lines: [[Square; 3]; 8] = [
  [0, 1, 2],
  [3, 4, 5],
  [6, 7, 8],
  [0, 3, 6],
  [1, 4, 7],
  [2, 5, 8],
  [0, 4, 8],
  [2, 4, 6],
]

pub type Side = blue | red

pub table Side.other(self) -> Side {
  :blue => :red
  :red  => :blue
}

claim every side: Side { side.other() != side }

pub fn are_different(a: Square, b: Square, c: Square) -> Bool {
  // `verify` and its claim both skip any three that this turns down, so they'd miss a slip in it.
  claim result == (squares.count(it => it == a or it == b or it == c) == 3)

  a != b and b != c and a != c
}

// Whether these are the three squares of one line, in any order.
pub fn are_in_line(a: Square, b: Square, c: Square) -> Bool {
  // This checks the table of lines against plain geometry.
  claim result
    == (are_different(a, b, c)
      and (b % 3 - a % 3) * (c / 3 - a / 3) == (c % 3 - a % 3) * (b / 3 - a / 3))

  are_different(a, b, c) and lines.any(line => line.has(a) and line.has(b) and line.has(c))
}

// Who holds each square.
pub data Position { owners: [Side?; 9] = [none; 9] }

pub fn Position.is_free(self, square: Square) -> Bool { @owners[square] is none }

pub fn Position.holds(self, side: Side, square: Square) -> Bool { @owners[square] == side }

pub fn Position.free_squares(self) -> List<Square> {
  claim every square: Square { result.has(square) == @is_free(square) }

  squares.filter(square => @is_free(square))
}

pub fn Position.after(self, side: Side, square: Square) -> Position {
  claim every each: Square {
    result.owners[each] == if each == square { some(side) } else { @owners[each] }
  }

  var owners = @owners
  owners[square] = side
  Position { owners }
}

pub fn Position.holds_line(self, side: Side, line: Line) -> Bool {
  [a, b, c] = lines[line]
  @holds(side, a) and @holds(side, b) and @holds(side, c)
}

pub fn Position.has_won(self, side: Side) -> Bool {
  for line in 0..8 {
    if @holds_line(side, line) { return true }
  }

  false
}

// Whether this square is free, and `side` would have won after taking it.
pub fn Position.wins_with(self, side: Side, square: Square) -> Bool {
  // Short of having won already, it takes two other squares that are in line with this one.
  claim if not @has_won(side) {
    result
      == (@owners[square] is none and any a: Square {
        any b: Square {
          @owners[a] == side and @owners[b] == side and are_in_line(a, b, square)
        }
      })
  }

  @is_free(square) and @after(side, square).has_won(side)
}

// The squares that would win at once.
pub fn Position.winning_squares(self, side: Side) -> List<Square> {
  claim every square: Square { result.has(square) == @wins_with(side, square) }

  squares.filter(square => @wins_with(side, square))
}

// The lines that one side holds all of.
pub fn Position.full_lines(self) -> List<Line> {
  claim every line: Line {
    result.has(line) == any side: Side {
      every square in lines[line] { @owners[square] == side }
    }
  }

  line_numbers.filter(line => @holds_line(:blue, line) or @holds_line(:red, line))
}
