// The forms that the picture can take: either envoy's board, or the grid that lies under both.
import ./summit { Board }

// The grid is only shown once the game is over.
pub type Form = cards | map | grid

pub table form_of(board: Board) -> Form {
  :cards => :cards
  :map   => :map
}

claim every board: Board { form_of(board).name == board.name }

pub table Form.board(self) -> Board? {
  :cards => :cards
  :map   => :map
  :grid  => none
}

claim every board: Board { form_of(board).board() == board }
