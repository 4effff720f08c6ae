// What the picture has to show, whichever form it's in.
import ./deal { Deal }
import ./grid { Line, Position, Square, lines }

// `lit` has the sets that are picked out, while the rest of the board is dimmed.
pub data Scene { deal: Deal, position: Position, lit: List<Line> = [], is_playable: Bool = false }

pub fn Scene.is_lit(self, square: Square) -> Bool { @lit.any(line => lines[line].has(square)) }

pub fn Scene.is_dim(self, square: Square) -> Bool { not @lit.is_empty() and not @is_lit(square) }
