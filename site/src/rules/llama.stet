// A llama, and where it stands.

// Spots are laid out like a honeycomb. Neighbors in a row are two columns apart, and each row is
// shifted by one column from the next. The gate is beside column 0.
pub data Spot { column: Column, row: Row }
pub type Column = Int where 0 <= it <= 6
pub type Row = Int where 0 <= it <= 2

pub fn Spot.is_beside(self, other: Spot) -> Bool {
  spec steps_round = [(-2, 0), (-1, -1), (1, -1), (2, 0), (1, 1), (-1, 1)]
  claim result == steps_round.has((other.column - @column, other.row - @row))

  across = (@column - other.column).abs()
  down = (@row - other.row).abs()
  (across == 2 and down == 0) or (across == 1 and down == 1)
}

pub const highest_limit = 4
pub type Load = Int where 0 <= it <= highest_limit

pub data Llama { name: Text, spot: Spot, limit: Load, starts_with: Load = 0, wants: Load = 0 }
  where starts_with <= limit and wants <= limit

// These are the only llamas that the herder can reach.
pub fn Llama.is_at_gate(self) -> Bool { @spot.column == 0 }
