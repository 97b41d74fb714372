// A term for the claims of any module that picks items from a list by their positions.

// Each is a position in a list of `size` items, and none is repeated.
pub spec fn are_different_positions(positions: [Int], size: Int) -> Bool {
  (every at in positions { 0 <= at < size }) and every a in 0..positions.size {
    every b in 0..a { positions[a] != positions[b] }
  }
}
