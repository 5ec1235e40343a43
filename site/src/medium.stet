// What the rules for pulses and seeds need to know of the cells. A tank can tell them, and so can a
// forecast of one, so each of those rules is written once for both.
import ./tank { Tank }

pub trait Medium {
  is_lit(self, cell: Int) -> Bool
  can_flash(self, cell: Int) -> Bool
  is_calm(self, cell: Int) -> Bool
  steps_left(self, cell: Int) -> Int
}

// These are the tank's own methods of the same names.
pub Tank is Medium {
  fn is_lit(self, cell: Int) -> Bool { @is_lit(cell) }
  fn can_flash(self, cell: Int) -> Bool { @can_flash(cell) }
  fn is_calm(self, cell: Int) -> Bool { @is_calm(cell) }
  fn steps_left(self, cell: Int) -> Int { @steps_left(cell) }
}
