// Which pairs may have a score. This is the same for every method.
import ./column { Column, rows_in_both }

// One row can't show a rise or a fall.
pub type MinShared = Int where it >= 2, "must be at least 2"

pub spec fn may_score(x: Column, y: Column, min_shared: Int) -> Bool {
  rows_in_both(x, y) >= min_shared and not x.is_constant() and not y.is_constant()
}
