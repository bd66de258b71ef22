// The budget, and the prices of a step. A run has one budget: exploration spends from it first, and
// the report on marks or the search for marks gets what's left.
import ./program { Action }

// Trying a move costs one unit of the budget for each this many bytes of the state, rounded up. A
// loop can make a history grow without end, so counting states alone wouldn't limit time or memory.
pub const bytes_per_unit = 256

// It costs one more for each this many terms in its instruction, rounded down.
const terms_per_unit = 256

pub fn size_cost(byte_count: Size) -> Size { byte_count.ceil_div(bytes_per_unit) }

pub fn term_cost(action: Action) -> Size { action.term_count() / terms_per_unit }

// It can't be copied, so no unit is spent twice.
pub unique type Budget { pub readonly left: Size }

pub data OutOfBudget {}

pub fn Budget.new(left: Size) -> Budget { Budget { left } }

pub fn Budget.spend(edit self, units: Size) {
  claim fails == (units > old @left)
  claim @left == if succeeds { old @left - units } else { old @left }

  if units > @left { fail OutOfBudget {} }
  @left -= units
}

// Pays for going through, or keeping, about this much data.
pub fn Budget.spend_on_bytes(edit self, size: Size) { @spend(size_cost(size)) }
