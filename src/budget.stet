// What the search for marks has left to spend, in the units of an exploration's budget.
import ./search

pub type Budget { pub readonly left: Size }

pub data OutOfBudget {}

pub fn Budget.new(left: Size) -> Budget { Budget { left } }

pub fn Budget.spend(edit self, units: Size) {
  if units > @left { fail OutOfBudget {} }
  @left -= units
}

// Pays for going through, or keeping, about this much data.
pub fn Budget.spend_on_bytes(edit self, size: Size) { @spend(search.size_cost(size)) }
