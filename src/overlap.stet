// Finds limits that overlap in a way that the matching doesn't handle. It needs any two exceeded
// limits either to share no attempt, or to be one inside the other.
import ./ledger { Ledger }

// Two limits, by their positions in the ledger.
pub data Crossing { one: Size, other: Size }

// Returns the first two exceeded limits that cross, if any do.
pub fn find_crossing(books: Ledger) -> Crossing? {
  claim (result is not none) == has_crossing(books)
  claim if result is some(found) {
    found.one < found.other < books.allowances.size
      and are_exceeded_and_cross(books, found.one, found.other)
  }

  for one, first in books.allowances {
    for other, second in books.allowances {
      if one < other and first.is_exceeded() and second.is_exceeded() and cross(books, one, other) {
        return Crossing { one, other }
      }
    }
  }

  none
}

fn cross(books: Ledger, one: Size, other: Size) -> Bool {
  books.accounts.any(each => each.limits.has(one) and each.limits.has(other))
    and books.accounts.any(each => each.limits.has(one) and not each.limits.has(other))
    and books.accounts.any(each => each.limits.has(other) and not each.limits.has(one))
}

pub spec fn has_crossing(books: Ledger) -> Bool {
  any one in 0..books.allowances.size {
    any other in 0..books.allowances.size { are_exceeded_and_cross(books, one, other) }
  }
}

// They share an attempt, and neither is inside the other.
spec fn are_exceeded_and_cross(books: Ledger, one: Int, other: Int) -> Bool {
  ledger.offered_under(books.accounts, one) > books.allowances[one].allows.value()
    and ledger.offered_under(books.accounts, other) > books.allowances[other].allows.value()
    and (any each in books.accounts { each.limits.has(one) and each.limits.has(other) })
    and not is_inside(books, one, other)
    and not is_inside(books, other, one)
}

spec fn is_inside(books: Ledger, inner: Int, outer: Int) -> Bool {
  every each in books.accounts {
    if each.limits.has(inner) { each.limits.has(outer) }
  }
}
