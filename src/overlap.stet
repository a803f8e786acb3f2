// Finds limits that overlap in a way that the matching doesn't handle. It needs any two exceeded
// limits either to share no attempt, or to be one inside the other.
import ./ledger { Allowance, Ledger }

// Two limits, by their positions in the ledger.
pub data Crossing { one: Size, other: Size }

// Returns the first two exceeded limits that cross, if any do.
pub fn find_crossing(books: Ledger) -> Crossing? {
  claim (result is not none) == has_crossing(books)
  claim if result is some(found) {
    found.one < found.other < books.allowances.size
      and are_exceeded_and_cross(books, books.allowances[found.one], books.allowances[found.other])
  }

  for one, first in books.allowances {
    for other, second in books.allowances {
      if one < other
          and first.is_exceeded()
          and second.is_exceeded()
          and cross(books, first, second) {
        return Crossing { one, other }
      }
    }
  }

  none
}

fn cross(books: Ledger, one: Allowance, other: Allowance) -> Bool {
  covered = books.accounts.map(account => {
    (account.course.is_covered_by(one.limit), account.course.is_covered_by(other.limit))
  })

  covered.has((true, true)) and covered.has((true, false)) and covered.has((false, true))
}

pub spec fn has_crossing(books: Ledger) -> Bool {
  any one in books.allowances {
    any other in books.allowances { are_exceeded_and_cross(books, one, other) }
  }
}

// They share an attempt, and each covers one that the other doesn't.
spec fn are_exceeded_and_cross(books: Ledger, one: Allowance, other: Allowance) -> Bool {
  ledger.offered_under(books.accounts, one.limit) > one.allows.value()
    and ledger.offered_under(books.accounts, other.limit) > other.allows.value()
    and (any each in books.accounts {
      each.course.is_covered_by(one.limit) and each.course.is_covered_by(other.limit)
    })
    and (any each in books.accounts {
      each.course.is_covered_by(one.limit) and not each.course.is_covered_by(other.limit)
    })
    and any each in books.accounts {
      each.course.is_covered_by(other.limit) and not each.course.is_covered_by(one.limit)
    }
}
