// Judges a requirement, on its exact credit.
import ./ledger { Ledger }
import ./scale

pub type Verdict = met | waived | short

pub fn judge(books: Ledger, at: Size) -> Verdict {
  require at < books.standings.size

  spec standing = books.standings[at]
  spec applied = ledger.given_to(books.shares, at)
  spec gap = standing.required.value() - applied
  claim (result is :met) == (gap == 0)
  claim (result is :waived) == (0 < gap <= standing.waivable.value())

  // A waiver never stands in for a whole requirement.
  claim if result is not :short { applied > 0 }

  proof scale.keeps_order(
    books.scale, standing.requirement.max_waiver, standing.waivable, standing.requirement.credits,
    standing.required,
  )
  missing = books.standings[at].gap
  if missing.is_zero() { return :met }
  if missing.compare(books.standings[at].waivable) <= 0 { :waived } else { :short }
}
