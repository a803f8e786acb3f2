// Finds where an evaluator who rounded each course would have judged a requirement wrongly. This is
// only shown, and has no part in the verdict.
import big { Nat }
import ./fraction { Fraction }
import ./ledger { Ledger }

pub type Effect = hides_gap | invents_gap

// What the credit and the requirement would look like, if they were rounded to `places`.
pub data Illusion { effect: Effect, places: Size, credits: Fraction, required: Fraction }

// Returns the illusion that has the most places, up to `max_places`, if there is one.
pub fn find_illusion(books: Ledger, requirement: Size, max_places: Size) -> Illusion? {
  require requirement < books.standings.size

  // A gap is only said to be hidden if it's real and can't be seen, and invented if it's the
  // reverse.
  claim if result is some(illusion) {
    is_short = books.standings[requirement].gap.value() > 0
    looks_short = illusion.credits.is_less_than(illusion.required)
    match illusion.effect {
      :hides_gap => is_short and not looks_short
      :invents_gap => looks_short and not is_short
    }
  }

  standing = books.standings[requirement]
  if standing.applied.is_zero() { return none }

  amounts = available(books, requirement)
  for places in reverse 0..=max_places {
    required = standing.requirement.credits.rounded(places)
    var credits = Fraction { ..required, numerator: Nat.zero() }
    for amount in amounts {
      credits.numerator = credits.numerator.add(amount.rounded(places).numerator)
    }

    looks_short = credits.is_less_than(required)
    if looks_short == standing.gap.is_zero() {
      effect: Effect = if looks_short { :invents_gap } else { :hides_gap }
      return Illusion { effect, places, credits, required }
    }
  }

  none
}

// What each course gave the requirement, plus any elective credit that it could have given too. An
// evaluator who saw a gap would have used that.
fn available(books: Ledger, requirement: Size) -> List<Fraction> {
  var by_course = Map<Size, Nat>()
  for course, account in books.accounts {
    if books.may_serve(course, requirement) { by_course[course] = account.elective }
  }

  for share in books.shares {
    if share.requirement == requirement {
      edit parts = by_course.get_or_insert(share.course, Nat.zero())
      parts = parts.add(share.parts)
    }
  }

  by_course.values().map(parts => books.scale.credits(parts))
}
