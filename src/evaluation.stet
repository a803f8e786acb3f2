// Evaluates a transcript. Nothing can be proved about the Python that routes the credit, so its
// answer only takes effect by being posted to a Ledger.
import ./admission
import ./ledger { Account, Allowance, Ledger, Share }
import ./naming { CourseKey }
import ./overlap
import ./policy { Policy, Requirement }
import ./router { Need, Offer, Router }
import ./transcript { Attempt }

// The router's answer broke a rule, which is a bug in the router.
pub data BadRouting { reason: Text }

// The names of two exceeded limits that cross.
pub data CrossedLimits { one: Text, other: Text }

pub fn evaluate(policy: Policy, attempts: [Attempt]) -> Ledger {
  // Each attempt has one account, which holds exactly its converted credit.
  claim if succeeds {
    result.accounts.size == attempts.size and every at, account in result.accounts {
      account.course.attempt == attempts[at] and admission.is_converted(policy, account.course)
    }
  }

  claim if succeeds {
    result.standings.map(standing => standing.requirement) == policy.requirements
  }

  claim if succeeds {
    result.allowances.map(allowance => allowance.limit) == policy.limits
  }

  claim if succeeds {
    every account in result.accounts {
      every at, limit in policy.limits {
        attempt = account.course.attempt
        account.limits.has(at)
          == (account.course.decision is :accepted(_)
            and limit.matches(attempt.college, attempt.grade))
      }
    }
  }

  claim if succeeds {
    admission.are_rightly_decided(policy, result.accounts.map(account => account.course))
  }

  claim if succeeds {
    admission.admits_no_duplicates(result.accounts.map(account => account.course))
  }

  claim if succeeds {
    admission.counts_preferred_attempts(
      policy,
      attempts,
      result.accounts.map(account => account.course.decision),
    )
  }

  claim if succeeds {
    every attempt in attempts {
      if attempt.has_petition() { policy.find_requirement(attempt.petition) is not none }
    }
  }

  // Credit goes where the policy doesn't list it only if its own row's petition says so.
  claim if succeeds {
    every share in result.shares {
      attempt = attempts[share.course]
      is_listed(policy, attempt, share.requirement)
        or policy.find_requirement(attempt.petition) == share.requirement
    }
  }

  claim if succeeds { result.is_settled() }
  claim if succeeds { refuses_only_for_full_limits(result) }
  claim if succeeds { not overlap.has_crossing(result) }
  claim if succeeds { leaves_no_credit_idle(result) }
  claim if succeeds { refuses_nothing_needlessly(result) }

  courses = admission.admit(policy, attempts)
  var books = Ledger.open(courses, policy.requirements, policy.limits)
  if overlap.find_crossing(books) is some(crossing) {
    fail CrossedLimits {
      one: policy.limits[crossing.one].name,
      other: policy.limits[crossing.other].name,
    }
  }

  matches = Router.route(
    books.accounts.map(account => offer(account, books.allowances)),
    policy.requirements.map(need),
    policy.limits.map(limit => limit.credits),
  )
  spec opened = books
  for found in matches {
    invariant books.has_inputs_of(opened)

    parts = books.scale.parts(found.credits)
      else fail BadRouting { reason: "credit was cut finer than any amount in the input" }
    books.post(Share { course: found.offer, requirement: found.need, parts }) catch bad {
      fail BadRouting { reason: bad.reason }
    }
  }

  settle_in_turn(edit books)
  if has_idle_credit(books) {
    fail BadRouting { reason: "credit was left elective that a requirement needs" }
  }

  if has_needless_refusal(books) {
    fail BadRouting {
      reason: "a limit refused credit that a requirement needs, and kept electives",
    }
  }

  books
}

// Leaves out the limits that aren't exceeded. No matching can pass those, and they may cross.
fn offer(account: Account, allowances: [Allowance]) -> Offer {
  course = account.course
  :accepted(equivalent) = course.decision
    else return Offer { credits: course.credits, toward: [], may_split: false, limits: [] }

  var toward = copy equivalent.toward
  if course.petition is some(requirement) { toward.push_unique(requirement) }

  Offer {
    credits: course.credits,
    toward,
    may_split: equivalent.may_split,
    limits: account.limits.filter(at => allowances[at].is_exceeded()),
  }
}

fn need(requirement: Requirement) -> Need {
  Need { credits: requirement.credits, max_waiver: requirement.max_waiver }
}

// Gives what room is left to the earliest term first, and within a term to the higher row.
fn settle_in_turn(edit books: Ledger) {
  proved require every account in books.accounts { account.elective.value() == 0 }
  claim books.has_inputs_of(old books)
  claim books.is_settled()
  claim refuses_only_for_full_limits(books)

  var order = List.filled_by(books.accounts.size, at => at)
  order.sort_by(at => books.accounts[at].course.attempt.term)

  for done, course in order {
    invariant every waiting in done..order.size {
      books.accounts[order[waiting]].elective.value() == 0
    }

    invariant every settled in 0..done { books.accounts[order[settled]].unplaced.value() == 0 }
    invariant every settled in 0..done { is_rightly_limited(books, order[settled]) }

    spec before = books
    books.settle(course)
    prove every settled in 0..done { is_rightly_limited(books, order[settled]) } by {
      stays_rightly_limited(before, books, order[settled], course)
    }

    prove every at, other in books.accounts {
      if is_later(books, at, course) { other.elective.value() == 0 }
    }
  }
}

// Whether some elective credit could go straight to a requirement that has a gap.
fn has_idle_credit(books: Ledger) -> Bool {
  claim result == not leaves_no_credit_idle(books)

  for course, account in books.accounts {
    if account.elective.is_zero() { continue }

    for requirement, standing in books.standings {
      if not standing.gap.is_zero() and books.may_serve(course, requirement) { return true }
    }
  }

  false
}

// Whether some credit that a limit refused could go straight to a requirement that has a gap, in
// place of elective credit.
fn has_needless_refusal(books: Ledger) -> Bool {
  claim result == not refuses_nothing_needlessly(books)

  all_applied = List.filled_by(books.allowances.size, at => is_all_applied(books, at))
  for course, account in books.accounts {
    if account.refused.is_zero() or account.limits.any(at => all_applied[at]) { continue }

    for requirement, standing in books.standings {
      if not standing.gap.is_zero() and books.may_serve(course, requirement) { return true }
    }
  }

  false
}

// Whether all of a limit's room has gone to requirements.
fn is_all_applied(books: Ledger, limit: Size) -> Bool {
  require limit < books.allowances.size

  books.allowances[limit].room.is_zero()
    and books.accounts.all(each => each.elective.is_zero() or not each.limits.has(limit))
}

// Whether the policy alone, with no petition, lets this attempt's course count toward the
// requirement.
spec fn is_listed(policy: Policy, attempt: Attempt, requirement: Size) -> Bool {
  policy.equivalent(CourseKey.of(attempt.college, attempt.course)) is some(equivalent)
    and equivalent.toward.has(requirement)
}

// If a course has elective credit while a requirement that it counts toward has a gap, then it may
// not be split, and already serves another. This doesn't call `may_serve`, so that it checks that
// too.
spec fn leaves_no_credit_idle(books: Ledger) -> Bool {
  every course, account in books.accounts {
    every requirement, standing in books.standings {
      if account.elective.value() > 0
          and standing.gap.value() > 0
          and account.course.decision is :accepted(equivalent)
          and (equivalent.toward.has(requirement) or account.course.petition == requirement) {
        not equivalent.may_split
          and books.shares.any(share => share.course == course and share.requirement != requirement)
      }
    }
  }
}

// If a limit refused some of a course while a requirement that it counts toward has a gap, then one
// of its limits is full and has no elective to give up, or it's kept whole for another requirement.
spec fn refuses_nothing_needlessly(books: Ledger) -> Bool {
  every course, account in books.accounts {
    every requirement, standing in books.standings {
      if account.refused.value() > 0
          and standing.gap.value() > 0
          and account.course.decision is :accepted(equivalent)
          and (equivalent.toward.has(requirement) or account.course.petition == requirement) {
        (any limit in 0..books.allowances.size {
          books.is_stopped_by(account, limit) and every other in books.accounts {
            if other.limits.has(limit) { other.elective.value() == 0 }
          }
        })
          or (not equivalent.may_split
            and books.shares.any(
              share => share.course == course and share.requirement != requirement
            ))
      }
    }
  }
}

// Within one term, the lower row is the later.
spec fn is_later(books: Ledger, one: Int, other: Int) -> Bool {
  term = books.accounts[one].course.attempt.term
  other_term = books.accounts[other].course.attempt.term
  term > other_term or (term == other_term and one > other)
}

// Whether the limit covers the course and is full, and gave no room to a later one as elective.
spec fn was_filled_in_turn(books: Ledger, course: Int, limit: Int) -> Bool {
  books.is_stopped_by(books.accounts[course], limit) and every at, other in books.accounts {
    if is_later(books, at, course) and other.limits.has(limit) { other.elective.value() == 0 }
  }
}

spec fn is_rightly_limited(books: Ledger, course: Int) -> Bool {
  account = books.accounts[course]
  if account.course.decision is :accepted(_) and account.refused.value() > 0 {
    any limit in 0..books.allowances.size { was_filled_in_turn(books, course, limit) }
  }
}

spec fn refuses_only_for_full_limits(books: Ledger) -> Bool {
  every course in 0..books.accounts.size { is_rightly_limited(books, course) }
}

// A limit that stopped one course has no room to give the next.
proof fn stays_rightly_limited(before: Ledger, after: Ledger, course: Int, next: Int) {
  require 0 <= course < before.accounts.size, 0 <= next < before.accounts.size, course != next
  require after.only_kept_more_of(before, next), is_rightly_limited(before, course)
  claim is_rightly_limited(after, course)
}
