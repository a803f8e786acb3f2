// Where each course's credit has gone. An accepted course's credit begins unplaced. `post` applies
// some of it to requirements, and `settle` makes the rest elective or refused. Nothing else moves
// credit, so the claims below hold whatever the router proposes. Every Nat here counts parts of the
// ledger's scale.
import big { Nat }
import ./admission { Course }
import ./fraction { Fraction }
import ./policy { Limit, Requirement }
import ./scale { Scale }

pub data Account {
  course: Course,
  limits: List<Size>,  // those that cover it, by their positions in the ledger's allowances
  converted: Nat,
  unplaced: Nat,
  applied: Nat,
  elective: Nat,
  refused: Nat,
}

pub data Standing { requirement: Requirement, required: Nat, waivable: Nat, applied: Nat, gap: Nat }
pub data Allowance { limit: Limit, allows: Nat, offered: Nat, kept: Nat, room: Nat }

// Credit that one course gives to one requirement, each named by its position in the ledger.
pub data Share { course: Size, requirement: Size, parts: Nat }

pub type Ledger {
  pub readonly scale: Scale,
  pub readonly accounts: List<Account>,
  pub readonly standings: List<Standing>,
  pub readonly allowances: List<Allowance>,
  pub readonly shares: List<Share>,
}
  // **Exact amounts.** Nothing was rounded on its way into the ledger.
  claim every account in @accounts { @scale.is_exactly(account.converted, account.course.credits) }
  claim every standing in @standings {
    @scale.is_exactly(standing.required, standing.requirement.credits)
      and @scale.is_exactly(standing.waivable, standing.requirement.max_waiver)
  }
  claim every each in @allowances { @scale.is_exactly(each.allows, each.limit.credits) }
  // **All accounted for.** A course's credit is applied, elective or refused, once it's placed.
  claim every account in @accounts {
    account.applied.value() + account.elective.value() + account.refused.value()
      == account.converted.value() - account.unplaced.value()
  }
  claim every account in @accounts {
    if account.course.decision is :refused(_) { account.refused == account.converted }
  }
  // **Refused for a reason.** An accepted course only loses credit to a full limit that covers it.
  claim every account in @accounts {
    if account.course.decision is :accepted(_) and account.refused.value() > 0 {
      any at, each in @allowances { account.limits.has(at) and each.room.value() == 0 }
    }
  }
  // **Within the limits.** The courses that a limit covers keep no more than it allows.
  claim every at, each in @allowances {
    each.offered.value() == offered_under(@accounts, at)
      and each.kept.value() == kept_under(@accounts, at)
      and each.kept.value() + each.room.value() == each.allows.value()
  }
  // **Spent once.** The shares add up to what each course gave, and to what each requirement got.
  claim every at, account in @accounts { account.applied.value() == given_by(@shares, at) }
  claim every at, standing in @standings {
    standing.applied.value() == given_to(@shares, at)
      and standing.applied.value() + standing.gap.value() == standing.required.value()
  }
  // **Approved.** Credit goes only from an accepted course, to a requirement that its equivalent
  // lists or its own petition names.
  claim every share in @shares {
    share.course < @accounts.size
      and share.requirement < @standings.size
      and @accounts[share.course].course.decision is :accepted(equivalent)
      and (equivalent.toward.has(share.requirement)
        or @accounts[share.course].course.petition == share.requirement)
  }
  // **Kept whole.** A course that may not be split serves one requirement at most.
  claim every one in @shares {
    every other in @shares {
      if one.course == other.course and one.requirement != other.requirement {
        @accounts[one.course].course.decision is :accepted(equivalent) and equivalent.may_split
      }
    }
  }

pub spec fn given_by(shares: [Share], course: Int) -> Int {
  shares.sum(share => if share.course == course { share.parts.value() } else { 0 })
}

pub spec fn given_to(shares: [Share], requirement: Int) -> Int {
  shares.sum(share => if share.requirement == requirement { share.parts.value() } else { 0 })
}

pub spec fn offered_under(accounts: [Account], limit: Int) -> Int {
  accounts.sum(each => if each.limits.has(limit) { each.converted.value() } else { 0 })
}

pub spec fn kept_under(accounts: [Account], limit: Int) -> Int {
  accounts.sum(each => {
    if each.limits.has(limit) { each.applied.value() + each.elective.value() } else { 0 }
  })
}

// Whether all of the credit is applied, elective or refused.
pub spec fn Ledger.is_settled(self) -> Bool {
  every account in @accounts { account.unplaced.value() == 0 }
}

// Whether both ledgers are for the same courses, requirements and limits.
pub spec fn Ledger.has_inputs_of(self, other: Ledger) -> Bool {
  @accounts.size == other.accounts.size
    and @standings.size == other.standings.size
    and @allowances.size == other.allowances.size
    and (every at, each in @accounts {
      each.course == other.accounts[at].course and each.limits == other.accounts[at].limits
    })
    and (every at, each in @standings { each.requirement == other.standings[at].requirement })
    and every at, each in @allowances {
      each.limit == other.allowances[at].limit
        and each.allows == other.allowances[at].allows
        and each.offered == other.allowances[at].offered
    }
}

// Whether no other course's account has changed, and a limit that was full has given no room.
pub spec fn Ledger.only_kept_more_of(self, before: Ledger, course: Int) -> Bool {
  @has_inputs_of(before)
    and (every at, each in @accounts {
      if at != course { each == before.accounts[at] }
    })
    and every at, each in before.allowances {
      if each.room.value() == 0 {
        @allowances[at].room.value() == 0
          and if @accounts[course].limits.has(at) {
            @accounts[course].elective.value() == before.accounts[course].elective.value()
          }
      }
    }
}

// Opens a ledger in which no accepted credit has been placed yet.
pub fn Ledger.open(courses: [Course], requirements: [Requirement], limits: [Limit]) -> Ledger {
  claim result.accounts.map(account => account.course) == courses
  claim result.standings.map(standing => standing.requirement) == requirements
  claim result.allowances.map(allowance => allowance.limit) == limits
  claim every account in result.accounts { account.elective.value() == 0 }
  claim every account in result.accounts {
    every at, limit in limits {
      attempt = account.course.attempt
      account.limits.has(at)
        == (account.course.decision is :accepted(_)
          and limit.matches(attempt.college, attempt.grade))
    }
  }

  scale = Scale.fitting(
    courses.map(course => course.credits)
      + requirements.map(requirement => requirement.credits)
      + requirements.map(requirement => requirement.max_waiver)
      + limits.map(limit => limit.credits)
  )

  accounts = courses.map(course => open_account(scale, course, limits))
  Ledger {
    scale,
    accounts,
    standings: requirements.map(requirement => open_standing(scale, requirement)),
    allowances: List.filled_by(limits.size, at => open_allowance(scale, accounts, limits[at], at)),
    shares: [],
  }
}

fn parts_of(scale: Scale, amount: Fraction) -> Nat {
  scale.parts(amount) else panic("the scale was made to fit this amount")
}

fn open_account(scale: Scale, course: Course, limits: [Limit]) -> Account {
  converted = parts_of(scale, course.credits)
  (unplaced, refused) = match course.decision {
    :accepted(_) => (converted, Nat.zero())
    :refused(_) => (Nat.zero(), converted)
  }

  Account {
    course,
    limits: limits_covering(course, limits),
    converted,
    unplaced,
    applied: Nat.zero(),
    elective: Nat.zero(),
    refused,
  }
}

// A limit goes by the attempt's own row, and not by the other names that its course has.
fn limits_covering(course: Course, limits: [Limit]) -> List<Size> {
  claim every at, limit in limits {
    result.has(at)
      == (course.decision is :accepted(_)
        and limit.matches(course.attempt.college, course.attempt.grade))
  }

  if course.decision is :refused(_) { return [] }

  var covering = List<Size>()
  for at, limit in limits {
    if limit.matches(course.attempt.college, course.attempt.grade) { covering.push(at) }
  }

  covering
}

fn open_standing(scale: Scale, requirement: Requirement) -> Standing {
  required = parts_of(scale, requirement.credits)
  waivable = parts_of(scale, requirement.max_waiver)
  Standing { requirement, required, waivable, applied: Nat.zero(), gap: required }
}

fn open_allowance(scale: Scale, accounts: [Account], limit: Limit, at: Size) -> Allowance {
  claim result.limit == limit and scale.is_exactly(result.allows, limit.credits)
  claim result.offered.value() == offered_under(accounts, at)
  claim result.kept.value() == 0 and result.room == result.allows

  var offered = Nat.zero()
  for account in accounts {
    if account.limits.has(at) { offered = offered.add(account.converted) }
  }

  allows = parts_of(scale, limit.credits)
  Allowance { limit, allows, offered, kept: Nat.zero(), room: allows }
}

pub table BadShare | reason: Str {
  not_allowed      | "credit was sent where the policy doesn't allow it"
  overspent        | "more credit was spent than a course has"
  overfilled       | "more credit was applied than a requirement needs"
  over_limit       | "more credit was applied than a limit allows"
}

// Whether the policy or a petition lets this course give credit to this requirement, given where
// its other credit has gone.
pub fn Ledger.may_serve(self, course: Size, requirement: Size) -> Bool {
  account = @accounts.get(course) else return false
  :accepted(equivalent) = account.course.decision else return false
  if requirement >= @standings.size or not account.course.is_approved_for(requirement) {
    return false
  }

  equivalent.may_split
    or @shares.all(share => share.course != course or share.requirement == requirement)
}

// The most of these parts that the limits at these positions all have room for.
fn within_room(allowances: [Allowance], limits: [Size], parts: Nat) -> Nat {
  claim result.value() <= parts.value()
  claim every at, each in allowances {
    if limits.has(at) { result.value() <= each.room.value() }
  }

  claim result == parts or any at, each in allowances { limits.has(at) and result == each.room }

  var most = parts
  for at, allowance in allowances {
    if limits.has(at) and allowance.room.compare(most) < 0 { most = allowance.room }
  }

  most
}

fn use_room(edit allowances: List<Allowance>, limits: [Size], parts: Nat) {
  claim allowances.size == old allowances.size and every at, each in allowances {
    before = (old allowances)[at]
    used = if limits.has(at) { parts.value() } else { 0 }
    each.limit == before.limit
      and each.allows == before.allows
      and each.offered == before.offered
      and each.kept.value() == before.kept.value() + used
      and each.room.value() == before.room.value() - used
  }

  for at, edit allowance in allowances {
    if limits.has(at) {
      allowance.room = allowance.room.checked_sub(parts) else panic("there's room for these parts")
      allowance.kept = allowance.kept.add(parts)
    }
  }
}

// Applies some of a course's unplaced credit to a requirement.
pub fn Ledger.post(edit self, share: Share) {
  claim succeeds
    == old (@may_serve(share.course, share.requirement)
      and share.parts.value() <= @accounts[share.course].unplaced.value()
      and share.parts.value() <= @standings[share.requirement].gap.value()
      and every at, each in @allowances {
        if @accounts[share.course].limits.has(at) { share.parts.value() <= each.room.value() }
      })

  claim if succeeds { @shares == old @shares + [share] } else { identical(self, old self) }

  // Refused credit goes nowhere.
  claim every at, each in @accounts { each.refused == (old @accounts)[at].refused }

  if not @may_serve(share.course, share.requirement) { fail BadShare.not_allowed }

  edit account = @accounts[share.course]
  edit standing = @standings[share.requirement]
  unplaced = account.unplaced.checked_sub(share.parts) else fail BadShare.overspent
  gap = standing.gap.checked_sub(share.parts) else fail BadShare.overfilled
  if within_room(@allowances, account.limits, share.parts) != share.parts {
    fail BadShare.over_limit
  }

  use_room(edit @allowances, account.limits, share.parts)
  account.unplaced = unplaced
  account.applied = account.applied.add(share.parts)
  standing.gap = gap
  standing.applied = standing.applied.add(share.parts)
  @shares.push(share)
}

// Keeps as much of a course's unplaced credit as its limits have room for, as elective, and refuses
// the rest.
pub fn Ledger.settle(edit self, course: Size) {
  require course < @accounts.size
  claim @accounts[course].unplaced.value() == 0
  claim @only_kept_more_of(old self, course)
  claim if @accounts[course].course.decision is :accepted(_)
      and @accounts[course].refused.value() > 0 {
    any limit in 0..@allowances.size { @is_stopped_by(@accounts[course], limit) }
  }

  edit account = @accounts[course]
  if account.course.decision is :refused(_) { return }

  kept = within_room(@allowances, account.limits, account.unplaced)
  rest = account.unplaced.checked_sub(kept) else panic("these are some of its parts")
  use_room(edit @allowances, account.limits, kept)
  account.unplaced = Nat.zero()
  account.elective = account.elective.add(kept)
  account.refused = account.refused.add(rest)
}

// The position of the limit to name for a course's refused credit. Of those that cover it and have
// no room, that's the one that allows least, or of equals the first.
pub fn Ledger.tightest_full_limit(self, account: Account) -> Size? {
  claim (result is not none) == any at in 0..@allowances.size { @is_stopped_by(account, at) }
  claim if result is some(named) {
    @is_stopped_by(account, named) and every at, other in @allowances {
      least = @allowances[named].allows.value()
      if @is_stopped_by(account, at) {
        least < other.allows.value() or (least == other.allows.value() and named <= at)
      }
    }
  }

  var tightest: Size? = none
  for at, allowance in @allowances {
    if not account.limits.has(at) or not allowance.room.is_zero() { continue }
    if tightest is some(best) and @allowances[best].allows.compare(allowance.allows) <= 0 {
      continue
    }

    tightest = at
  }

  tightest
}

// Whether the limit at this position covers the account, and has no room left.
pub spec fn Ledger.is_stopped_by(self, account: Account, limit: Int) -> Bool {
  0 <= limit < @allowances.size
    and account.limits.has(limit)
    and @allowances[limit].room.value() == 0
}

pub fn Allowance.is_exceeded(self) -> Bool { @offered.compare(@allows) > 0 }
