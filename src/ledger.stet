// Where each course's credit has gone. Credit only moves by `post`, so the claims below hold
// whatever the router proposes. Every Nat here counts parts of the ledger's scale.
import big { Nat }
import ./admission { Course }
import ./fraction { Fraction }
import ./policy { Requirement }
import ./scale { Scale }

pub data Account { course: Course, converted: Nat, applied: Nat, elective: Nat, refused: Nat }
pub data Standing { requirement: Requirement, required: Nat, waivable: Nat, applied: Nat, gap: Nat }

// Credit that one course gives to one requirement, each named by its position in the ledger.
pub data Share { course: Size, requirement: Size, parts: Nat }

pub type Ledger {
  pub readonly scale: Scale,
  pub readonly accounts: List<Account>,
  pub readonly standings: List<Standing>,
  pub readonly shares: List<Share>,
}
  // **Exact amounts.** Nothing was rounded on its way into the ledger.
  claim every account in @accounts { @scale.is_exactly(account.converted, account.course.credits) }
  claim every standing in @standings {
    @scale.is_exactly(standing.required, standing.requirement.credits)
      and @scale.is_exactly(standing.waivable, standing.requirement.max_waiver)
  }
  // **All accounted for.** A course's credit is applied, elective or refused.
  claim every account in @accounts {
    account.applied.value() + account.elective.value() + account.refused.value()
      == account.converted.value()
  }
  claim every account in @accounts {
    account.refused.value()
      == if account.course.decision is :refused(_) { account.converted.value() } else { 0 }
  }
  // **Spent once.** The shares add up to what each course gave, and to what each requirement got.
  claim every at, account in @accounts { account.applied.value() == given_by(@shares, at) }
  claim every at, standing in @standings {
    standing.applied.value() == given_to(@shares, at)
      and standing.applied.value() + standing.gap.value() == standing.required.value()
  }
  // **Approved.** Credit goes only from an accepted course to a requirement that it counts toward.
  claim every share in @shares {
    share.course < @accounts.size
      and share.requirement < @standings.size
      and @accounts[share.course].course.decision is :accepted(equivalent)
      and equivalent.toward.has(share.requirement)
  }
  // **Kept whole.** A course that may not be split serves one requirement at most.
  claim every one in @shares {
    every other in @shares {
      if one.course == other.course and one.requirement != other.requirement {
        @accounts[one.course].course.decision is :accepted(equivalent) and equivalent.may_split
      }
    }
  }

pub spec fn given_by(shares: [Share], course: Int) -> Int {
  shares.sum(share => if share.course == course { share.parts.value() } else { 0 })
}

pub spec fn given_to(shares: [Share], requirement: Int) -> Int {
  shares.sum(share => if share.requirement == requirement { share.parts.value() } else { 0 })
}

// Opens a ledger in which all accepted credit is elective.
pub fn Ledger.open(courses: [Course], requirements: [Requirement]) -> Ledger {
  claim result.accounts.map(account => account.course) == courses
  claim result.standings.map(standing => standing.requirement) == requirements

  scale = Scale.fitting(
    courses.map(course => course.credits)
      + requirements.map(requirement => requirement.credits)
      + requirements.map(requirement => requirement.max_waiver)
  )

  Ledger {
    scale,
    accounts: courses.map(course => open_account(scale, course)),
    standings: requirements.map(requirement => open_standing(scale, requirement)),
    shares: [],
  }
}

fn parts_of(scale: Scale, amount: Fraction) -> Nat {
  scale.parts(amount) else panic("the scale was made to fit this amount")
}

fn open_account(scale: Scale, course: Course) -> Account {
  converted = parts_of(scale, course.credits)
  (elective, refused) = match course.decision {
    :accepted(_) => (converted, Nat.zero())
    :refused(_) => (Nat.zero(), converted)
  }

  Account { course, converted, applied: Nat.zero(), elective, refused }
}

fn open_standing(scale: Scale, requirement: Requirement) -> Standing {
  required = parts_of(scale, requirement.credits)
  waivable = parts_of(scale, requirement.max_waiver)
  Standing { requirement, required, waivable, applied: Nat.zero(), gap: required }
}

pub table BadShare | reason: Str {
  not_allowed      | "credit was sent where the policy doesn't allow it"
  overspent        | "more credit was spent than a course has"
  overfilled       | "more credit was applied than a requirement needs"
}

// Whether the policy lets this course give credit to this requirement, given where its other
// credit has gone.
pub fn Ledger.may_serve(self, course: Size, requirement: Size) -> Bool {
  account = @accounts.get(course) else return false
  :accepted(equivalent) = account.course.decision else return false
  if requirement >= @standings.size or not equivalent.toward.has(requirement) { return false }

  equivalent.may_split
    or @shares.all(share => share.course != course or share.requirement == requirement)
}

// Applies some of a course's elective credit to a requirement.
pub fn Ledger.post(edit self, share: Share) {
  claim succeeds
    == old (@may_serve(share.course, share.requirement)
      and share.parts.value() <= @accounts[share.course].elective.value()
      and share.parts.value() <= @standings[share.requirement].gap.value())
  claim if succeeds { @shares == old @shares + [share] } else { identical(self, old self) }

  if not @may_serve(share.course, share.requirement) { fail BadShare.not_allowed }

  edit account = @accounts[share.course]
  edit standing = @standings[share.requirement]
  elective = account.elective.checked_sub(share.parts) else fail BadShare.overspent
  gap = standing.gap.checked_sub(share.parts) else fail BadShare.overfilled

  account.elective = elective
  account.applied = account.applied.add(share.parts)
  standing.gap = gap
  standing.applied = standing.applied.add(share.parts)
  @shares.push(share)
}
