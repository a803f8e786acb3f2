// Converts each attempt on a transcript to the receiving college's credit, and decides whether that
// credit is accepted.
import time
import ./fraction { Fraction }
import ./naming { CourseKey }
import ./policy { Equivalent, Policy }
import ./transcript { Attempt }

pub table Refusal | reason: Str {
  no_credit       | "no credit earned"
  grade           | "grade isn't accepted"
  no_equivalent   | "no approved equivalent"
  repeat          | "repeat of a course that already counts"
}

pub type Decision = accepted(Equivalent) | refused(Refusal)

// An attempt, with its converted credit. Its petition is a position in the policy's requirements.
pub data Course { attempt: Attempt, credits: Fraction, petition: Size?, decision: Decision }

// Whether the course is accepted, and its equivalent or its petition names this requirement.
pub fn Course.is_approved_for(self, requirement: Size) -> Bool {
  @decision is :accepted(equivalent)
    and (equivalent.toward.has(requirement) or @petition == requirement)
}

pub data UnknownCalendar { attempt: Attempt }
pub data UnknownPetition { attempt: Attempt }

// Two rows are duplicates if each could count by itself, and they have the same term, college and
// course. They could be a lecture and its lab, or one attempt and a copy of it. This is the lower.
pub data Duplicate { attempt: Attempt }

// Returns a Course for each attempt, in the same order.
pub fn admit(policy: Policy, attempts: [Attempt]) -> List<Course> {
  spec has_unknown_name = any attempt in attempts {
    policy.ratio(attempt.calendar) is none
      or (attempt.has_petition() and policy.find_requirement(attempt.petition) is none)
  }

  claim fails == (has_unknown_name or has_duplicates(policy, attempts))

  claim if succeeds {
    result.size == attempts.size and every at, course in result {
      course.attempt == attempts[at] and is_converted(policy, course)
    }
  }

  claim if succeeds {
    every course in result {
      course.petition == policy.find_requirement(course.attempt.petition)
    }
  }

  claim if succeeds { are_rightly_decided(policy, result) }
  claim if succeeds { admits_no_duplicates(result) }
  claim if succeeds {
    counts_preferred_attempts(policy, attempts, result.map(course => course.decision))
  }

  alone = attempts.map(attempt => decide_alone(policy, attempt))
  prove every at, attempt in attempts {
    (alone[at] is :accepted(_)) == could_count(policy, attempt)
  }

  decisions = limit_repeats(alone, by_preference(policy, attempts))

  var courses = List<Course>()
  for at, attempt in attempts {
    invariant courses.size == at and every done, course in courses {
      course.attempt == attempts[done]
        and course.petition == policy.find_requirement(attempts[done].petition)
        and course.decision == decisions[done]
        and is_converted(policy, course)
    }

    ratio = policy.ratio(attempt.calendar) else fail UnknownCalendar { attempt }
    petition = policy.find_requirement(attempt.petition)
    if petition is none and attempt.has_petition() { fail UnknownPetition { attempt } }

    credits = attempt.credits.times(ratio)
    courses.push(Course { attempt, credits, petition, decision: decisions[at] })
  }

  // This comes last, so that an unknown calendar or petition on any row is named ahead of it.
  reject_duplicates(attempts, alone)

  prove courses.map(course => course.decision) == decisions
  courses
}

fn decide_alone(policy: Policy, attempt: Attempt) -> Decision {
  if attempt.credits.is_zero() { return :refused(:no_credit) }
  if policy.grade_rank(attempt.grade) is none { return :refused(:grade) }

  course = CourseKey.of(attempt.college, attempt.course)
  equivalent =
    policy.equivalent(course, attempt.has_petition()) else return :refused(:no_equivalent)
  :accepted(equivalent)
}

// Fails at the first row that duplicates one above it, given how each would be decided alone.
fn reject_duplicates(attempts: [Attempt], alone: [Decision]) {
  require alone.size == attempts.size
  claim fails == any at, attempt in attempts {
    alone[at] is :accepted(_) and any earlier in 0..at {
      alone[earlier] is :accepted(_) and share_term_and_course(attempts[earlier], attempt)
    }
  }

  var seen = Set<DuplicateKey>()
  for at, attempt in attempts {
    invariant every done in 0..at {
      if alone[done] is :accepted(_) { seen.has(DuplicateKey.of(attempts[done])) }
    }

    invariant every each in seen {
      any done in 0..at {
        alone[done] is :accepted(_) and DuplicateKey.of(attempts[done]) == each
      }
    }

    if alone[at] is :refused(_) { continue }
    if not seen.add(DuplicateKey.of(attempt)) { fail Duplicate { attempt } }
  }
}

// What duplicates have in common.
data DuplicateKey { term: time.YearMonth, course: CourseKey }

fn DuplicateKey.of(attempt: Attempt) -> DuplicateKey {
  DuplicateKey { term: attempt.term, course: CourseKey.of(attempt.college, attempt.course) }
}

// The attempts' positions, beginning with the one that the repeat rule likes best.
fn by_preference(policy: Policy, attempts: [Attempt]) -> List<Int> {
  claim every at in result { 0 <= at < attempts.size }
  claim every at in 0..attempts.size { result.has(at) }
  claim every later in 0..result.size {
    every earlier in 0..later {
      is_preferred(policy, attempts, result[earlier], result[later])
    }
  }

  var order = List.filled_by(attempts.size, at => at)
  order.sort_by(at => attempts[at].term)
  match policy.repeats {
    :first => {}
    :latest => order.reverse()
    :best_grade => {
      order.reverse()  // Of two equal grades, the later one counts.
      order.sort_by(at => policy.grade_rank(attempts[at].grade) else Int.max_value())
    }
  }

  order
}

// Accepts attempts in the order given, until their course has counted as often as it may.
fn limit_repeats(alone: [Decision], order: [Int]) -> List<Decision> {
  require every at in order { 0 <= at < alone.size }
  proved require every at in 0..alone.size { order.has(at) }
  proved require order.all_distinct(at => at)
  claim result.size == alone.size
  claim every at, decision in result { follows_repeat_rule(result, alone[at], decision) }

  // Once an attempt has been refused as a repeat, no later one at that course is accepted.
  claim every later in 0..order.size {
    every earlier in 0..later {
      if alone[order[earlier]] == alone[order[later]] and result[order[later]] is :accepted(_) {
        result[order[earlier]] is :accepted(_)
      }
    }
  }

  var decisions =
    alone.map(decision => if decision is :accepted(_) { :refused(:repeat) } else { decision })
  for done, at in order {
    // The prover can find these by itself, but only by a long search that an edit could lose.
    invariant decisions.size == alone.size and every each, decision in decisions {
      match alone[each] {
        :refused(_) => decision == alone[each]
        :accepted(course) => times_counted(decisions, course) <= course.times
          and (decision == :refused(:repeat)
            or (decision == alone[each] and order[..done].has(each)))
      }
    }

    // An attempt whose turn has passed is settled.
    invariant every each in order[..done] {
      follows_repeat_rule(decisions, alone[each], decisions[each])
    }

    :accepted(equivalent) = alone[at] else continue
    if decisions.count(decision => decision == alone[at]) < equivalent.times {
      decisions[at] = alone[at]
    }
  }

  decisions
}

// Whether the course's credit is exactly the attempt's, times its calendar's ratio.
pub spec fn is_converted(policy: Policy, course: Course) -> Bool {
  earned = course.attempt.credits
  policy.ratio(course.attempt.calendar) is some(ratio)
    and course.credits.numerator.value() == earned.numerator.value() * ratio.numerator.value()
    and course.credits.denominator.value() == earned.denominator.value() * ratio.denominator.value()
}

pub spec fn equivalent_of(policy: Policy, attempt: Attempt) -> Equivalent? {
  policy.equivalent(CourseKey.of(attempt.college, attempt.course), attempt.has_petition())
}

pub spec fn times_counted(decisions: [Decision], equivalent: Equivalent) -> Int {
  decisions.count(decision => decision == :accepted(equivalent))
}

// Whether an attempt that would be decided as `alone` by itself is rightly decided as `decision`.
spec fn follows_repeat_rule(decisions: [Decision], alone: Decision, decision: Decision) -> Bool {
  match alone {
    :refused(_) => decision == alone
    :accepted(equivalent) => {
      counted = times_counted(decisions, equivalent)
      (decision == alone and counted <= equivalent.times)
        or (decision == :refused(:repeat) and counted == equivalent.times)
    }
  }
}

// Whether the policy gives grounds for this decision, among all those on the transcript. It's
// worded from the rules, and mustn't call `decide_alone`, which is what it checks.
pub spec fn has_grounds(
  policy: Policy,
  decisions: [Decision],
  attempt: Attempt,
  decision: Decision,
) -> Bool {
  has_credit = attempt.credits.numerator.value() > 0
  has_passed = has_credit and policy.grade_rank(attempt.grade) is not none
  approved = equivalent_of(policy, attempt)
  match decision {
    :accepted(equivalent) => has_passed
      and approved == equivalent
      and times_counted(decisions, equivalent) <= equivalent.times
    :refused(:no_credit) => not has_credit
    :refused(:grade) => has_credit and not has_passed
    :refused(:no_equivalent) => has_passed and approved is none
    :refused(:repeat) => has_passed
      and approved is some(equivalent)
      and times_counted(decisions, equivalent) == equivalent.times
  }
}

pub spec fn are_rightly_decided(policy: Policy, courses: [Course]) -> Bool {
  every course in courses {
    has_grounds(policy, courses.map(each => each.decision), course.attempt, course.decision)
  }
}

// Within one term, the lower row is the later.
pub spec fn is_later(attempts: [Attempt], one: Int, other: Int) -> Bool {
  attempts[one].term > attempts[other].term
    or (attempts[one].term == attempts[other].term and one > other)
}

// A grade that isn't accepted is worse than any that is.
pub spec fn is_better_grade(policy: Policy, one: Str, other: Str) -> Bool {
  rank = policy.grade_rank(one) else return false
  other_rank = policy.grade_rank(other) else return true
  rank < other_rank
}

// Whether the repeat rule would rather count the attempt at `one` than the one at `other`.
pub spec fn is_preferred(policy: Policy, attempts: [Attempt], one: Int, other: Int) -> Bool {
  match policy.repeats {
    :first => is_later(attempts, other, one)
    :latest => is_later(attempts, one, other)
    :best_grade => is_better_grade(policy, attempts[one].grade, attempts[other].grade)
      or (not is_better_grade(policy, attempts[other].grade, attempts[one].grade)
        and is_later(attempts, one, other))
  }
}

// Whether each attempt that counts is preferred to every attempt that's refused as a repeat of it.
pub spec fn counts_preferred_attempts(
  policy: Policy,
  attempts: [Attempt],
  decisions: [Decision],
) -> Bool {
  decisions.size == attempts.size and every counted, decision in decisions {
    every passed_over, attempt in attempts {
      if decision is :accepted(equivalent)
          and decisions[passed_over] == :refused(:repeat)
          and equivalent_of(policy, attempt) == equivalent {
        is_preferred(policy, attempts, counted, passed_over)
      }
    }
  }
}

// Whether the two are in one term, and have the same names of their own.
pub spec fn share_term_and_course(one: Attempt, other: Attempt) -> Bool {
  one.term == other.term
    and CourseKey.of(one.college, one.course) == CourseKey.of(other.college, other.course)
}

// Whether the attempt has credit, an accepted grade and a course that the policy takes.
spec fn could_count(policy: Policy, attempt: Attempt) -> Bool {
  attempt.credits.numerator.value() > 0
    and policy.grade_rank(attempt.grade) is not none
    and equivalent_of(policy, attempt) is not none
}

pub spec fn has_duplicates(policy: Policy, attempts: [Attempt]) -> Bool {
  any at, attempt in attempts {
    could_count(policy, attempt) and any earlier in 0..at {
      could_count(policy, attempts[earlier]) and share_term_and_course(attempts[earlier], attempt)
    }
  }
}

// Of two rows with the same term, college and course, one is refused for a fault of its own. So
// they never both count, and neither is refused as a repeat of the other.
pub spec fn admits_no_duplicates(courses: [Course]) -> Bool {
  every at, course in courses {
    every earlier in 0..at {
      if share_term_and_course(courses[earlier].attempt, course.attempt) {
        course.decision is :refused(:no_credit | :grade | :no_equivalent)
          or courses[earlier].decision is :refused(:no_credit | :grade | :no_equivalent)
      }
    }
  }
}
