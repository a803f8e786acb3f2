// Converts each attempt on a transcript to the receiving college's credit, and decides whether that
// credit is accepted.
import ./fraction { Fraction }
import ./policy { CourseKey, Equivalent, Policy }
import ./transcript { Attempt }

pub table Refusal | reason: Str {
  no_credit       | "no credit earned"
  grade           | "grade isn't accepted"
  no_equivalent   | "no approved equivalent"
  repeat          | "repeat of a course that already counts"
}

pub type Decision = accepted(Equivalent) | refused(Refusal)

// An attempt, with its converted credit.
pub data Course { attempt: Attempt, credits: Fraction, decision: Decision }

pub data UnknownCalendar { attempt: Attempt }

// Whether the course's credit is exactly the attempt's, times its calendar's ratio.
pub spec fn is_converted(policy: Policy, course: Course) -> Bool {
  earned = course.attempt.credits
  policy.ratio(course.attempt.calendar) is some(ratio)
    and course.credits.numerator.value() == earned.numerator.value() * ratio.numerator.value()
    and course.credits.denominator.value() == earned.denominator.value() * ratio.denominator.value()
}

// Decides as if this were the only attempt on the transcript.
fn decide_alone(policy: Policy, attempt: Attempt) -> Decision {
  if attempt.credits.is_zero() { return :refused(:no_credit) }
  if policy.grade_rank(attempt.grade) is none { return :refused(:grade) }

  equivalent = policy.equivalent(CourseKey.of(attempt.college, attempt.course))
    else return :refused(:no_equivalent)
  :accepted(equivalent)
}

// The attempts' positions, beginning with the one that the repeat rule likes best.
fn by_preference(policy: Policy, attempts: [Attempt]) -> List<Int> {
  claim every at in result { 0 <= at < attempts.size }
  claim every at in 0..attempts.size { result.has(at) }

  var order = List.filled_by(attempts.size, at => at)
  order.sort_by(at => attempts[at].term)
  match policy.repeats {
    :first => {}
    :latest => order.reverse()
    :best_grade => {
      order.reverse()  // Of two equal grades, the later one counts.
      order.sort_by(at => policy.grade_rank(attempts[at].grade) else Int.max_value())
    }
  }

  order
}

pub spec fn times_counted(decisions: [Decision], equivalent: Equivalent) -> Int {
  decisions.count(decision => decision == :accepted(equivalent))
}

// Whether an attempt that would be decided as `alone` by itself is rightly decided as `decision`.
spec fn follows_repeat_rule(decisions: [Decision], alone: Decision, decision: Decision) -> Bool {
  match alone {
    :refused(_) => decision == alone
    :accepted(equivalent) => {
      counted = times_counted(decisions, equivalent)
      (decision == alone and counted <= equivalent.times)
        or (decision == :refused(:repeat) and counted == equivalent.times)
    }
  }
}

// Accepts attempts in the order given, until their course has counted as often as it may.
fn limit_repeats(alone: [Decision], order: [Int]) -> List<Decision> {
  require every at in order { 0 <= at < alone.size }
  proved require every at in 0..alone.size { order.has(at) }
  claim result.size == alone.size
  claim every at, decision in result { follows_repeat_rule(result, alone[at], decision) }

  var decisions =
    alone.map(decision => if decision is :accepted(_) { :refused(:repeat) } else { decision })
  for at in order {
    :accepted(equivalent) = alone[at] else continue
    if decisions.count(decision => decision == alone[at]) < equivalent.times {
      decisions[at] = alone[at]
    }
  }

  decisions
}

// Returns a Course for each attempt, in the same order.
pub fn admit(policy: Policy, attempts: [Attempt]) -> List<Course> {
  claim fails == attempts.any(attempt => policy.ratio(attempt.calendar) is none)
  claim if succeeds {
    result.size == attempts.size and every at, course in result {
      course.attempt == attempts[at] and is_converted(policy, course)
    }
  }

  claim if succeeds { are_rightly_decided(policy, result) }

  alone = attempts.map(attempt => decide_alone(policy, attempt))
  decisions = limit_repeats(alone, by_preference(policy, attempts))

  var courses = List<Course>()
  for at, attempt in attempts {
    invariant courses.size == at and every done, course in courses {
      course.attempt == attempts[done]
        and course.decision == decisions[done]
        and is_converted(policy, course)
    }

    ratio = policy.ratio(attempt.calendar) else fail UnknownCalendar { attempt }
    courses.push(Course { attempt, credits: attempt.credits.times(ratio), decision: decisions[at] })
  }

  prove courses.map(course => course.decision) == decisions
  courses
}

// Whether the policy gives grounds for this decision, among all those on the transcript. It's
// worded from the rules, and mustn't call `decide_alone`, which is what it checks.
pub spec fn has_grounds(
  policy: Policy,
  decisions: [Decision],
  attempt: Attempt,
  decision: Decision,
) -> Bool {
  has_credit = attempt.credits.numerator.value() > 0
  has_passed = has_credit and policy.grade_rank(attempt.grade) is not none
  approved = policy.equivalent(CourseKey.of(attempt.college, attempt.course))
  match decision {
    :accepted(equivalent) => has_passed
      and approved == equivalent
      and times_counted(decisions, equivalent) <= equivalent.times
    :refused(:no_credit) => not has_credit
    :refused(:grade) => has_credit and not has_passed
    :refused(:no_equivalent) => has_passed and approved is none
    :refused(:repeat) => has_passed
      and approved is some(equivalent)
      and times_counted(decisions, equivalent) == equivalent.times
  }
}

pub spec fn are_rightly_decided(policy: Policy, courses: [Course]) -> Bool {
  every course in courses {
    has_grounds(policy, courses.map(each => each.decision), course.attempt, course.decision)
  }
}
