// Converts each attempt on a transcript to the receiving college's credit, and decides whether that
// credit is accepted.
import ./fraction { Fraction }
import ./policy { CourseKey, Equivalent, Policy }
import ./transcript { Attempt }

pub table Refusal | reason: Str {
  no_credit       | "no credit earned"
  grade           | "grade isn't accepted"
  no_equivalent   | "no approved equivalent"
}

pub type Decision = accepted(Equivalent) | refused(Refusal)

// An attempt, with its converted credit.
pub data Course { attempt: Attempt, credits: Fraction, decision: Decision }

pub data UnknownCalendar { attempt: Attempt }

// Whether the course's credit is exactly the attempt's, times its calendar's ratio.
pub spec fn is_converted(policy: Policy, course: Course) -> Bool {
  earned = course.attempt.credits
  policy.ratio(course.attempt.calendar) is some(ratio)
    and course.credits.numerator.value() == earned.numerator.value() * ratio.numerator.value()
    and course.credits.denominator.value() == earned.denominator.value() * ratio.denominator.value()
}

fn decide(policy: Policy, attempt: Attempt) -> Decision {
  if attempt.credits.is_zero() { return :refused(:no_credit) }
  if policy.grade_rank(attempt.grade) is none { return :refused(:grade) }

  equivalent = policy.equivalent(CourseKey.of(attempt.college, attempt.course))
    else return :refused(:no_equivalent)
  :accepted(equivalent)
}

// Returns a Course for each attempt, in the same order.
pub fn admit(policy: Policy, attempts: [Attempt]) -> List<Course> {
  claim fails == attempts.any(attempt => policy.ratio(attempt.calendar) is none)
  claim if succeeds {
    result.size == attempts.size and every at, course in result {
      course.attempt == attempts[at] and is_converted(policy, course)
    }
  }

  var courses = List<Course>()
  for attempt in attempts {
    ratio = policy.ratio(attempt.calendar) else fail UnknownCalendar { attempt }
    credits = attempt.credits.times(ratio)
    courses.push(Course { attempt, credits, decision: decide(policy, attempt) })
  }

  courses
}
