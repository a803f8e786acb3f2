// The receiving college's rules: conversion ratios, degree requirements and approved equivalents.
import json { Json }
import unicode
import ./fraction { Fraction }

pub type Name = Text where not it.is_blank(), "can't be blank"
type Positive = Fraction where not it.is_zero(), "must be more than 0"

type Times = Int where it >= 1

// Which attempts count, when a course was passed more often than it may count.
pub type Repeats = best_grade | first | latest

// What becomes of a course that the policy has no equivalent for.
pub type Unlisted = refused | elective

// The policy as the evaluator writes it.
data PolicyFile is Json {
  calendars: Map<Text, Positive>,
  accepted_grades: List<Name>,
  unlisted_courses: Unlisted = :refused,
  repeats: Repeats = :best_grade,
  may_split: Bool = false,
  max_waiver: Fraction?,
  requirements: List<RequirementLine>,
  equivalents: List<EquivalentLine>,
}

data RequirementLine { name: Name, credits: Positive, max_waiver: Fraction? }
data CourseName { college: Name, course: Name }

data EquivalentLine {
  college: Name,
  course: Name,
  toward: List<Name>,
  may_split: Bool?,
  times: Times = 1,
  same_as: List<CourseName> = [],
}

// A gap of up to `max_waiver` is waived.
pub data Requirement { name: Text, credits: Fraction, max_waiver: Fraction }
  where max_waiver.is_less_than(credits)

// What the policy says of a course. Attempts that have equal Equivalents are repeats of each other.
pub data Equivalent {
  course: CourseKey,   // the first of its names, if it has several
  toward: List<Size>,  // positions in the policy's requirements
  may_split: Bool,     // whether it can serve more than one of them
  times: Times,        // how many attempts can count
}

// Identifies a course, however its college and code are capitalized or spaced.
pub data CourseKey { college: Text, course: Text }

pub fn CourseKey.of(college: Str, course: Str) -> CourseKey {
  CourseKey { college: key(college), course: key(course) }
}

// "MATH 151" and "math151" have the same key.
fn key(name: Str) -> Text {
  var unspaced = ""
  for letter in unicode.name_key(name).chars {
    if not letter.is_space() { unspaced.push_char(letter) }
  }

  unspaced
}

pub type Policy {
  pub readonly requirements: List<Requirement>,
  pub readonly repeats: Repeats,
  ratios: Map<Text, Fraction>,
  grade_ranks: Map<Text, Size>,
  equivalents: Map<CourseKey, Equivalent>,
  unlisted_courses: Unlisted,
}

// A policy that's well formed, but contradicts itself.
pub data Inconsistent { message: Text }

pub fn Policy.read(source: [u8]) -> Policy {
  file = json.decode_strict<PolicyFile>(source)
  _ = positions_by_key("calendar", file.calendars.keys())
  positions = positions_by_key("requirement", file.requirements.map(line => line.name))

  Policy {
    requirements: file.requirements.map(line => read_requirement(file, line)),
    repeats: file.repeats,
    ratios: Map.of(file.calendars.entry_list(), entry => (key(entry.key), entry.value)),
    grade_ranks: positions_by_key("grade", file.accepted_grades),
    equivalents: read_equivalents(file, positions),
    unlisted_courses: file.unlisted_courses,
  }
}

// Finds where each name is in the list. Fails if two of them can't be told apart.
fn positions_by_key(kind: Str, names: [Text]) -> Map<Text, Size> {
  var positions = Map<Text, Size>()
  for position, name in names {
    if positions.has(key(name)) {
      fail Inconsistent { message: "the {kind} \"{name}\" is listed twice" }
    }

    positions[key(name)] = position
  }

  positions
}

fn read_requirement(file: PolicyFile, line: RequirementLine) -> Requirement {
  max_waiver = line.max_waiver else file.max_waiver else Fraction.zero()
  if not max_waiver.is_less_than(line.credits) {
    fail Inconsistent {
      message: "all of \"{line.name}\" could be waived, so give it a smaller max_waiver",
    }
  }

  Requirement { name: line.name, credits: line.credits, max_waiver }
}

fn read_equivalents(file: PolicyFile, positions: Map<Text, Size>) -> Map<CourseKey, Equivalent> {
  var equivalents = Map<CourseKey, Equivalent>()
  for line in file.equivalents {
    equivalent = Equivalent {
      course: CourseKey.of(line.college, line.course),
      toward: find_requirements(line, positions),
      may_split: line.may_split else file.may_split,
      times: line.times,
    }

    for name in [CourseName { college: line.college, course: line.course }] + line.same_as {
      course = CourseKey.of(name.college, name.course)
      if equivalents.has(course) {
        fail Inconsistent { message: "the course {name.college} {name.course} is listed twice" }
      }

      equivalents[course] = equivalent
    }
  }

  equivalents
}

fn find_requirements(line: EquivalentLine, positions: Map<Text, Size>) -> List<Size> {
  line.toward.map(name => positions.get(key(name)) else fail Inconsistent {
    message: "{line.college} {line.course} counts toward \"{name}\", which isn't a requirement",
  })
}

// What one credit on this calendar is worth at the receiving college.
pub fn Policy.ratio(self, calendar: Str) -> Fraction? { @ratios.get(key(calendar)) }

// The grade's place among the accepted ones, where 0 is the best. It's none if it isn't accepted.
pub fn Policy.grade_rank(self, grade: Str) -> Size? { @grade_ranks.get(key(grade)) }

// Returns none if the course doesn't transfer.
pub fn Policy.equivalent(self, course: CourseKey) -> Equivalent? {
  if @equivalents.get(course) is some(listed) { return listed }

  match @unlisted_courses {
    :refused => none
    :elective => Equivalent { course, toward: [], may_split: false, times: 1 }
  }
}
