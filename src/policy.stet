// The receiving college's rules: conversion ratios, degree requirements, approved equivalents and
// limits on transfer credit.
import json { Json }
import ./fraction { Fraction }
import ./naming { CatalogName, CourseKey, ListedGrade, Name, catalog_key, grade_key, key }

type Positive = Fraction where not it.is_zero(), "must be more than 0"

type Times = Int where it >= 1

// Which attempts count, when a course was passed more often than it may count.
pub type Repeats = best_grade | first | latest

// What becomes of a course that the policy has no equivalent for.
pub type Unlisted = refused | elective

// The policy as the evaluator writes it.
data PolicyFile is Json {
  calendars: Map<Text, Positive>,
  accepted_grades: List<ListedGrade>,
  unlisted_courses: Unlisted = :refused,
  repeats: Repeats = :best_grade,
  may_split: Bool = false,
  max_waiver: Fraction?,
  requirements: List<RequirementLine>,
  equivalents: List<EquivalentLine>,
  limits: List<LimitLine> = [],
}

data RequirementLine { name: Name, credits: Positive, max_waiver: Fraction? }
data CourseName { college: CatalogName, course: CatalogName }

data EquivalentLine {
  college: CatalogName,
  course: CatalogName,
  toward: List<Name>,
  may_split: Bool?,
  times: Times = 1,
  same_as: List<CourseName> = [],
}

data LimitLine {
  name: Name,
  credits: Fraction,
  colleges: List<CatalogName>?,
  grades: List<ListedGrade>?,
}

// A gap of up to `max_waiver` is waived.
pub data Requirement { name: Text, credits: Fraction, max_waiver: Fraction }
  where max_waiver.is_less_than(credits)

// What the policy says of a course. Attempts that have equal Equivalents are repeats of each other.
pub data Equivalent {
  course: CourseKey,   // the first of its names, if it has several
  toward: List<Size>,  // positions in the policy's requirements
  may_split: Bool,     // whether it can serve more than one of them
  times: Times,        // how many attempts can count
}

// The most credit that may be kept from some colleges and grades, which it holds by their keys.
pub type Limit {
  pub readonly name: Text,
  pub readonly credits: Fraction,
  colleges: List<Text>?,
  grades: List<Text>?,
}

// Whether a row of the transcript matches every list that the limit gives.
pub fn Limit.matches(self, college: Str, grade: Str) -> Bool {
  spec has_college = if @colleges is some(keys) {
    any each in keys { each == catalog_key(college) }
  }

  spec has_grade = if @grades is some(keys) {
    any each in keys { each == grade_key(grade) }
  }

  claim result == (has_college and has_grade)

  if @colleges is some(listed) and not listed.has(catalog_key(college)) { return false }
  if @grades is some(listed) and not listed.has(grade_key(grade)) { return false }
  true
}

pub type Policy {
  pub readonly requirements: List<Requirement>,
  pub readonly repeats: Repeats,
  pub readonly limits: List<Limit>,
  ratios: Map<Text, Fraction>,
  grade_ranks: Map<Text, Size>,
  requirement_positions: Map<Text, Size>,
  equivalents: Map<CourseKey, Equivalent>,
  unlisted_courses: Unlisted,
  may_split: Bool,
}

// A policy that's well formed, but contradicts itself.
pub data Inconsistent { message: Text }

pub fn Policy.read(source: [u8]) -> Policy { Policy.of(json.decode_strict<PolicyFile>(source)) }

// The claims elsewhere are worded through a Policy's lookups, so these tie each lookup to the file.
fn Policy.of(file: PolicyFile) -> Policy {
  // Each listed calendar has its ratio, and no other has one.
  claim if succeeds {
    every calendar, ratio in file.calendars { result.ratio(calendar) == ratio }
  }

  claim if succeeds {
    every calendar: Text {
      if result.ratio(calendar) is not none {
        any listed, _ in file.calendars { key(listed) == key(calendar) }
      }
    }
  }

  // Each listed grade has its place in the list, and no other is accepted.
  claim if succeeds {
    every rank, grade in file.accepted_grades { result.grade_rank(grade) == rank }
  }

  claim if succeeds {
    every grade: Text {
      if result.grade_rank(grade) is some(rank) {
        rank < file.accepted_grades.size
          and grade_key(file.accepted_grades[rank]) == grade_key(grade)
      }
    }
  }

  claim if succeeds {
    has_listed_requirements(file, result) and result.repeats == file.repeats
  }

  // Each requirement is found by its name, and by no other.
  claim if succeeds {
    every at, line in file.requirements {
      every name: Text {
        (result.find_requirement(name) == at) == (key(name) == key(line.name))
      }
    }
  }

  claim if succeeds {
    every name: Text {
      if result.find_requirement(name) is some(at) { at < file.requirements.size }
    }
  }

  claim if succeeds {
    every has_petition: Bool { has_listed_equivalents(file, result, has_petition) }
  }

  claim if succeeds { has_listed_limits(file, result.limits) }

  ratios = read_ratios(file)
  positions = positions_by_key("requirement", file.requirements.map(line => line.name), key)

  Policy {
    requirements: file.requirements.map(line => read_requirement(file, line)),
    repeats: file.repeats,
    ratios,
    grade_ranks: positions_by_key("grade", file.accepted_grades, grade_key),
    requirement_positions: positions,
    equivalents: read_equivalents(file, positions),
    unlisted_courses: file.unlisted_courses,
    may_split: file.may_split,
    limits: read_limits(file),
  }
}

// Finds where each name is in the list. Fails if two of them can't be told apart.
fn positions_by_key(kind: Str, names: [Text], key_of: fn(Str) -> Text) -> Map<Text, Size> {
  claim if succeeds {
    every position, name in names { result.get(key_of(name)) == position }
  }

  claim if succeeds {
    every found, position in result { position < names.size and key_of(names[position]) == found }
  }

  var positions = Map<Text, Size>()
  for position, name in names {
    if positions.has(key_of(name)) {
      fail Inconsistent { message: "the {kind} \"{name}\" is listed twice" }
    }

    positions[key_of(name)] = position
  }

  positions
}

fn read_ratios(file: PolicyFile) -> Map<Text, Fraction> {
  claim if succeeds {
    every calendar, ratio in file.calendars { result.get(key(calendar)) == ratio }
  }

  claim if succeeds {
    every found, _ in result {
      any calendar, _ in file.calendars { key(calendar) == found }
    }
  }

  _ = positions_by_key("calendar", file.calendars.keys(), key)
  Map.of(file.calendars.entry_list(), entry => (key(entry.key), entry.value))
}

fn read_requirement(file: PolicyFile, line: RequirementLine) -> Requirement {
  claim if succeeds { follows_requirement_line(file, line, result) }

  max_waiver = line.max_waiver else file.max_waiver else Fraction.zero()
  if not max_waiver.is_less_than(line.credits) {
    fail Inconsistent {
      message: "all of \"{line.name}\" could be waived, so give it a smaller max_waiver",
    }
  }

  Requirement { name: line.name, credits: line.credits, max_waiver }
}

fn read_equivalents(file: PolicyFile, positions: Map<Text, Size>) -> Map<CourseKey, Equivalent> {
  proved require every found, position in positions {
    position < file.requirements.size and key(file.requirements[position].name) == found
  }

  claim if succeeds { holds_lines(file, file.equivalents, result) }

  var equivalents = Map<CourseKey, Equivalent>()
  for at, line in file.equivalents {
    invariant holds_lines(file, file.equivalents[..at], equivalents)

    equivalent = Equivalent {
      course: CourseKey.of(line.college, line.course),
      toward: find_requirements(line, positions),
      may_split: line.may_split else file.may_split,
      times: line.times,
    }

    add_names(edit equivalents, line, equivalent)
  }

  equivalents
}

// Files the equivalent under each of the course's names. They may repeat each other, but not an
// earlier line's.
fn add_names(
  edit equivalents: Map<CourseKey, Equivalent>,
  line: EquivalentLine,
  equivalent: Equivalent,
) {
  claim if succeeds {
    every course: CourseKey {
      if is_named_by(line, course) {
        not (old equivalents).has(course) and equivalents.get(course) == equivalent
      } else {
        equivalents.get(course) == (old equivalents).get(course)
      }
    }
  }

  names = [CourseName { college: line.college, course: line.course }] + line.same_as
  for at, name in names {
    // This saves the prover a long search.
    invariant every done in names[..at] {
      not equivalents.has(CourseKey.of(done.college, done.course))
    }

    if equivalents.has(CourseKey.of(name.college, name.course)) {
      fail Inconsistent { message: "the course {name.college} {name.course} is listed twice" }
    }
  }

  for at, name in names {
    invariant every course: CourseKey {
      if any done in names[..at] { course == CourseKey.of(done.college, done.course) } {
        not (old equivalents).has(course) and equivalents.get(course) == equivalent
      } else {
        equivalents.get(course) == (old equivalents).get(course)
      }
    }

    equivalents[CourseKey.of(name.college, name.course)] = equivalent
  }
}

fn find_requirements(line: EquivalentLine, positions: Map<Text, Size>) -> List<Size> {
  claim if succeeds {
    result.size == line.toward.size
      and every at, position in result { positions.get(key(line.toward[at])) == position }
  }

  line.toward.map(name => positions.get(key(name)) else fail Inconsistent {
    message: "{line.college} {line.course} counts toward \"{name}\", which isn't a requirement",
  })
}

fn read_limits(file: PolicyFile) -> List<Limit> {
  claim if succeeds { has_listed_limits(file, result) }

  _ = positions_by_key("limit", file.limits.map(line => line.name), key)
  file.limits.map(line => read_limit(file, line))
}

fn read_limit(file: PolicyFile, line: LimitLine) -> Limit {
  claim if succeeds { follows_limit_line(line, result) }

  if line.colleges is some([]) {
    fail Inconsistent { message: "the limit \"{line.name}\" has an empty list of colleges" }
  }

  if line.grades is some([]) {
    fail Inconsistent { message: "the limit \"{line.name}\" has an empty list of grades" }
  }

  for grade in line.grades else [] {
    if not file.accepted_grades.any(accepted => grade_key(accepted) == grade_key(grade)) {
      fail Inconsistent {
        message: "the limit \"{line.name}\" lists \"{grade}\", which isn't an accepted grade",
      }
    }
  }

  Limit {
    name: line.name,
    credits: line.credits,
    colleges: line.colleges.map(names => names.map(name => catalog_key(name))),
    grades: line.grades.map(names => names.map(name => grade_key(name))),
  }
}

// What one credit on this calendar is worth at the receiving college.
pub fn Policy.ratio(self, calendar: Str) -> Fraction? { @ratios.get(key(calendar)) }

// The grade's place among the accepted ones, where 0 is the best. It's none if it isn't accepted.
pub fn Policy.grade_rank(self, grade: Str) -> Size? { @grade_ranks.get(grade_key(grade)) }

// The position of the requirement that has this name, if there is one.
pub fn Policy.find_requirement(self, name: Str) -> Size? { @requirement_positions.get(key(name)) }

// Returns none if the course doesn't transfer. A petition lets in an unlisted course, but adds
// nothing to its Equivalent, so that its attempts are still repeats of each other.
pub fn Policy.equivalent(self, course: CourseKey, has_petition: Bool = false) -> Equivalent? {
  if @equivalents.get(course) is some(listed) { return listed }
  if @unlisted_courses is :refused and not has_petition { return none }

  Equivalent { course, toward: [], may_split: @may_split, times: 1 }
}

// A requirement's own limit on waivers comes before the policy's. With neither, nothing is waived.
spec fn follows_requirement_line(
  file: PolicyFile,
  line: RequirementLine,
  requirement: Requirement,
) -> Bool {
  requirement.name == line.name
    and requirement.credits == line.credits
    and match (line.max_waiver, file.max_waiver) {
      (some(limit), _) | (none, some(limit)) => requirement.max_waiver == limit
      (none, none) => requirement.max_waiver.is_zero()
    }
}

spec fn has_listed_requirements(file: PolicyFile, policy: Policy) -> Bool {
  policy.requirements.size == file.requirements.size
    and every at, requirement in policy.requirements {
      follows_requirement_line(file, file.requirements[at], requirement)
    }
}

spec fn is_named_by(line: EquivalentLine, course: CourseKey) -> Bool {
  course == CourseKey.of(line.college, line.course)
    or any name in line.same_as { course == CourseKey.of(name.college, name.course) }
}

spec fn follows_equivalent_line(
  file: PolicyFile,
  line: EquivalentLine,
  equivalent: Equivalent,
) -> Bool {
  equivalent.course == CourseKey.of(line.college, line.course)
    and equivalent.times == line.times
    and equivalent.may_split
      == (line.may_split == true or (line.may_split is none and file.may_split))
    and equivalent.toward.size == line.toward.size
    and every at, position in equivalent.toward {
      position < file.requirements.size
        and key(file.requirements[position].name) == key(line.toward[at])
    }
}

// A listed course follows its line, under each of its names. Any other is refused, if the policy
// says so and it has no petition. Or else it lists no requirement, and counts once.
spec fn has_listed_equivalents(file: PolicyFile, policy: Policy, has_petition: Bool) -> Bool {
  every course: CourseKey {
    found = policy.equivalent(course, has_petition)
    (every line in file.equivalents {
      if is_named_by(line, course) {
        found is some(equivalent) and follows_equivalent_line(file, line, equivalent)
      }
    })
      and if not file.equivalents.any(line => is_named_by(line, course)) {
        match (file.unlisted_courses, has_petition) {
          (:refused, false) => found is none
          (:elective, _) | (_, true) => found is some(equivalent)
            and equivalent.course == course
            and equivalent.toward.is_empty()
            and equivalent.may_split == file.may_split
            and equivalent.times == 1
        }
      }
  }
}

// Whether the map has these lines' courses, under all of their names, and no others.
spec fn holds_lines(
  file: PolicyFile,
  lines: [EquivalentLine],
  equivalents: Map<CourseKey, Equivalent>,
) -> Bool {
  (every course: CourseKey {
    every line in lines {
      if is_named_by(line, course) {
        equivalents.get(course) is some(equivalent)
          and follows_equivalent_line(file, line, equivalent)
      }
    }
  })
    and every course, _ in equivalents {
      any line in lines { is_named_by(line, course) }
    }
}

// A list that the line leaves out is left out of the limit too.
spec fn follows_limit_line(line: LimitLine, limit: Limit) -> Bool {
  limit.name == line.name
    and limit.credits == line.credits
    and (limit.colleges is none) == (line.colleges is none)
    and (limit.grades is none) == (line.grades is none)
    and (if (line.colleges, limit.colleges) is (some(names), some(keys)) {
      keys.size == names.size and every at, name in names { keys[at] == catalog_key(name) }
    })
    and if (line.grades, limit.grades) is (some(names), some(keys)) {
      keys.size == names.size and every at, name in names { keys[at] == grade_key(name) }
    }
}

spec fn has_listed_limits(file: PolicyFile, limits: [Limit]) -> Bool {
  limits.size == file.limits.size
    and every at, limit in limits { follows_limit_line(file.limits[at], limit) }
}
