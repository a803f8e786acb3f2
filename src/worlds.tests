// Drawn policies and transcripts, for the tests that compare the program with a model. A world
// counts in whole parts of a credit, and only meets the program as the text of its two files.
import big
import json
import random
import ./evaluation
import ./ledger { Ledger }
import ./policy { Policy }
import ./samples { transcript_of, transcript_with_petitions }
import ./transcript

pub data Goal { parts: Int, waivable: Int }

// A course that the policy lists. Its `toward` are positions in the world's goals.
pub data Class { toward: List<Int>, may_split: Bool, times: Int }

// A row of the transcript, worth `parts` once it's converted. An unlisted course has no class.
pub data Row {
  college: Text,
  class: Int?,
  month: Int,
  calendar: Calendar,
  parts: Int,
  grade: Text,
  petition: Int? = none,  // a position in the world's goals
}

// A limit of the policy. An empty list here is one that the policy leaves out.
pub data Cap { parts: Int, colleges: List<Text>, grades: List<Text> }

pub table Calendar | numerator: Int | denominator: Int {
  semester         | 1              | 1
  quarter          | 2              | 3
  trimester        | 5              | 6
  unit             | 7              | 2
}

pub type Rule = best_grade | first | latest

pub data World {
  parts_per_credit: Int,
  repeats: Rule,
  goals: List<Goal>,
  classes: List<Class>,
  rows: List<Row>,
  caps: List<Cap> = [],
  may_split: Bool = false,  // the policy's rule, which every class overrides
}

// Best first, which isn't the alphabet's order.
const accepted_grades: List<Text> = ["A", "B+", "B"]

pub fn one_of<T: Copy>(edit rng: random.Rng, choices: [T]) -> T {
  rng.choice(choices) else panic("there's something to choose")
}

pub fn passed_row(edit rng: random.Rng, class: Int?, parts: Int) -> Row {
  Row {
    college: one_of(edit rng, ["X", "X", "Y"]),
    class,
    month: one_of(edit rng, [8, 12, 15, 20]),
    calendar: one_of(edit rng, Calendar.all),
    parts,
    grade: one_of(edit rng, accepted_grades),
  }
}

// A world whose student passed each class, for one of `sizes`. Among those rows are some retakes,
// failures, empty attempts and unlisted courses.
pub fn enrolled(
  edit rng: random.Rng,
  take goals: List<Goal>,
  take classes: List<Class>,
  sizes: [Int],
) -> World {
  var rows = List<Row>()
  for class in 0..classes.size {
    rows.push(passed_row(edit rng, class, one_of(edit rng, sizes)))
  }

  for _ in 0..rng.below(7) {
    var row = passed_row(edit rng, rng.below(classes.size), one_of(edit rng, sizes))
    match rng.below(7) {
      0 => row.class = none
      1 => row.parts = 0
      2 => row.grade = one_of(edit rng, ["F", "B-", ""])
      else => {}
    }

    rows.push(row)
  }

  rng.shuffle(edit rows)
  separate_terms(edit rows)
  World {
    parts_per_credit: one_of(edit rng, [1, 2, 3, 3, 4, 6, 10, 12]),
    repeats: one_of(edit rng, Rule.all),
    goals,
    classes,
    rows,
  }
}

fn Row.has_passed(self) -> Bool { @parts > 0 and accepted_grades.has(@grade) }

fn Row.is_approved(self) -> Bool { @class is not none or @petition is not none }

// Two rows that could count stop the run if they have the same term, college and course. So this
// moves the lower one to a later month.
fn separate_terms(edit rows: [Row]) {
  var taken = Set<(Int, Text, Text)>()
  for edit row in rows {
    if row.has_passed() and row.is_approved() {
      while not taken.add((row.month, row.college, row.course())) { row.month += 1 }
    }
  }
}

// A class is the same at either college, but each college's unlisted course is its own.
fn Row.is_same_course(self, other: Row) -> Bool {
  @class == other.class and (@class is not none or @college == other.college)
}

// What the policy says of the row's course, whatever its petition.
pub fn World.class_of(self, row: Row) -> Class {
  @classes[row.class else return Class { toward: [], may_split: @may_split, times: 1 }]
}

// The goals that the row may count toward.
pub fn World.toward(self, row: Row) -> List<Int> {
  List
    .filled_by(@goals.size, goal => goal)
    .filter(goal => row.petition == goal or @class_of(row).toward.has(goal))
}

// Of two passed attempts, the repeat rule would rather count the one for which this is greater.
fn World.precedence(self, at: Int) -> List<Int> {
  row = @rows[at]
  match @repeats {
    :first => [-row.month, -at]
    :latest => [row.month, at]
    :best_grade => [-(accepted_grades.find(row.grade) else panic("it passed")), row.month, at]
  }
}

// Why the row should be refused, as the report words it, or none if it should count.
pub fn World.refusal(self, at: Int) -> Text? {
  row = @rows[at]
  if row.parts == 0 { return "no credit earned" }
  if not row.has_passed() { return "grade isn't accepted" }
  if not row.is_approved() { return "no approved equivalent" }

  var rivals = 0
  for other, rival in @rows {
    if rival.is_same_course(row)
        and rival.has_passed()
        and rival.is_approved()
        and @precedence(other) > @precedence(at) {
      rivals += 1
    }
  }

  if rivals < @class_of(row).times { none } else { "repeat of a course that already counts" }
}

// The credit of each attempt that should count for this class.
pub fn World.counted(self, class: Int) -> List<Int> {
  var counted = List<Int>()
  for at, row in @rows {
    if row.class == class and @refusal(at) is none { counted.push(row.parts) }
  }

  counted
}

// The positions of the rows that a cap covers.
pub fn World.covered(self, cap: Cap) -> List<Int> {
  List.filled_by(@rows.size, at => at).filter(at => {
    @refusal(at) is none
      and (cap.colleges.is_empty() or cap.colleges.has(@rows[at].college))
      and (cap.grades.is_empty() or cap.grades.has(@rows[at].grade))
  })
}

pub fn World.offered(self, cap: Cap) -> Int { @covered(cap).sum(at => @rows[at].parts) }

pub fn World.has_crossing(self) -> Bool {
  exceeded = @caps.filter(cap => @offered(cap) > cap.parts).map(cap => Set.of(@covered(cap)))
  exceeded.any(one => {
    exceeded.any(other => one.has_any(other) and not one.has_all(other) and not other.has_all(one))
  })
}

// Makes some rows attempts at an unlisted course, and gives about half of all the rows a petition.
pub fn World.draw_petitions(edit self, edit rng: random.Rng) {
  @may_split = rng.below(2) == 0
  for edit row in @rows {
    if rng.below(6) == 0 { row.class = none }
    if rng.below(2) == 0 { row.petition = rng.below(@goals.size) }
  }

  separate_terms(edit @rows)
}

// Gives the world one to three caps, most of which are exceeded. They may cross.
pub fn World.draw_caps(edit self, edit rng: random.Rng) {
  @caps = List.filled_by(one_of(edit rng, [1, 2, 3, 3]), _ => {
    colleges: List<Text> = rng.sample(["X", "Y"], rng.below(2))
    cap = Cap { parts: 0, colleges, grades: rng.sample(accepted_grades, rng.below(3)) }
    offered = @offered(cap)
    Cap { ..cap, parts: rng.between(offered / 3, offered + 1) }
  })
}

pub fn World.draw_uncrossed_caps(edit self, edit rng: random.Rng) {
  @draw_caps(edit rng)
  while @has_crossing() { @draw_caps(edit rng) }
}

fn World.policy_json(self) -> Text {
  calendars = Calendar.all.map(calendar => {
    "\"{calendar.name}\": \"{calendar.numerator}/{calendar.denominator}\""
  })

  requirements = List.filled_by(@goals.size, at => {
    """
      \{
        "name": "R{at}", "credits": "{@goals[at].parts}/{@parts_per_credit}",
        "max_waiver": "{@goals[at].waivable}/{@parts_per_credit}"
      }
      """
  })

  equivalents = List.filled_by(@classes.size, at => {
    class = @classes[at]
    toward = class.toward.map(goal => "\"R{goal}\"").join(", ")
    """
      \{
        "college": "X", "course": "C{at}", "same_as": [\{"college": "Y", "course": "C{at}"}],
        "toward": [{toward}], "may_split": {class.may_split}, "times": {class.times}
      }
      """
  })

  limits = List.filled_by(@caps.size, at => {
    cap = @caps[at]
    var fields = "\"name\": \"L{at}\", \"credits\": \"{cap.parts}/{@parts_per_credit}\""
    if not cap.colleges.is_empty() { fields.add(", \"colleges\": {json.encode(cap.colleges)}") }
    if not cap.grades.is_empty() { fields.add(", \"grades\": {json.encode(cap.grades)}") }
    "\{{fields}}"
  })

  grades = accepted_grades.map(grade => "\"{grade}\"")
  """
    \{
      "calendars": \{{calendars.join(", ")}}, "accepted_grades": [{grades.join(", ")}],
      "repeats": "{@repeats.name}", "may_split": {@may_split}, "limits": [{limits.join(", ")}],
      "requirements": [{requirements.join(", ")}], "equivalents": [{equivalents.join(", ")}]
    }
    """
}

pub fn Row.course(self) -> Text { "C{@class else return "Unlisted"}" }

pub fn Row.term(self) -> Text { "{2024 + @month / 12}-{(1 + @month % 12).zero_pad(2)}" }

fn World.transcript_csv(self) -> Text {
  var lines = @rows.map(row => {
    earned = "{row.parts * row.calendar.denominator}/{@parts_per_credit * row.calendar.numerator}"
    "{row.college},{row.course()},{row.term()},{row.calendar.name},{earned},{row.grade}"
  })

  if @rows.all(row => row.petition is none) { return transcript_of(lines.map(line => line[..])) }

  for at, row in @rows {
    lines[at].add(if row.petition is some(goal) { ",r {goal}" } else { "," })
  }

  transcript_with_petitions(lines.map(line => line[..]))
}

// Runs the real readers, the real admission and the real Python.
pub fn World.evaluated(self) -> Ledger {
  evaluation.evaluate(Policy.read(@policy_json()), transcript.read(@transcript_csv()))
}

// Converts one of the ledger's amounts to the world's parts.
pub fn World.parts_of(self, books: Ledger, amount: big.Nat) -> Int {
  scaled = Int(amount.to_u64() else panic("it's small")) * @parts_per_credit
  scale = Int(books.scale.parts_per_credit.to_u64() else panic("it's small"))
  expect scaled % scale == 0
  scaled / scale
}
