// The files in examples/, and ways to write others, for the tests of several modules.
import ./admission
import ./ledger { Ledger }
import ./policy { Policy }
import ./transcript

const policy_file: [u8] = embed "../examples/policy.json"
const transcript_file: [u8] = embed "../examples/transcript.csv"
const report_file: [u8] = embed "../examples/report.txt"

pub fn policy_text() -> Text { policy_file.utf8_lossy() }

pub fn transcript_text() -> Text { transcript_file.utf8_lossy() }

// The report on those two, without its last line feed.
pub fn report_text() -> Text {
  report_file.utf8_lossy().strip_suffix("\n") else panic("a report ends with a line feed")
}

// The example policy, with one piece of its text replaced.
pub fn policy_with(before: Str, after: Str) -> Text {
  require policy_text().contains(before)

  policy_text().replace(before, after)
}

// The example policy, with these items in its list of limits.
pub fn policy_limited_by(limits: Str) -> Text {
  policy_with(`"calendars"`, "\"limits\": [{limits}], \"calendars\"")
}

// A policy that has these fields, after its calendars and grades.
pub fn policy_of(fields: Str, grades: Str = `"A", "B", "C", "P"`) -> Text {
  """
    \{
      "calendars": \{"semester": 1, "quarter": "2/3"}, "accepted_grades": [{grades}],
      {fields}
    }
    """
}

// For `policy_of`: one requirement, and one course that counts toward it.
pub const writing_fields = """
  "requirements": [\{"name": "Writing", "credits": 3}],
  "equivalents": [\{"college": "Cascade", "course": "ENGL 111", "toward": ["Writing"]}]
  """

// A transcript that has these rows.
pub fn transcript_of(rows: [Str]) -> Text {
  "college,course,term,calendar,credits,grade\n{rows.join("\n")}"
}

// The same, where each row has a last cell for a petition.
pub fn transcript_with_petitions(rows: [Str]) -> Text {
  "college,course,term,calendar,credits,grade,petition\n{rows.join("\n")}"
}

// A ledger for these rows of a transcript, with no accepted credit placed yet.
pub fn opened(policy: Str, rows: [Str]) -> Ledger {
  rules = Policy.read(policy)
  courses = admission.admit(rules, transcript.read(transcript_of(rows)))
  Ledger.open(courses, rules.requirements, rules.limits)
}
