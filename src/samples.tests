// The files in examples/, for the tests of several modules.
const policy_file: [u8] = embed "../examples/policy.json"

pub fn policy_text() -> Text { policy_file.utf8_lossy() }

// The example policy, with one piece of its text replaced.
pub fn policy_with(before: Str, after: Str) -> Text {
  require policy_text().contains(before)

  policy_text().replace(before, after)
}

// A transcript that has these rows.
pub fn transcript_of(rows: [Str]) -> Text {
  "college,course,term,calendar,credits,grade\n{rows.join("\n")}"
}
