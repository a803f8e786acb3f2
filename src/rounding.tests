import ./evaluation
import ./policy { Policy }
import ./samples { policy_text, transcript_of }
import ./transcript

fn note_on(books: Ledger, requirement: Size) -> Text {
  illusion = find_illusion(books, requirement, 2) else return "none"
  "{illusion.effect.name} at {illusion.credits.to_fixed(illusion.places)}"
}

// Calculus needs 10. Its three courses have these quarter credits.
fn calculus(first: Str, second: Str, third: Str) -> Text {
  attempts = transcript.read(transcript_of([
    "Cascade,MATH 151,2024-09,quarter,{first},A",
    "Cascade,MATH 152,2025-01,quarter,{second},A",
    "Cascade,MATH 153,2025-04,quarter,{third},A",
  ]))
  books = evaluation.evaluate(Policy.read(policy_text()), attempts)
  note_on(books, 2)
}

test calculus {
  "5", "5", "5"    => "invents_gap at 9.99"
  "4", "4", "6"    => "hides_gap at 10"
  "4", "4", "6.9"  => "hides_gap at 10.0"
  "4", "4", "6.99" => "hides_gap at 10.00"
  "6", "6", "3"    => "none"
  "4", "4", "4"    => "none"
  "0", "0", "0"    => "none"
}

test "no gap is invented if elective credit would have covered it" {
  expect calculus("5", "5", "6") == "none"
}

// Humanities and writing each need 3, and can have 1/3 waived. English counts toward both, and
// philosophy toward humanities.
fn humanities_and_writing(english: Str, philosophy: Str, may_split: Bool) -> List<Text> {
  policy = samples.policy_with(`"may_split": true`, "\"may_split\": {may_split}")
  attempts = transcript.read(transcript_of([
    "Cascade,ENGL 111,2024-09,semester,{english},A",
    "Cascade,PHIL 101,2025-01,semester,{philosophy},A",
  ]))
  books = evaluation.evaluate(Policy.read(policy), attempts)
  [note_on(books, 0), note_on(books, 1)]
}

test "a split course is rounded in the pieces that each requirement got" {
  // Humanities is met by 2 1/3 and 2/3, and writing has the 2 2/3 that's left.
  expect humanities_and_writing("3 1/3", "2 1/3", true) == ["none", "hides_gap at 3"]

  // Both are waived. Humanities has 2 1/2 and 1/3, and writing has 2 2/3.
  expect humanities_and_writing("3", "2 1/2", true) == ["hides_gap at 3", "hides_gap at 3"]

  // Writing has just 2 of the 5, which no rounding makes 3.
  expect humanities_and_writing("5", "0", true) == ["none", "none"]
}

test "the surplus of a course that's kept whole doesn't hide another requirement's gap" {
  // English goes to writing, and humanities has only philosophy's 2.
  expect humanities_and_writing("4", "2", false) == ["none", "none"]
}
