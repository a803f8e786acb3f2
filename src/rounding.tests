import ./evaluation
import ./policy { Policy }
import ./samples { policy_text, transcript_of }
import ./transcript

// Calculus needs 10. Its three courses have these quarter credits.
fn calculus(first: Str, second: Str, third: Str) -> Text {
  attempts = transcript.read(transcript_of([
    "Cascade,MATH 151,2024-09,quarter,{first},A",
    "Cascade,MATH 152,2025-01,quarter,{second},A",
    "Cascade,MATH 153,2025-04,quarter,{third},A",
  ]))
  books = evaluation.evaluate(Policy.read(policy_text()), attempts)
  illusion = find_illusion(books, 2, 2) else return "none"
  "{illusion.effect.name} at {illusion.credits.to_fixed(illusion.places)}"
}

test calculus {
  "5", "5", "5"    => "invents_gap at 9.99"
  "4", "4", "6"    => "hides_gap at 10"
  "4", "4", "6.9"  => "hides_gap at 10.0"
  "4", "4", "6.99" => "hides_gap at 10.00"
  "6", "6", "3"    => "none"
  "4", "4", "4"    => "none"
  "0", "0", "0"    => "none"
}

test "no gap is invented if elective credit would have covered it" {
  expect calculus("5", "5", "6") == "none"
}
