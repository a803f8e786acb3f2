import ./samples { policy_text, transcript_of }
import ./transcript

// Each row's converted credit, or the reason that it's refused.
fn outcomes(policy: Str, rows: [Str]) -> List<Text> {
  admit(Policy.read(policy), transcript.read(transcript_of(rows))).map(course => {
    match course.decision {
      :accepted(_) => "{course.credits}"
      :refused(refusal) => "{refusal.name}"
    }
  })
}

fn outcome(row: Str) -> Text { outcomes(policy_text(), [row])[0] }

test outcome {
  "Cascade,MATH 151,2024-09,quarter,5,B"   => "3 1/3"
  "Cascade,MATH 151,2024-09,quarter,4.5,C" => "3"
  "Lakeside,PED 100,2024-09,semester,1,P"  => "1"
  "Cascade,MATH 151,2024-09,quarter,5,C-"  => "grade"
  "Cascade,MATH 151,2024-09,quarter,5,"    => "grade"
  "Cascade,MATH 151,2024-09,quarter,0,A"   => "no_credit"
  "Lakeside,MATH 151,2024-09,quarter,5,A"  => "no_equivalent"
}

test "a calendar with no ratio isn't guessed at" {
  expect outcome("Cascade,MATH 151,2024-09,trimester,5,B") fails UnknownCalendar { .. }
}
