import ./evaluation
import ./policy { Policy }
import ./samples { policy_text, transcript_of }
import ./transcript

fn verdict_on(requirement: Size, course: Str, semester_credits: Str) -> Verdict {
  attempts =
    transcript.read(transcript_of(["Cascade,{course},2024-09,semester,{semester_credits},A"]))
  judge(evaluation.evaluate(Policy.read(policy_text()), attempts), requirement)
}

// Arts needs 3, and has the policy's waiver of 1/3.
fn arts(credits: Str) -> Verdict { verdict_on(4, "MUSC 140", credits) }

test arts {
  "4"                       => :met
  "3"                       => :met
  "2.999"                   => :waived
  "2 2/3"                   => :waived
  "2.666666666666666666666" => :short
  "0"                       => :short
}

// Calculus needs 10, and its own rule allows no waiver.
fn calculus(credits: Str) -> Verdict { verdict_on(2, "MATH 151", credits) }

test calculus {
  "10"                      => :met
  "9.999999999999999999999" => :short
}
