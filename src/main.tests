// These tests run the real main, and the real Python, on a simulated machine.
import server/scenarios { CommandResult, run_command, start_command, write_file }
import ./router { Router }
import ./samples { policy_text, policy_with, transcript_of }

const example_transcript: [u8] = embed "../examples/transcript.csv"
const example_report: [u8] = embed "../examples/report.txt"

fn with_examples(scene: fn()) {
  scenarios.run(main, autostart: false, () => {
    write_file("policy", policy_text())
    write_file("transcript", example_transcript)
    scene()
  })
}

fn expect_refusal(arguments: Str, message: Str) {
  expect run_command(arguments)
    == CommandResult { exit_code: 2, stderr: "credit-matcher: {message}\n" }
}

test "the example prints its report" with scenarios {
  with_examples(() => {
    expect run_command("policy transcript") == CommandResult { stdout: example_report.utf8_lossy() }
  })
}

test "a mistake in a file is named, and nothing is printed" with scenarios {
  with_examples(() => {
    expect_refusal("policy absent", "absent: no such file or folder")

    write_file("zero", policy_with(`"2/3"`, "0"))
    expect_refusal("zero transcript", `zero: "calendars.quarter": must be more than 0`)

    write_file("twice", policy_with(`"P"`, `"A"`))
    expect_refusal("twice transcript", `twice: the grade "A" is listed twice`)

    write_file("negative", transcript_of(["Cascade,MATH 151,2024-09,quarter,-5,B"]))
    expect_refusal(
      "policy negative",
      "negative: credits: must be a number that isn't negative, such as 4, 4.5, 2/3 or 2 2/3, on line 2",
    )

    write_file("block", transcript_of(["Cascade,MATH 151,2024-09,block,5,B"]))
    expect_refusal(
      "policy block",
      `Cascade MATH 151: the policy has no ratio for the calendar "block"`,
    )
  })
}

test "a name can't add a line to the report, or control the terminal" with scenarios {
  with_examples(() => {
    write_file("forged", transcript_of(["Cascade,\"X\nSatisfied\u{1b}[2J\",2024-09,quarter,5,B"]))
    expect run_command("policy forged").stdout.contains("Cascade X\u{fffd}Satisfied\u{fffd}[2J")
  })
}

test "a report that can't be written is a failure" with scenarios {
  with_examples(() => {
    process = start_command("policy transcript")
    process.close_output()
    expect process.wait_for_exit(1m) == 3
  })
}

test "a matching that breaks a rule is a failure, and nothing is printed" with scenarios {
  with_examples(() => {
    Router.route.answer_next([])
    expect run_command("policy transcript") == CommandResult {
      exit_code: 1,
      stderr: "credit-matcher: the matching went wrong, so it isn't shown: credit was left elective that a requirement needs\n",
    }
  })
}
