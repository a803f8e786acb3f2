// Runs the real main, and the real Python, on a simulated machine. The tests here are of the
// command itself: its files, messages and exit codes. A case that shows a rule goes in that rule's
// file in cases/.
import server/scenarios { CommandResult, run_command, start_command, write_file }
import ./router { Router }
import ./samples { policy_text, policy_with, report_text, transcript_of, transcript_text }

// Plays the scene on a machine that has these two files, named "policy" and "transcript".
fn with_files(policy_json: Str, transcript_csv: Str, scene: fn()) {
  scenarios.run(main, autostart: false, () => {
    write_file("policy", policy_json)
    write_file("transcript", transcript_csv)
    scene()
  })
}

// Runs the command on these two files. Most tests want `expect_report` or `expect_stop` instead.
pub fn result_of(policy_json: Str, transcript_csv: Str) -> CommandResult {
  var outcome: CommandResult? = none
  with_files(policy_json, transcript_csv, () => { outcome = run_command("policy transcript") })
  outcome else panic("the scene was played")
}

// Expects success, and exactly these lines. The last is given without its line feed.
pub fn expect_report(policy_json: Str, transcript_csv: Str, lines: Str) {
  expect result_of(policy_json, transcript_csv) == CommandResult { stdout: "{lines}\n" }
}

// Expects a mistake in the input to stop the run with this message, and with no report.
pub fn expect_stop(policy_json: Str, transcript_csv: Str, message: Str) {
  expect result_of(policy_json, transcript_csv)
    == CommandResult { exit_code: 2, stderr: "credit-matcher: {message}\n" }
}

test "the example prints its report" with scenarios {
  expect_report(policy_text(), transcript_text(), report_text())
}

test "a missing file is named, and nothing is printed" with scenarios {
  with_files(policy_text(), transcript_text(), () => {
    expect run_command("policy absent")
      == CommandResult { exit_code: 2, stderr: "credit-matcher: absent: no such file or folder\n" }
  })
}

test "a mistake in a file is named, and nothing is printed" with scenarios {
  expect_stop(
    policy_with(`"2/3"`, "0"),
    transcript_text(),
    `policy: "calendars.quarter": must be more than 0`,
  )
  expect_stop(policy_with(`"P"`, `"A"`), transcript_text(), `policy: the grade "A" is listed twice`)
  expect_stop(
    policy_text(),
    transcript_of(["Cascade,MATH 151,2024-09,quarter,-5,B"]),
    "transcript: credits: must be a number that isn't negative, such as 4, 4.5, 2/3 or 2 2/3, on line 2",
  )
  expect_stop(
    policy_text(),
    transcript_of(["Cascade,MATH 151,2024-09,block,5,B"]),
    `Cascade MATH 151: the policy has no ratio for the calendar "block"`,
  )
}

test "a message calls a file by the name that it was given" with scenarios {
  (arguments, contents) = each(
    ("other transcript", policy_with(`"2/3"`, "0")),
    ("other transcript", policy_with(`"P"`, `"A"`)),
    ("policy other", transcript_of(["Cascade,MATH 151,2024-09,quarter,-5,B"])),
  )
  with_files(policy_text(), transcript_text(), () => {
    write_file("other", contents)
    expect run_command(arguments).stderr.starts_with("credit-matcher: other: ")
  })
}

test "a name can't add a line to the report, or control the terminal" with scenarios {
  forged_course = transcript_of(["Cascade,\"X\u{b}Satisfied\u{1b}[2J\",2024-09,quarter,5,B"])
  expect result_of(policy_text(), forged_course).stdout
    .contains("Cascade X\u{fffd}Satisfied\u{fffd}[2J")

  // Only a name in the policy can have a line feed.
  forged_requirement = policy_with(`"Arts"`, `"Arts\nSatisfied"`)
  expect result_of(forged_requirement, transcript_text()).stdout.contains("Arts\u{fffd}Satisfied")
}

test "a report that can't be written is a failure" with scenarios {
  with_files(policy_text(), transcript_text(), () => {
    process = start_command("policy transcript")
    process.close_output()
    expect process.wait_for_exit(1m) == 3
  })
}

test "a matching that breaks a rule is a failure, and nothing is printed" with scenarios {
  Router.route.answer_next([])
  expect result_of(policy_text(), transcript_text()) == CommandResult {
    exit_code: 1,
    stderr: "credit-matcher: the matching went wrong, so it isn't shown: credit was left elective that a requirement needs\n",
  }
}
