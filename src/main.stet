// credit-matcher POLICY TRANSCRIPT
//
// Converts a student's credits, assigns them to degree requirements, and prints the result.
import cli
import io
import json
import system
import ./evaluation
import ./policy { Policy }
import ./report
import ./transcript { Attempt }
import ./admission

// Converts a transcript's credits and assigns them to degree requirements. POLICY is a JSON file of
// ratios, requirements, equivalents and rules. TRANSCRIPT is a CSV file with the columns college,
// course, term, calendar, credits and grade. It may also have a column petition, which names one
// requirement that a row is approved to count toward, besides any that the policy lists for it.
data Options { policy: cli.File, transcript: cli.File }

Options is cli.Cli { policy as "POLICY", transcript as "TRANSCRIPT" }

table Trouble | exit_code: u8 {
  bad_routing | 1
  bad_input   | 2
  lost_output | 3
}

data Failure { trouble: Trouble, message: Text }

fn bad_input(take message: Text) -> Failure { Failure { trouble: :bad_input, message } }

fn read_text(file: cli.File) -> Text {
  io.read_text(file.path()) catch e { fail bad_input(e.unquoted()) }
}

fn read_policy(file: cli.File) -> Policy {
  text = read_text(file)
  Policy.read(text) catch e {
    fail match e {
      json.Error(error) => bad_input("{file}: {error.public_message()}")
      policy.Inconsistent(problem) => bad_input("{file}: {problem.message}")
    }
  }
}

fn read_transcript(file: cli.File) -> List<Attempt> {
  text = read_text(file)
  transcript.read(text) catch e { fail bad_input("{file}: {e}") }
}

fn run(options: Options) {
  // What it writes is the report of the evaluation of what it read, and success means that it did.
  claim before io.write_stdout(text) {
    any evaluation.evaluate(_, _) returned evaluated { text == report.report(evaluated) }
  }

  claim before evaluation.evaluate(given_rules, given_attempts) {
    (any read_policy(_) returned found { identical(found, given_rules) })
      and any read_transcript(_) returned found { found == given_attempts }
  }

  claim if succeeds {
    io.write_stdout returned _ and io.write_stdout.calls.size == 1
  }

  rules = read_policy(options.policy)
  attempts = read_transcript(options.transcript)
  books = evaluation.evaluate(rules, attempts) catch e {
    fail match e {
      admission.UnknownCalendar(unknown) => bad_input(
        "{unknown.attempt.title()}: the policy has no ratio for the calendar \"{unknown.attempt.calendar}\""
      )
      admission.UnknownPetition(unknown) => bad_input(
        "{unknown.attempt.title()}: the petition names \"{unknown.attempt.petition}\", which isn't a requirement"
      )
      admission.Duplicate(duplicate) => bad_input(
        "{duplicate.attempt.title()} has two rows for {duplicate.attempt.term}, so put the credit on one row or remove the copy"
      )
      evaluation.CrossedLimits(crossed) => bad_input(
        "the limits \"{crossed.one}\" and \"{crossed.other}\" are both exceeded, and cover some but not all of each other's courses, which isn't handled"
      )
      evaluation.BadRouting(bad) => Failure {
        trouble: :bad_routing,
        message: "the matching went wrong, so it isn't shown: {bad.reason}",
      }
    }
  }

  io.write_stdout(report.report(books)) catch e {
    fail Failure { trouble: :lost_output, message: "the report is incomplete: {e}" }
  }
}

fn main() -> u8 {
  options = cli.read<Options>("credit-matcher") catch e { return cli.report(e) }
  run(options) catch failure {
    message = system.unquoted_line(failure.message)
    return io.report(failure.trouble.exit_code, "credit-matcher: {message}")
  }

  0
}
