// Prints what's satisfied, what remains and where each course went.
import big { Nat }
import unicode
import ./ledger { Account, Ledger, Standing }
import ./rounding
import ./verdict { judge }

const display_places = 2

// One part of the report, before its columns are lined up.
data Section { title: Text, headings: List<Text>, rows: List<List<Text>> }

pub fn report(books: Ledger) -> Text { sections(books).map(print).join("\n") }

fn sections(books: Ledger) -> List<Section> {
  claim result.size == 5

  // **Each requirement once,** in the policy's order, and in the section that its exact gap calls
  // for.
  claim result[0].title == "Satisfied"
    and result[0].headings == ["Requirement", "Needs", "Applied", "Waived"]
    and lists(books, result[0].rows, books.standings.filter(standing => is_satisfied(standing)))
  claim result[1].title == "Remaining"
    and result[1].headings == ["Requirement", "Needs", "Applied", "Short by"]
    and lists(books, result[1].rows, books.standings.filter(standing => not is_satisfied(standing)))

  // **Every waiver is shown,** beside its requirement's name.
  claim every standing in books.standings {
    if 0 < standing.gap.value() <= standing.waivable.value() {
      any row in result[0].rows {
        row.size == 4
          and row[0] == standing.requirement.name
          and row[3] == with_decimal(books, standing.gap)
      }
    }
  }

  var satisfied = List<List<Text>>(), remaining = List<List<Text>>()
  for at, standing in books.standings {
    invariant lists(books, satisfied, books.standings[..at].filter(done => is_satisfied(done)))
    invariant lists(books, remaining, books.standings[..at].filter(done => not is_satisfied(done)))

    match judge(books, at) {
      :met | :waived => satisfied.push(requirement_row(books, standing))
      :short => remaining.push(requirement_row(books, standing))
    }
  }

  [
    Section {
      title: "Satisfied",
      headings: ["Requirement", "Needs", "Applied", "Waived"],
      rows: satisfied,
    },
    Section {
      title: "Remaining",
      headings: ["Requirement", "Needs", "Applied", "Short by"],
      rows: remaining,
    },
    Section {
      title: "Where rounding each course would mislead",
      headings: ["Requirement", "Rounded to", "Looks like", "Effect"],
      rows: rounding_rows(books),
    },
    Section {
      title: "Courses",
      headings: ["Course", "Term", "Grade", "Earned", "Converted", "Where it went"],
      rows: course_rows(books),
    },
    Section {
      title: "Totals",
      headings: ["Converted", "Applied", "Elective", "Refused"],
      rows: [totals_row(books)],
    },
  ]
}

// format_table also replaces any control characters in the names that the files gave.
fn print(section: Section) -> Text {
  if section.rows.is_empty() { return "{section.title}\n  none\n" }

  var text = "{section.title}\n"
  for line in unicode.format_table([section.headings] + section.rows, []).lines() {
    text.add("  {line}\n")
  }

  text
}

fn exact(books: Ledger, parts: Nat) -> Text { "{books.scale.credits(parts)}" }

// The exact amount always comes first, so that the decimal beside it can't mislead.
fn with_decimal(books: Ledger, parts: Nat) -> Text {
  credits = books.scale.credits(parts)
  if credits.is_whole() { "{credits}" } else { "{credits} ({credits.to_fixed(display_places)})" }
}

// The last cell is the gap, which is what was waived if the requirement is satisfied.
fn requirement_row(books: Ledger, standing: Standing) -> List<Text> {
  claim shows(books, result, standing)

  var row: List<Text> = [
    standing.requirement.name,
    with_decimal(books, standing.required),
    with_decimal(books, standing.applied),
  ]
  if not standing.gap.is_zero() { row.push(with_decimal(books, standing.gap)) }
  row
}

fn rounding_rows(books: Ledger) -> List<List<Text>> {
  var rows = List<List<Text>>()
  for at, standing in books.standings {
    illusion = rounding.find_illusion(books, at, display_places) else continue
    places = illusion.places
    rows.push([
      standing.requirement.name,
      if places == 0 { "whole credits" } else { places.with_noun("place", "places") },
      "{illusion.credits.to_fixed(places)} of {illusion.required.to_fixed(places)}",
      match illusion.effect {
        :hides_gap => "hides a gap of {exact(books, standing.gap)}"
        :invents_gap => "invents a gap"
      },
    ])
  }

  rows
}

fn course_rows(books: Ledger) -> List<List<Text>> {
  var rows = List<List<Text>>()
  for course, account in books.accounts {
    attempt = account.course.attempt
    rows.push([
      attempt.title(),
      "{attempt.term}",
      attempt.grade,
      "{attempt.credits} {attempt.calendar}",
      with_decimal(books, account.converted),
      destinations(books, course).join("; "),
    ])
  }

  rows
}

fn destinations(books: Ledger, course: Size) -> List<Text> {
  account = books.accounts[course]
  if account.course.decision is :refused(refusal) { return ["refused: {refusal.reason}"] }

  var places = books.shares.filter(share => share.course == course).map(share => {
    "{exact(books, share.parts)} to {books.standings[share.requirement].requirement.name}"
  })

  if not account.elective.is_zero() { places.push("{exact(books, account.elective)} elective") }
  places
}

fn totals_row(books: Ledger) -> List<Text> {
  [
    total(books, account => account.converted),
    total(books, account => account.applied),
    total(books, account => account.elective),
    total(books, account => account.refused),
  ]
}

fn total(books: Ledger, column: fn(Account) -> Nat) -> Text {
  var sum = Nat.zero()
  for account in books.accounts { sum = sum.add(column(account)) }
  with_decimal(books, sum)
}

spec fn is_satisfied(standing: Standing) -> Bool {
  standing.required.value() - standing.applied.value() <= standing.waivable.value()
}

spec fn shows(books: Ledger, row: [Text], standing: Standing) -> Bool {
  row.size == (if standing.gap.value() > 0 { 4 } else { 3 })
    and row[0] == standing.requirement.name
    and row[1] == with_decimal(books, standing.required)
    and row[2] == with_decimal(books, standing.applied)
    and if row.size == 4 { row[3] == with_decimal(books, standing.gap) }
}

// Whether there's a row for each of these requirements, and no other.
spec fn lists(books: Ledger, rows: [List<Text>], standings: [Standing]) -> Bool {
  rows.size == standings.size
    and every at, standing in standings { shows(books, rows[at], standing) }
}
