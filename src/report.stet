// Prints what's satisfied, what remains and where each course went.
import big { Nat }
import unicode
import ./ledger { Account, Ledger, Standing }
import ./rounding
import ./verdict { judge }

const display_places = 2

pub fn report(books: Ledger) -> Text {
  var satisfied = List<List<Text>>(), remaining = List<List<Text>>()
  for at, standing in books.standings {
    match judge(books, at) {
      :met | :waived => satisfied.push(requirement_row(books, standing))
      :short => remaining.push(requirement_row(books, standing))
    }
  }

  [
    section("Satisfied", ["Requirement", "Needs", "Applied", "Waived"], satisfied),
    section("Remaining", ["Requirement", "Needs", "Applied", "Short by"], remaining),
    section(
      "Where rounding each course would mislead",
      ["Requirement", "Rounded to", "Looks like", "Effect"],
      rounding_rows(books),
    ),
    section(
      "Courses",
      ["Course", "Term", "Grade", "Earned", "Converted", "Where it went"],
      course_rows(books),
    ),
    section("Totals", ["Converted", "Applied", "Elective", "Refused"], [totals_row(books)]),
  ].join("\n")
}

// format_table also replaces any control characters in the names that the files gave.
fn section(title: Str, take headings: List<Text>, rows: [List<Text>]) -> Text {
  if rows.is_empty() { return "{title}\n  none\n" }

  var text = "{title}\n"
  for line in unicode.format_table([headings] + rows, []).lines() { text.add("  {line}\n") }
  text
}

fn exact(books: Ledger, parts: Nat) -> Text { "{books.scale.credits(parts)}" }

// The exact amount always comes first, so that the decimal beside it can't mislead.
fn with_decimal(books: Ledger, parts: Nat) -> Text {
  credits = books.scale.credits(parts)
  if credits.is_whole() { "{credits}" } else { "{credits} ({credits.to_fixed(display_places)})" }
}

// The last cell is the gap, which is what was waived if the requirement is satisfied.
fn requirement_row(books: Ledger, standing: Standing) -> List<Text> {
  var row: List<Text> = [
    standing.requirement.name,
    with_decimal(books, standing.required),
    with_decimal(books, standing.applied),
  ]
  if not standing.gap.is_zero() { row.push(with_decimal(books, standing.gap)) }
  row
}

fn rounding_rows(books: Ledger) -> List<List<Text>> {
  var rows = List<List<Text>>()
  for at, standing in books.standings {
    illusion = rounding.find_illusion(books, at, display_places) else continue
    places = illusion.places
    rows.push([
      standing.requirement.name,
      if places == 0 { "whole credits" } else { places.with_noun("place", "places") },
      "{illusion.credits.to_fixed(places)} of {illusion.required.to_fixed(places)}",
      match illusion.effect {
        :hides_gap => "hides a gap of {exact(books, standing.gap)}"
        :invents_gap => "invents a gap"
      },
    ])
  }

  rows
}

fn course_rows(books: Ledger) -> List<List<Text>> {
  var rows = List<List<Text>>()
  for course, account in books.accounts {
    attempt = account.course.attempt
    rows.push([
      attempt.title(),
      "{attempt.term}",
      attempt.grade,
      "{attempt.credits} {attempt.calendar}",
      with_decimal(books, account.converted),
      destinations(books, course).join("; "),
    ])
  }

  rows
}

fn destinations(books: Ledger, course: Size) -> List<Text> {
  account = books.accounts[course]
  if account.course.decision is :refused(refusal) { return ["refused: {refusal.reason}"] }

  var places = books.shares.filter(share => share.course == course).map(share => {
    "{exact(books, share.parts)} to {books.standings[share.requirement].requirement.name}"
  })

  if not account.elective.is_zero() { places.push("{exact(books, account.elective)} elective") }
  places
}

fn totals_row(books: Ledger) -> List<Text> {
  [
    total(books, account => account.converted),
    total(books, account => account.applied),
    total(books, account => account.elective),
    total(books, account => account.refused),
  ]
}

fn total(books: Ledger, column: fn(Account) -> Nat) -> Text {
  var sum = Nat.zero()
  for account in books.accounts { sum = sum.add(column(account)) }
  with_decimal(books, sum)
}
