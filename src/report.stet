// Prints what's satisfied, what remains and where each course went.
import big { Nat }
import unicode
import ./admission { Refusal }
import ./ledger { Account, Allowance, Ledger, Standing }
import ./rounding
import ./verdict { judge }

const display_places = 2

// One part of the report, before its columns are lined up.
data Section { title: Text, headings: List<Text>, rows: List<List<Text>> }

pub fn report(books: Ledger) -> Text {
  proved require books.is_settled()

  sections(books).map(print).join("\n")
}

fn sections(books: Ledger) -> List<Section> {
  proved require books.is_settled()
  claim result.size == if books.allowances.is_empty() { 5 } else { 6 }

  // **Each requirement once,** in the policy's order, and in the section that its exact gap calls
  // for.
  claim result[0].title == "Satisfied"
    and result[0].headings == ["Requirement", "Needs", "Applied", "Waived"]
    and lists(books, result[0].rows, books.standings.filter(standing => is_satisfied(standing)))
  claim result[1].title == "Remaining"
    and result[1].headings == ["Requirement", "Needs", "Applied", "Short by"]
    and lists(books, result[1].rows, books.standings.filter(standing => not is_satisfied(standing)))

  // **Every waiver is shown,** beside its requirement's name.
  claim every standing in books.standings {
    if 0 < standing.gap.value() <= standing.waivable.value() {
      any row in result[0].rows {
        row.size == 4
          and row[0] == standing.requirement.name
          and row[3] == with_decimal(books, standing.gap)
      }
    }
  }

  // **Each course once,** in the transcript's order, with its converted credit and where that went.
  claim result[3].headings[4..] == ["Converted", "Where it went"]
    and lists_courses(books, result[3].rows)

  // **Each limit once,** in the policy's order, if it has any.
  claim if not books.allowances.is_empty() {
    result[4].title == "Limits"
      and result[4].headings == ["Limit", "Allows", "Offered", "Kept", "Room left"]
      and result[4].rows.size == books.allowances.size
      and every at, row in result[4].rows { shows_limit(books, row, books.allowances[at]) }
  }

  claim result.last() is some(last)
    and last.headings == ["Converted", "Applied", "Elective", "Refused"]
    and last.rows.size == 1
    and last.rows[0] == totals(books).map(sum => with_decimal(books, sum))

  var satisfied = List<List<Text>>(), remaining = List<List<Text>>()
  for at, standing in books.standings {
    invariant lists(books, satisfied, books.standings[..at].filter(done => is_satisfied(done)))
    invariant lists(books, remaining, books.standings[..at].filter(done => not is_satisfied(done)))

    match judge(books, at) {
      :met | :waived => satisfied.push(requirement_row(books, standing))
      :short => remaining.push(requirement_row(books, standing))
    }
  }

  var all: List<Section> = [
    Section {
      title: "Satisfied",
      headings: ["Requirement", "Needs", "Applied", "Waived"],
      rows: satisfied,
    },
    Section {
      title: "Remaining",
      headings: ["Requirement", "Needs", "Applied", "Short by"],
      rows: remaining,
    },
    Section {
      title: "Where rounding each course would mislead",
      headings: ["Requirement", "Rounded to", "Looks like", "Effect"],
      rows: rounding_rows(books),
    },
    Section {
      title: "Courses",
      headings: ["Course", "Term", "Grade", "Earned", "Converted", "Where it went"],
      rows: course_rows(books),
    },
  ]
  if not books.allowances.is_empty() {
    all.push(Section {
      title: "Limits",
      headings: ["Limit", "Allows", "Offered", "Kept", "Room left"],
      rows: books.allowances.map(allowance => limit_row(books, allowance)),
    })
  }

  all.push(Section {
    title: "Totals",
    headings: ["Converted", "Applied", "Elective", "Refused"],
    rows: [totals(books).map(sum => with_decimal(books, sum))],
  })

  all
}

// format_table also replaces any control characters in the names that the files gave.
fn print(section: Section) -> Text {
  if section.rows.is_empty() { return "{section.title}\n  none\n" }

  var text = "{section.title}\n"
  for line in unicode.format_table([section.headings] + section.rows, []).lines() {
    text.add("  {line}\n")
  }

  text
}

fn exact(books: Ledger, parts: Nat) -> Text { "{books.scale.credits(parts)}" }

// The exact amount always comes first, so that the decimal beside it can't mislead.
fn with_decimal(books: Ledger, parts: Nat) -> Text {
  credits = books.scale.credits(parts)
  if credits.is_whole() { "{credits}" } else { "{credits} ({credits.to_fixed(display_places)})" }
}

// The last cell is the gap, which is what was waived if the requirement is satisfied.
fn requirement_row(books: Ledger, standing: Standing) -> List<Text> {
  claim shows(books, result, standing)

  var row: List<Text> = [
    standing.requirement.name,
    with_decimal(books, standing.required),
    with_decimal(books, standing.applied),
  ]
  if not standing.gap.is_zero() { row.push(with_decimal(books, standing.gap)) }
  row
}

fn rounding_rows(books: Ledger) -> List<List<Text>> {
  var rows = List<List<Text>>()
  for at, standing in books.standings {
    illusion = rounding.find_illusion(books, at, display_places) else continue
    places = illusion.places
    rows.push([
      standing.requirement.name,
      if places == 0 { "whole credits" } else { places.with_noun("place", "places") },
      "{illusion.credits.to_fixed(places)} of {illusion.required.to_fixed(places)}",
      match illusion.effect {
        :hides_gap => "hides a gap of {exact(books, standing.gap)}"
        :invents_gap => "invents a gap"
      },
    ])
  }

  rows
}

fn course_rows(books: Ledger) -> List<List<Text>> {
  proved require books.is_settled()
  claim lists_courses(books, result)

  var rows = List<List<Text>>()
  for course, account in books.accounts {
    // This saves the prover a long search.
    invariant rows.size == course
      and every done in 0..course { shows_course(books, rows[done], done) }

    attempt = account.course.attempt
    rows.push([
      attempt.title(),
      "{attempt.term}",
      attempt.grade,
      "{attempt.credits} {attempt.calendar}",
      with_decimal(books, account.converted),
      where_it_went(books, course),
    ])
  }

  rows
}

// A requirement or a limit is named by its position in the ledger.
type Place = requirement(Size) | elective | refused(Refusal) | over_limit(Size)

data Destination { place: Place, parts: Nat, is_by_petition: Bool = false }

fn destinations(books: Ledger, course: Size) -> List<Destination> {
  require course < books.accounts.size
  proved require books.is_settled()

  spec account = books.accounts[course]

  // **It all adds up.** A course's destinations come to exactly its converted credit.
  claim result.sum(each => each.parts.value()) == account.converted.value()

  // Each place is shown with what the ledger says that it got.
  claim every requirement in 0..books.standings.size {
    sent_to(result, :requirement(requirement))
      == ledger.given_to(books.shares.filter(share => share.course == course), requirement)
  }

  claim sent_to(result, :elective) == account.elective.value()
  claim if account.course.decision is :refused(refusal) {
    result.size == 1 and result[0].place == :refused(refusal)
  } else {
    every each in result { each.place is not :refused(_) }
  }

  // **By petition.** Credit is marked exactly if it goes where the equivalent doesn't list, and
  // then the row's petition names that place.
  claim every each in result {
    if each.place is :requirement(at) and account.course.decision is :accepted(equivalent) {
      if each.is_by_petition {
        account.course.petition == at and not equivalent.toward.has(at)
      } else {
        equivalent.toward.has(at)
      }
    } else {
      not each.is_by_petition
    }
  }

  // What a limit refused comes last, under the limit that the ledger names.
  claim if account.course.decision is :accepted(_) and account.refused.value() > 0 {
    result.last() is some(last)
      and last.parts == account.refused
      and last.place is :over_limit(limit)
      and books.tightest_full_limit(account) == limit
  } else {
    every each in result { each.place is not :over_limit(_) }
  }

  Account { course: admitted, elective, refused, .. } = books.accounts[course]
  listed = match admitted.decision {
    :accepted(equivalent) => equivalent.toward
    :refused(refusal) => return [Destination { place: :refused(refusal), parts: refused }]
  }

  var places = books.shares.filter(share => share.course == course).map(share => {
    Destination {
      place: :requirement(share.requirement),
      parts: share.parts,
      is_by_petition: not listed.has(share.requirement),
    }
  })

  spec applied = places
  prove every requirement in 0..books.standings.size {
    sent_to(applied, :requirement(requirement))
      == ledger.given_to(books.shares.filter(share => share.course == course), requirement)
  }

  if not elective.is_zero() {
    places.push(Destination { place: :elective, parts: elective })
  }

  if not refused.is_zero() {
    limit = books.tightest_full_limit(books.accounts[course])
      else panic("only a full limit refuses accepted credit")
    places.push(Destination { place: :over_limit(limit), parts: refused })
  }

  prove every requirement in 0..books.standings.size {
    sent_to(places, :requirement(requirement)) == sent_to(applied, :requirement(requirement))
  }

  places
}

fn where_it_went(books: Ledger, course: Size) -> Text {
  proved require books.is_settled()

  destinations(books, course)
    .map(destination => {
      amount = exact(books, destination.parts)
      mark = if destination.is_by_petition { " (by petition)" } else { "" }
      match destination.place {
        :requirement(at) => "{amount} to {books.standings[at].requirement.name}{mark}"
        :elective => "{amount} elective"
        :refused(refusal) => "refused: {refusal.reason}"
        :over_limit(at) => "{amount} refused: over the limit for {books.allowances[at].limit.name}"
      }
    })
    .join("; ")
}

fn limit_row(books: Ledger, allowance: Allowance) -> List<Text> {
  claim shows_limit(books, result, allowance)

  [
    allowance.limit.name,
    with_decimal(books, allowance.allows),
    with_decimal(books, allowance.offered),
    with_decimal(books, allowance.kept),
    with_decimal(books, allowance.room),
  ]
}

fn totals(books: Ledger) -> List<Nat> {
  claim result.map(sum => sum.value()) == [
    books.accounts.sum(account => account.converted.value()),
    books.accounts.sum(account => account.applied.value()),
    books.accounts.sum(account => account.elective.value()),
    books.accounts.sum(account => account.refused.value()),
  ]

  [
    total(books, account => account.converted),
    total(books, account => account.applied),
    total(books, account => account.elective),
    total(books, account => account.refused),
  ]
}

fn total(books: Ledger, column: fn(Account) -> Nat) -> Nat {
  claim result.value() == books.accounts.sum(account => column(account).value())

  var sum = Nat.zero()
  for account in books.accounts { sum = sum.add(column(account)) }
  sum
}

spec fn is_satisfied(standing: Standing) -> Bool {
  standing.required.value() - standing.applied.value() <= standing.waivable.value()
}

spec fn shows(books: Ledger, row: [Text], standing: Standing) -> Bool {
  row.size == (if standing.gap.value() > 0 { 4 } else { 3 })
    and row[0] == standing.requirement.name
    and row[1] == with_decimal(books, standing.required)
    and row[2] == with_decimal(books, standing.applied)
    and if row.size == 4 { row[3] == with_decimal(books, standing.gap) }
}

// Whether there's a row for each of these requirements, and no other.
spec fn lists(books: Ledger, rows: [List<Text>], standings: [Standing]) -> Bool {
  rows.size == standings.size
    and every at, standing in standings { shows(books, rows[at], standing) }
}

spec fn shows_course(books: Ledger, row: [Text], course: Int) -> Bool {
  row.size == 6
    and row[0] == books.accounts[course].course.attempt.title()
    and row[4] == with_decimal(books, books.accounts[course].converted)
    and row[5] == where_it_went(books, course)
}

spec fn lists_courses(books: Ledger, rows: [List<Text>]) -> Bool {
  rows.size == books.accounts.size
    and every course, row in rows { shows_course(books, row, course) }
}

spec fn shows_limit(books: Ledger, row: [Text], allowance: Allowance) -> Bool {
  row.size == 5
    and row[0] == allowance.limit.name
    and row[1] == with_decimal(books, allowance.allows)
    and row[2] == with_decimal(books, allowance.offered)
    and row[3] == with_decimal(books, allowance.kept)
    and row[4] == with_decimal(books, allowance.room)
}

spec fn sent_to(destinations: [Destination], place: Place) -> Int {
  destinations.sum(each => if each.place == place { each.parts.value() } else { 0 })
}
