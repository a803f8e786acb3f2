// A student's transcript, as a CSV file with a row for each attempt at a course.
import csv
import time
import ./fraction { Fraction }
import ./naming { CatalogName, Grade, Name, key }

pub data Attempt {
  college: CatalogName,
  course: CatalogName,
  term: time.YearMonth,
  calendar: Name,
  credits: Fraction,    // as the college that taught the course counts them
  grade: Grade,         // blank for a course that's still in progress
  petition: Text = "",  // a requirement that this row alone is approved for, or blank
}

Attempt is csv.Csv

// A transcript that could be read in more than one way.
pub type Ambiguity = open_quote(line: Int) | two_headings(column: Text)

pub Ambiguity is Shown {
  fn text(self) -> Text {
    match self {
      :open_quote(line) =>
        "a quoted cell runs past the end of line {line}, and a row has to be one line"
      :two_headings(column) => "two headings name the column \"{column}\""
    }
  }
}

pub fn read(text: Str) -> List<Attempt> {
  check_quotes(text)
  csv.decode<Attempt>(with_plain_headings(text), ',', csv.RecordOptions {
    allow_missing: ["petition"],
    trim_cells: true,
  })
}

// Fails if a quoted cell runs past the end of its line, or past a lone CR, which looks like one.
fn check_quotes(text: Str) {
  for at, line in text.lines() {
    rows = csv.rows(line, ',') catch e {
      if e.kind is :unclosed_quote { fail Ambiguity.open_quote(at + 1) }
      fail csv.ParseError { ..e, line: at + 1 }
    }

    if rows.any(row => row.any(cell => cell.has('\r'))) { fail Ambiguity.open_quote(at + 1) }
  }
}

// Respells each heading that names one of an Attempt's columns, so that "Petition" is "petition".
fn with_plain_headings(text: Str) -> Text {
  var header = csv.reader(text, ','), changes = List<csv.Change>()
  if not header.next() { return text }

  for column in csv.column_names<Attempt>() {
    at = header.row.find_where(heading => key(heading) == column) else continue
    if header.row[at + 1..].any(heading => key(heading) == column) {
      fail Ambiguity.two_headings(column)
    }

    changes.push(:set(header.row_number, at, column))
  }

  csv.with_changes(text, csv.Writer.for_programs(','), changes)
}

pub fn Attempt.title(self) -> Text { "{@college} {@course}" }

pub fn Attempt.has_petition(self) -> Bool { Name.of(@petition) is not none }
