// A student's transcript, as a CSV file with a row for each attempt at a course.
import csv
import time
import ./fraction { Fraction }
import ./policy { CatalogName, Name }

pub data Attempt {
  college: CatalogName,
  course: CatalogName,
  term: time.YearMonth,
  calendar: Name,
  credits: Fraction,  // as the college that taught the course counts them
  grade: Text,        // blank for a course that's still in progress
}

Attempt is csv.Csv

pub fn read(text: Str) -> List<Attempt> {
  csv.decode<Attempt>(text, ',', csv.RecordOptions { trim_cells: true })
}

pub fn Attempt.title(self) -> Text { "{@college} {@course}" }
