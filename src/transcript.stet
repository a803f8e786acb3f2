// A student's transcript, as a CSV file with a row for each attempt at a course.
import csv
import time
import ./fraction { Fraction }
import ./policy { CatalogName, Name }

pub data Attempt {
  college: CatalogName,
  course: CatalogName,
  term: time.YearMonth,
  calendar: Name,
  credits: Fraction,    // as the college that taught the course counts them
  grade: Text,          // blank for a course that's still in progress
  petition: Text = "",  // a requirement that this row alone is approved for, or blank
}

Attempt is csv.Csv

pub fn read(text: Str) -> List<Attempt> {
  csv.decode<Attempt>(text, ',', csv.RecordOptions {
    allow_missing: ["petition"],
    trim_cells: true,
  })
}

pub fn Attempt.title(self) -> Text { "{@college} {@course}" }

pub fn Attempt.has_petition(self) -> Bool { Name.of(@petition) is not none }
