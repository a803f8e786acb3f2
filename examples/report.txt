Satisfied
  Requirement  Needs  Applied       Waived
  Humanities   3      3
  Writing      3      3
  Calculus     10     10
  Arts         3      2 2/3 (2.67)  1/3 (0.33)

Remaining
  Requirement  Needs  Applied  Short by
  Lab science  9      8        1

Where rounding each course would mislead
  Requirement  Rounded to     Looks like     Effect
  Calculus     2 places       9.99 of 10.00  invents a gap
  Lab science  whole credits  9 of 9         hides a gap of 1
  Arts         whole credits  3 of 3         hides a gap of 1/3

Courses
  Course            Term     Grade  Earned         Converted     Where it went
  Cascade ENGL 111  2024-09  A-     4 1/2 quarter  3             3 to Writing
  Cascade MATH 151  2024-09  B      5 quarter      3 1/3 (3.33)  3 1/3 to Calculus
  Cascade CHEM 161  2024-09  B+     4 quarter      2 2/3 (2.67)  2 2/3 to Lab science
  Cascade PHIL 101  2025-01  B      5 quarter      3 1/3 (3.33)  3 to Humanities; 1/3 elective
  Cascade MATH 152  2025-01  C+     5 quarter      3 1/3 (3.33)  3 1/3 to Calculus
  Cascade CHEM 162  2025-01  B      4 quarter      2 2/3 (2.67)  2 2/3 to Lab science
  Cascade MATH 153  2025-04  D      5 quarter      3 1/3 (3.33)  refused: grade isn't accepted
  Cascade CHEM 163  2025-04  A      4 quarter      2 2/3 (2.67)  2 2/3 to Lab science
  Cascade MUSC 140  2025-04  A      4 quarter      2 2/3 (2.67)  2 2/3 to Arts
  Cascade MATH 153  2025-09  B-     5 quarter      3 1/3 (3.33)  3 1/3 to Calculus
  Cascade WELD 100  2025-09  A      2 quarter      1 1/3 (1.33)  refused: no approved equivalent
  Lakeside PED 100  2026-01  P      1 semester     1             1 elective
  Lakeside PHI 100  2026-01  C      3 semester     3             refused: repeat of a course that already counts

Totals
  Converted       Applied         Elective      Refused
  35 2/3 (35.67)  26 2/3 (26.67)  1 1/3 (1.33)  7 2/3 (7.67)
