#!/bin/sh
# Runs the built program, $PROGRAM, on transcripts that are longer than any student's.
set -eu

# Writes a ring of requirements that each need 10 credits. Each has three 5-credit quarter courses,
# which also count toward the next requirement, so there's exactly enough credit for all.
write_ring() {
  awk -v size="$1" -v may_split="$2" 'BEGIN {
    printf "{\"calendars\": {\"quarter\": \"2/3\"}, \"accepted_grades\": [\"A\"],\n"
    printf "\"may_split\": %s, \"requirements\": [\n", may_split
    for (r = 0; r < size; r++) printf "%s{\"name\": \"R%d\", \"credits\": 10}\n", r ? "," : "", r
    printf "], \"equivalents\": [\n"
    print "college,course,term,calendar,credits,grade" > "transcript"
    for (c = 0; c < 3 * size; c++) {
      printf "%s{\"college\": \"X\", \"course\": \"C%d\", ", c ? "," : "", c
      printf "\"toward\": [\"R%d\", \"R%d\"]}\n", c % size, (c + 1) % size
      printf "X,C%d,2025-01,quarter,5,A\n", c > "transcript"
    }
    print "]}"
  }' > policy
}

expect_line() {
  tr -s ' ' < report | grep -qxF " $1" || { echo "the report has no line '$1'"; exit 1; }
}

for may_split in true false; do
  write_ring 200 $may_split
  "$PROGRAM" policy transcript > report
  expect_line '2000 2000 0 0'

  # With the last course a tenth of a credit less, the last requirement is short by exactly 1/15.
  sed '$s/,5,A/,4.9,A/' transcript > shorter
  "$PROGRAM" policy shorter > report
  expect_line 'R199 10 9 14/15 (9.93) 1/15 (0.07)'

  # With room for a thousandth of a credit less than all, that's just what the last one lacks.
  sed '1s/^{/{"limits": [{"name": "All", "credits": 1999.999}], /' policy > limited
  "$PROGRAM" limited transcript > report
  expect_line 'R199 10 9 999/1000 (10.00) 1/1000 (0.00)'
  expect_line '2000 1999 999/1000 (2000.00) 0 1/1000 (0.00)'

  # With each course listed only for the next requirement, and a petition for its own, the ring is
  # the same.
  sed 's/\["R[0-9]*", /[/' policy > narrow
  awk 'NR == 1 { print $0 ",petition"; next } { print $0 ",R" (NR - 2) % 200 }' shorter > petitions
  "$PROGRAM" narrow petitions > report
  expect_line 'R199 10 9 14/15 (9.93) 1/15 (0.07)'

  # With no equivalents at all, every course goes by its petition.
  sed '/"toward"/d' policy > bare
  "$PROGRAM" bare petitions > report
  expect_line 'R199 10 9 14/15 (9.93) 1/15 (0.07)'
  test "$(grep -c '(by petition)$' report)" = 600
done
