#!/bin/sh
# Runs the built program, $PROGRAM, on two students for 120-credit degrees. They have whole courses
# from three calendars, at decimal ratios, and more credit with a P than the limit allows.
set -eu
. "$(dirname "$0")/student.sh"

fields='"calendars": {"s": 1, "q": 0.667, "t": 0.833}, "accepted_grades": ["A", "P"],
  "limits": [{"name": "Pass/fail", "credits": 12, "grades": ["P"]}]'

write_student "$fields" '12 3 3 24 78' '
  q1A:abcde s3A:ce q4A:cde q5P:abe s1A:be t3A:ace t4A:cde s1A:ce t3A:be t4A:be q1A:cde s2A:ade
  s2A:ade t3A:bce s1A:abce q4A:abde q4A:bde t1A:ce q1A:be q2A:abde q5A:be q3A:abe q4A:abcde t4P:be
  q4.5A:acde q4A:acde q2A:ace q2A:abcde q3A:ae q4P:bce t4A:be s1A:abce q4A:abcde t4A:abce t3A:abde
  q4A:bcde t5A:ade q2A:bcde q5A:abde s3P:abce q1A:abcde t5A:bde t3A:abde q4.5A:be s4A:abce s3A:bde
  q4.5P:acde q2A:ade s3A:bde t4A:be q4A:bde s2A:bcde q5P:abde'
expect_standings_within 10 <<'END'
Satisfied
  Requirement  Needs  Applied  Waived
  a            12     12
  b            3      3
  c            3      3
  d            24     24
  e            78     78
Remaining
  none
END

# The limit lets this one keep only 118.8415 credits.
write_student "$fields" '9 8 9 30 64' '
  s3A:ade q5P:abcde t4.5A:bcde s3A:abce q5A:ade q3A:abce t5A:bcde s3A:cde t4A:be q1A:abce t4A:be
  q5A:acde q2P:abcde s4A:cde q5P:ace q5A:bcde q4A:abcde q1A:ae q4.5A:acde s3A:ace t5P:abce q2A:abcde
  t4.5A:ade q2A:ade s1A:abcde t5A:abcde s4A:bde s2P:bcde t3A:bde q4.5P:bcde q5A:cde q1A:be q3A:abcde
  q3A:abe s1A:abcde t5A:abce q4A:acde t3A:bcde q5A:abcde q4A:acde s3A:abce s1A:ade q5A:ae t5P:ade
  t5A:bcde q5A:abcde'
expect_standings_within 10 <<'END'
Satisfied
  Requirement  Needs  Applied  Waived
  a            9      9
  b            8      8
  c            9      9
  d            30     30
Remaining
  Requirement  Needs  Applied               Short by
  e            64     62 1683/2000 (62.84)  1 317/2000 (1.16)
END
