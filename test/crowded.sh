#!/bin/sh
# Runs the built program, $PROGRAM, on two years of quarter courses that may not be split. Each fits
# several of seven requirements, and there's nearly enough credit for all.
set -eu
. "$(dirname "$0")/student.sh"

fields='"calendars": {"q": "2/3"}, "accepted_grades": ["A"], "max_waiver": 1'

write_student "$fields" '12 12 9 12 9 6 9' '
  q3A:abcdef q5A:acdfg q5A:cdeg q5A:abcdef q3A:cdf q5A:aceg q5A:abcdeg q3A:abe q5A:bcf q3A:bcfg
  q5A:abdef q5A:cdg q3A:ceg q5A:abeg q3A:cdeg q3A:adefg q5A:abcdg q3A:aceg q5A:abcdg q5A:adeg
  q3A:abeg q4A:abdeg q5A:bcdefg q3A:acdefg'
expect_standings_within 60 <<'END'
Satisfied
  Requirement  Needs  Applied       Waived
  a            12     12
  b            12     12
  c            9      8 2/3 (8.67)  1/3 (0.33)
  d            12     12
  e            9      8             1
  f            6      5 1/3 (5.33)  2/3 (0.67)
  g            9      8             1
Remaining
  none
END
