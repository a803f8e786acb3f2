#!/bin/sh
# Runs the built program, $PROGRAM, on two years of quarter courses that may not be split. Each fits
# several of seven requirements, and there's nearly enough credit for all.
set -eu

# Each course's credits, and then the requirements that it fits.
courses='3:012345 5:02356 5:2346 5:012345 3:235 5:0246 5:012346 3:014 5:125 3:1256 5:01345 5:236
  3:246 5:0146 3:2346 3:03456 5:01236 3:0246 5:01236 5:0346 3:0146 4:01346 5:123456 3:023456'

echo $courses | awk '{
  printf "{\"calendars\": {\"quarter\": \"2/3\"}, \"accepted_grades\": [\"A\"],\n"
  printf "\"max_waiver\": 1, \"requirements\": [\n"
  count = split("12 12 9 12 9 6 9", needs)
  for (r = 0; r < count; r++) printf "%s{\"name\": \"R%d\", \"credits\": %d}\n", r ? "," : "", r, needs[r + 1]
  printf "], \"equivalents\": [\n"
  print "college,course,term,calendar,credits,grade" > "transcript"
  for (c = 0; c < NF; c++) {
    split($(c + 1), course, ":")
    gsub(/./, ",\"R&\"", course[2])
    printf "%s{\"college\": \"X\", \"course\": \"C%d\", ", c ? "," : "", c
    printf "\"toward\": [%s]}\n", substr(course[2], 2)
    printf "X,C%d,2025-01,quarter,%d,A\n", c, course[1] > "transcript"
  }
  print "]}"
}' > policy

timeout 60 "$PROGRAM" policy transcript > report || { echo "there's no report within a minute"; exit 1; }

cat > expected <<'END'
Satisfied
  Requirement  Needs  Applied       Waived
  R0           12     12
  R1           12     12
  R2           9      8 2/3 (8.67)  1/3 (0.33)
  R3           12     12
  R4           9      8             1
  R5           6      5 1/3 (5.33)  2/3 (0.67)
  R6           9      8             1
END
sed '/^$/,$d' report | diff expected -
