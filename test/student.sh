# Helpers for the scripts that time the built program, $PROGRAM, on one student's whole courses.

# Writes the files `policy` and `transcript`. It takes:
# 1. The policy's fields, other than its requirements and equivalents.
# 2. What each requirement needs. They're named a, b, c and so on.
# 3. The courses. `q4.5A:be` is 4.5 credits on the calendar q, with an A, and fits b and e.
write_student() {
  echo $3 | FIELDS=$1 awk -v needs="$2" '{
    printf "{%s, \"requirements\": [\n", ENVIRON["FIELDS"]
    count = split(needs, need)
    for (r = 0; r < count; r++) {
      name = substr("abcdefghijklmnopqrstuvwxyz", r + 1, 1)
      printf "%s{\"name\": \"%s\", \"credits\": %d}\n", r ? "," : "", name, need[r + 1]
    }
    printf "], \"equivalents\": [\n"
    print "college,course,term,calendar,credits,grade" > "transcript"
    for (c = 0; c < NF; c++) {
      split($(c + 1), course, ":")
      gsub(/./, ",\"&\"", course[2])
      printf "%s{\"college\": \"X\", \"course\": \"C%d\", ", c ? "," : "", c
      printf "\"toward\": [%s]}\n", substr(course[2], 2)
      sub(/[0-9.]+/, ",&,", course[1])
      printf "X,C%d,2025-01,%s\n", c, course[1] > "transcript"
    }
    print "]}"
  }' > policy
}

# Expects a report on those files within $1 seconds, whose first two tables are on standard input.
expect_standings_within() {
  timeout "$1" "$PROGRAM" policy transcript > report || { echo "there's no report within $1 s"; exit 1; }
  sed '/^Where rounding/,$d; /^$/d' report > standings
  diff - standings
}
