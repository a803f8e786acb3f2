// Waivers of small gaps.
import server/scenarios
import /src/main { expect_report, expect_stop }
import /src/samples { policy_of, transcript_of }

test "a requirement's own max_waiver overrides the policy's, up or down" with scenarios {
  rules = policy_of("""
    "max_waiver": "1/3",
    "requirements": [
      \{"name": "Writing", "credits": 3, "max_waiver": 0},
      \{"name": "Arts", "credits": 3},
      \{"name": "Lab science", "credits": 4, "max_waiver": "2/3"}
    ],
    "equivalents": [
      \{"college": "Cascade", "course": "ENGL 111", "toward": ["Writing"]},
      \{"college": "Cascade", "course": "MUSC 140", "toward": ["Arts"]},
      \{"college": "Cascade", "course": "CHEM 161", "toward": ["Lab science"]}
    ]
    """)
  rows = transcript_of([
    "Cascade,ENGL 111,2024-09,semester,2.96,A",
    "Cascade,MUSC 140,2025-01,quarter,4,A",
    "Cascade,CHEM 161,2025-01,quarter,5,B",
  ])
  expect_report(rules, rows, """
    Satisfied
      Requirement  Needs  Applied       Waived
      Arts         3      2 2/3 (2.67)  1/3 (0.33)
      Lab science  4      3 1/3 (3.33)  2/3 (0.67)

    Remaining
      Requirement  Needs  Applied         Short by
      Writing      3      2 24/25 (2.96)  1/25 (0.04)

    Where rounding each course would mislead
      Requirement  Rounded to     Looks like  Effect
      Writing      1 place        3.0 of 3.0  hides a gap of 1/25
      Arts         whole credits  3 of 3      hides a gap of 1/3

    Courses
      Course            Term     Grade  Earned            Converted       Where it went
      Cascade ENGL 111  2024-09  A      2 24/25 semester  2 24/25 (2.96)  2 24/25 to Writing
      Cascade MUSC 140  2025-01  A      4 quarter         2 2/3 (2.67)    2 2/3 to Arts
      Cascade CHEM 161  2025-01  B      5 quarter         3 1/3 (3.33)    3 1/3 to Lab science

    Totals
      Converted       Applied         Elective  Refused
      8 24/25 (8.96)  8 24/25 (8.96)  0         0
    """)
}

test "a max_waiver that could cover a whole requirement stops the run" with scenarios {
  rules = policy_of("""
    "max_waiver": 1,
    "requirements": [\{"name": "Writing", "credits": 3}, \{"name": "Fitness", "credits": 1}],
    "equivalents": [\{"college": "Cascade", "course": "ENGL 111", "toward": ["Writing"]}]
    """)
  rows = transcript_of(["Cascade,ENGL 111,2024-09,semester,3,A"])
  expect_stop(
    rules,
    rows,
    `policy: all of "Fitness" could be waived, so give it a smaller max_waiver`,
  )
}
