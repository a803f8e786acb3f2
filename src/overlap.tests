import random
import ./evaluation
import ./samples { opened, policy_limited_by }
import ./worlds { Class, Goal, enrolled }

// Whether a limit on Cascade crosses one on passes, if each allows this much, and the transcript
// has these rows. Each row has 3 credits.
fn crosses(cascade: Int, passes: Int, rows: [Str]) -> Bool {
  policy = policy_limited_by("""
    \{"name": "All", "credits": 1},
    \{"name": "Cascade", "credits": {cascade}, "colleges": ["Cascade"]},
    \{"name": "Pass/fail", "credits": {passes}, "grades": ["P"]}
    """)
  found = find_crossing(opened(policy, rows)) else return false
  expect found == Crossing { one: 1, other: 2 }
  true
}

const both = "Cascade,ENGL 111,2024-09,semester,3,P"
const only_cascade = "Cascade,MATH 151,2024-09,semester,3,A"
const only_pass = "Lakeside,PED 100,2024-09,semester,3,P"

test "limits that cross only matter if both are exceeded" {
  expect crosses(5, 5, [both, only_cascade, only_pass])
  expect not crosses(6, 5, [both, only_cascade, only_pass])
  expect not crosses(5, 6, [both, only_cascade, only_pass])
}

test "limits don't cross if they're apart, alike, or one inside the other" {
  expect not crosses(0, 0, [only_cascade, only_pass])
  expect not crosses(0, 0, [both])
  expect not crosses(0, 0, [both, each(only_cascade, only_pass)])
}

test "a refused attempt can't make limits cross" {
  unlisted = "Lakeside,WELD 100,2024-09,semester,3,P"
  repeat = "Cascade,MATH 151,2025-01,semester,3,P"
  expect not crosses(0, 0, [both, only_cascade, unlisted])
  expect not crosses(0, 0, [repeat, only_cascade, only_pass])
}

test "no overlap stops the run, except where two exceeded limits cross" (seed: u64) {
  classes = List.filled(8, Class { toward: [0], may_split: false, times: 1 })
  var rng = random.new(seed)
  for _ in 0..5 {
    var world = enrolled(edit rng, [Goal { parts: 9, waivable: 0 }], classes, [1, 2, 3])
    world.draw_caps(edit rng)
    if world.has_crossing() {
      expect world.evaluated() fails evaluation.CrossedLimits { .. }
    } else {
      expect world.evaluated() succeeds
    }
  }
}
