// What the tests of the matching share. Each other file has one kind of world, works out the best
// total for each goal with none of the program's code, and expects the program to reach those.
import /src/verdict { Verdict, judge }
import /src/worlds { World }

// Of two outcomes, the one with the greater merit is the better.
pub fn merit(world: World, totals: [Int]) -> List<Int> {
  var satisfied = List<Int>(), met = List<Int>(), if_satisfied = List<Int>()
  for at, goal in world.goals {
    is_satisfied = goal.parts - totals[at] <= goal.waivable
    satisfied.push(if is_satisfied { 1 } else { 0 })
    met.push(if totals[at] == goal.parts { 1 } else { 0 })
    if_satisfied.push(if is_satisfied { totals[at] } else { 0 })
  }

  satisfied + met + if_satisfied + totals
}

pub fn best_of(world: World, outcomes: [List<Int>]) -> List<Int> {
  outcomes.max_by(totals => merit(world, totals)) else panic("handing out nothing is an outcome")
}

// Evaluates the world, and expects each goal to get this total, and the verdict that goes with it.
pub fn expect_totals(world: World, totals: [Int]) {
  books = world.evaluated()
  expect books.standings.map(standing => world.parts_of(books, standing.applied)) == totals

  for at, goal in world.goals {
    gap = goal.parts - totals[at]
    expected: Verdict = if gap == 0 {
      :met
    } else if gap <= goal.waivable {
      :waived
    } else {
      :short
    }

    expect judge(books, at) == expected
  }
}
