// Compares the evaluation with a slow model, which tries every way of handing out the credit. The
// model counts in thirds of a credit, and uses none of the program's code.
import random
import ./evaluation
import ./policy { Policy }
import ./samples { transcript_of }
import ./transcript
import ./verdict { judge }

data Goal { thirds: Int, waivable_thirds: Int }
data Class { thirds: Int, toward: List<Int>, may_split: Bool }
data World { goals: List<Goal>, classes: List<Class> }

fn random_world(edit rng: random.Rng) -> World {
  var world = World { goals: [], classes: [] }
  for _ in 0..2 + rng.below(3) {
    thirds = 2 + rng.below(8)
    world.goals.push(Goal { thirds, waivable_thirds: rng.below(min(thirds, 3)) })
  }

  splits_in_three = rng.below(4)
  for _ in 0..1 + rng.below(7) {
    var toward = List<Int>()
    for goal in 0..world.goals.size {
      if rng.below(5) < 3 { toward.push(goal) }
    }

    may_split = rng.below(3) < splits_in_three
    world.classes.push(Class { thirds: 1 + rng.below(6), toward, may_split })
  }

  world
}

// Every set of totals that one more indivisible lump of credit could lead to.
fn with_lump(world: World, outcomes: Set<List<Int>>, thirds: Int, toward: [Int]) -> Set<List<Int>> {
  var more = copy outcomes
  for totals in outcomes {
    for goal in toward {
      var next = copy totals
      next[goal] = min(totals[goal] + thirds, world.goals[goal].thirds)
      more.add(next)
    }
  }

  more
}

// Of two outcomes, the one with the greater merit is the better.
fn merit(world: World, totals: [Int]) -> List<Int> {
  var satisfied = List<Int>(), met = List<Int>(), if_satisfied = List<Int>()
  for at, goal in world.goals {
    is_satisfied = goal.thirds - totals[at] <= goal.waivable_thirds
    satisfied.push(if is_satisfied { 1 } else { 0 })
    met.push(if totals[at] == goal.thirds { 1 } else { 0 })
    if_satisfied.push(if is_satisfied { totals[at] } else { 0 })
  }

  satisfied + met + if_satisfied + totals
}

fn expected(world: World) -> List<Text> {
  var outcomes = Set.of([List.filled(world.goals.size, 0)])
  for class in world.classes {
    (lumps, thirds) = if class.may_split { (class.thirds, 1) } else { (1, class.thirds) }
    for _ in 0..lumps { outcomes = with_lump(world, outcomes, thirds, class.toward) }
  }

  all = outcomes.keys()
  best = all.max_by(totals => merit(world, totals)) else panic("handing out nothing is an outcome")
  List.filled_by(world.goals.size, at => {
    gap = world.goals[at].thirds - best[at]
    verdict = if gap == 0 {
      "met"
    } else if gap <= world.goals[at].waivable_thirds {
      "waived"
    } else {
      "short"
    }

    "{best[at]} {verdict}"
  })
}

fn policy_json(world: World) -> Text {
  requirements = List.filled_by(world.goals.size, at => {
    goal = world.goals[at]
    "\{\"name\": \"R{at}\", \"credits\": \"{goal.thirds}/3\", \"max_waiver\": \"{goal.waivable_thirds}/3\"}"
  })

  equivalents = List.filled_by(world.classes.size, at => {
    class = world.classes[at]
    toward = class.toward.map(goal => "\"R{goal}\"").join(", ")
    "\{\"college\": \"X\", \"course\": \"C{at}\", \"toward\": [{toward}], \"may_split\": {class.may_split}}"
  })

  """
    \{
      "calendars": \{"quarter": "2/3"}, "accepted_grades": ["A"],
      "requirements": [{requirements.join(", ")}], "equivalents": [{equivalents.join(", ")}]
    }
    """
}

fn actual(world: World) -> List<Text> {
  rows = List.filled_by(world.classes.size, at => {
    "X,C{at},2025-01,quarter,{world.classes[at].thirds}/2,A"
  })

  attempts = transcript.read(transcript_of(rows.map(row => row[..])))
  books = evaluation.evaluate(Policy.read(policy_json(world)), attempts)
  List.filled_by(world.goals.size, at => {
    applied = books.standings[at].applied.to_u64() else panic("it's small")
    parts_per_credit = books.scale.parts_per_credit.to_u64() else panic("it's small")
    expect applied * 3 % parts_per_credit == 0
    "{applied * 3 / parts_per_credit} {judge(books, at).name}"
  })
}

test "no other way of handing out the credit is better" (seed: u64) {
  var rng = random.new(seed)
  for _ in 0..10 {
    world = random_world(edit rng)
    expect actual(world) == expected(world)
  }
}
