// Worlds of whole courses that each fit many goals, against a model that deals out their sizes.
import random
import ./scoring { expect_totals, merit }
import /src/worlds { Class, Goal, World, enrolled }

// The sizes of the courses that each goal gets.
type Deal = List<List<Int>>

fn totals_of(world: World, deal: Deal) -> List<Int> {
  var totals = List.filled(world.goals.size, 0)
  for goal, hand in deal { totals[goal] = min(hand.sum(), world.goals[goal].parts) }
  totals
}

// Every way to take some of these sizes, which are sorted, without going on once there's enough.
// Each is what's taken, and what's left.
fn hands(sizes: [Int], enough: Int) -> Set<(List<Int>, List<Int>)> {
  var ways = Set.of([(List<Int>(), List<Int>())])
  for size in sizes {
    var more = Set<(List<Int>, List<Int>)>()
    for (taken, left) in ways {
      more.add((taken, left + [size]))
      if taken.sum() < enough { more.add((taken + [size], left)) }
    }

    ways = more
  }

  ways
}

// The best deal of whole courses, if each fits every goal. Only their sizes matter then, so of the
// deals that leave the same sizes for the later goals, it only keeps the best.
fn best_deal(world: World) -> Deal {
  sizes = List.filled_by(world.classes.size, at => at).flat_map(at => world.counted(at))
  var by_left = Map.of_pairs([(sizes.sorted(), List<List<Int>>())])
  for goal in world.goals {
    var alike = Map<List<Int>, List<Deal>>()
    for stock, deal in by_left {
      for (hand, left) in hands(stock, goal.parts) {
        alike.get_or_insert(left, []).push(deal + [hand])
      }
    }

    by_left = Map.of(alike.entry_list(), entry => (entry.key, best_among(world, entry.value)))
  }

  best_among(world, by_left.values())
}

fn best_among(world: World, deals: [Deal]) -> Deal {
  deals.max_by(deal => merit(world, totals_of(world, deal))) else panic("there's a deal")
}

// A world of 20 to 30 whole courses that each fit most of the goals, and its best totals. Those are
// worked out as if each course fitted every goal. Then each loses some goals that the best deal
// didn't use it for, which can't change what's best.
fn crowded_world(edit rng: random.Rng) -> (World, List<Int>) {
  all_goals = List.filled_by(rng.between(6, 9), goal => goal)
  classes =
    List.filled(rng.between(20, 30), Class { toward: all_goals, may_split: false, times: 1 })
  sizes = rng.sample([6, 8, 9, 10, 12], 3)
  average = sizes.sum() * classes.size / (sizes.size * all_goals.size)
  goals = all_goals.map(_ => {
    Goal { parts: rng.between(average * 2 / 3, average * 3 / 2), waivable: rng.below(4) }
  })

  var world = enrolled(edit rng, goals, classes, sizes)
  var deal = best_deal(world)
  best = totals_of(world, deal)
  for at in 0..world.classes.size {
    [size] = world.counted(at) else panic("each class counts once")
    var toward = rng.sample(all_goals, rng.between(3, 6))
    for goal in all_goals {
      place = deal[goal].find(size) else continue
      _ = deal[goal].remove(place)
      toward.push_unique(goal)
      break
    }

    world.classes[at].toward = toward
  }

  (world, best)
}

// The time limit is part of this test. Its seeds are fixed, since no search is quick on every
// world.
test "courses that each fit many requirements get their best matching in seconds" {
  set_time_limit(60s)
  var rng = random.new(u64(each(0..40)))
  (world, best) = crowded_world(edit rng)
  expect_totals(world, best)
}
