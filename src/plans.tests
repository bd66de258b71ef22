import random
import ./changes { PlaceKind }
import ./memory { Mark }
import ./program { Site }

fn change(index: Size, mark: Mark, cost: Int, kind: PlaceKind = :statement) -> Change {
  Change { place: Place { site: Site { thread: 0, index }, kind }, mark, cost }
}

fn solve(needs: [Need], units: Size = 1_000_000) -> List<Change>? {
  var budget = Budget(units)
  cheapest(needs, edit budget)?.changes
}

test "the lowest cost wins, and then the fewest changes" {
  (a, b) = (change(0, :acquire, 1), change(1, :acquire, 1))
  (fence, dearer) = (change(2, :acquire, 2), change(2, :acq_rel, 3))
  expect solve([[a, dearer], [b, dearer]]) == [a, b]
  expect solve([[a, fence], [b, fence]]) == [fence]
}

test "a tie goes to the earlier place, with a fence ahead of its access, and then the earlier mark" {
  (acquire, release) = (change(1, :acquire, 2), change(1, :release, 2))
  fence = change(1, :full, 2, kind: :gap)
  expect solve([[release, change(2, :acquire, 2)]]) == [release]
  expect solve([[fence, acquire]]) == [fence]
  expect solve([[acquire, release]]) == [acquire]
}

test "a place gets only one change" {
  expect solve([[change(0, :acquire, 1)], [change(0, :release, 1)]]) is none
}

test "ties don't multiply the work" {
  needs = List.filled_by(20, group => List.filled_by(10, at => change(group * 10 + at, :full, 4)))
  expect solve(needs, 10_000) == needs.map(need => need[0])
  expect solve(needs, 100) fails budget.OutOfBudget {}
}

test "no plan that meets the needs is better than the one that's found" (seed: u64) {
  var rng = random.new(seed)
  places = List.filled_by(5, index => {
    [Mark.acquire, :release, :acq_rel].map(mark => change(index, mark, 1 + rng.below(3)))
  })

  needs = List.filled_by(rng.below(7), _ => places.join([]).filter(_ => rng.below(4) == 0))
  var every_plan: List<Plan> = [Plan {}]
  for choices in places {
    every_plan += every_plan.flat_map(plan => choices.map(each => Plan {
      changes: plan.changes + [each],
    }))
  }

  enough = every_plan.filter(plan => needs.all(need => need.any(each => plan.changes.has(each))))
  expect solve(needs) == enough.min_by(plan => plan.rank())?.changes
}
