// Finds the cheapest changes that meet a list of needs.
import ./budget { Budget }
import ./changes { Change, Place, PlaceOrder }
import ./memory { covers }
import ./program { Program }

// At least one of these changes has to be made. They're in the program's order.
pub type Need = List<Change>

// Its changes are in the program's order, with at most one at each place.
pub data Plan { changes: List<Change> = [] }

pub fn Plan.cost(self) -> Int { @changes.sum(change => change.cost) }

pub fn Plan.applied_to(self, program: Program) -> Program {
  changes.apply(program, changes.marks_of(@changes))
}

// The lower cost wins, then the fewer changes, and then the earlier place or mark.
pub fn Plan.is_better_than(self, other: Plan) -> Bool { @rank() < other.rank() }

fn Plan.rank(self) -> (Int, Int, List<(PlaceOrder, Int)>) {
  (@cost(), @changes.size, @changes.map(change => (change.place.order(), Int(change.mark))))
}

// Makes the change that meets the need for the least extra cost, and weakens nothing.
pub fn Plan.meet(edit self, need: Need) {
  made = Map.of(@changes, change => (change.place, change))
  stronger = need.filter(change => covers(change.mark, made.get(change.place)?.mark else :relaxed))
  chosen = stronger.min_by(change => change.cost - (made.get(change.place)?.cost else 0))
    else panic("a need has the strongest change at each of its places")
  @changes.retain(change => change.place != chosen.place)
  position = @changes.partition_point(change => change.place.order() < chosen.place.order())
  @changes.insert(position, chosen)
}

// For each set of needs that's still unmet, the best plan so far that leaves just those.
type Frontier = Map<List<Size>, Plan>

// About what a change and the index of a need take in memory.
const change_bytes = 40
const index_bytes = 8

// Decides one place after another. Two plans that leave the same needs can be finished in the same
// ways, so only the better is kept. Returns none if no plan meets them all.
pub fn cheapest(needs: [Need], edit budget: Budget) -> Plan? {
  budget.spend_on_bytes(needs.sum(need => need.size) * change_bytes)
  var met_by = Map<Change, Set<Size>>()
  for index, need in needs {
    for change in need { met_by.get_or_insert(change, Set()).add(index) }
  }

  var frontier: Frontier =
    Map.of_pairs([(List.filled_by(needs.size, index => Size(index)), Plan {})])
  all_changes = met_by.keys().sorted_by(change => change.place.order())
  for choices in all_changes.chunks_by(change => change.place) {
    var next = Frontier()
    for unmet, plan in frontier {
      budget.spend_on_bytes(
        (choices.size + 1) * (unmet.size * index_bytes + (plan.changes.size + 1) * change_bytes)
      )

      keep_better(edit next, unmet, plan)
      for change in choices {
        left = unmet.filter(index => not met_by[change].has(index))
        if left.size < unmet.size {
          keep_better(edit next, left, Plan { changes: plan.changes + [change] })
        }
      }
    }

    next.retain((unmet, _) => unmet.all(index => goes_past(needs[index], choices[0].place)))
    frontier = next
  }

  frontier.get(List<Size>())
}

fn keep_better(edit frontier: Frontier, unmet: [Size], take plan: Plan) {
  if frontier.get(unmet) is some(known) and not plan.is_better_than(known) { return }
  frontier[copy unmet] = plan
}

fn goes_past(need: Need, place: Place) -> Bool {
  need.last() is some(last) and last.place.order() > place.order()
}
