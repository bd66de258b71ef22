import ./budget { Budget }
import ./exploration { explore, explore_within }
import ./parser

// A flag announces some fields. Each field doubles the number of outcomes.
fn with_fields(count: Int, fence: Str = "") -> Program {
  loads = List.filled_by(count, index => "r{index} = load(v{index})").join(" ")
  locations = List.filled_by(count, index => "v{index}")
  stores = locations.map(name => "store({name}, 1)").join(" ")
  parser.parse("""
    shared flag, {locations.join(", ")}
    thread writer \{ {stores} {fence} store(flag, 1) }
    thread reader \{ do \{ f = load(flag) } while not f {fence} {loads} }
    """)
}

test "the table of outcomes isn't built all at once" {
  parsed = with_fields(6)
  var longest = 0
  outcomes(parsed, explore_within(parsed, 10_000), piece => { longest = max(longest, piece.size) })
  expect longest < 200
}

type FieldCount = Int where 1 <= it <= 7

test "each list that grows with the outcomes is printed a line at a time" (count: FieldCount) {
  parsed = with_fields(count, each("", "fence(acq_rel)"))
  var budget = Budget(100_000)
  exploration = explore(parsed, edit budget)
  var line_counts = List<Int>()
  outcomes(parsed, exploration, piece => line_counts.push(piece.trim().split('\n').count()))
  if marks.prevention(parsed, exploration, budget) is some(found) {
    prevention(
      parsed,
      exploration,
      found,
      piece => line_counts.push(piece.trim().split('\n').count()),
    )
  }

  expect line_counts.max() == 1 and line_counts.size > 2.pow(count)
}
