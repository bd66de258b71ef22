import ./parser

// A flag announces some fields. Each field doubles the number of outcomes.
fn with_fields(count: Int) -> Program {
  loads = List.filled_by(count, index => "r{index} = load(v{index})").join(" ")
  locations = List.filled_by(count, index => "v{index}")
  stores = locations.map(name => "store({name}, 1)").join(" ")
  parser.parse("""
    shared flag, {locations.join(", ")}
    thread writer \{ {stores} store(flag, 1) }
    thread reader \{ do \{ f = load(flag) } while not f {loads} }
    """)
}

test "the table of outcomes isn't built all at once" {
  parsed = with_fields(6)
  var longest = 0
  outcomes(parsed, search.explore(parsed, 10_000), piece => { longest = max(longest, piece.size) })
  expect longest < 200
}
