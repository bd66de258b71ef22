// A plain account of --suggest, from the words of README.md. It edits the source as a user would,
// and explores each result. It takes programs with a statement on each line.
import ./exploration { explore_within }
import ./parser
import ./verdict

const mark_names: List<Text> = ["acquire", "release", "acq_rel", "full"]

// It strengthens the mark on a line, or adds a fence before it.
pub data Edit { line: Int, is_strengthening: Bool, mark: Size, cost: Int, text: Text, shown: Text }

fn cost_of(verb: Str, mark: Str) -> Int {
  index = mark_names.find_where(name => name == mark) else return 0
  if verb == "fence" { [2, 2, 3, 4][index] } else { [1, 1, 2, 0][index] }
}

fn stronger_marks(verb: Str, written: Str) -> List<Text> {
  allowed: List<Text> = match verb {
    "load" => ["acquire"]
    "store" => ["release"]
    "fence" => mark_names
    else => ["acquire", "release", "acq_rel"]
  }

  allowed.filter(mark => cost_of(verb, mark) > cost_of(verb, written))
}

// The edits that can be made at each place, in the program's order.
fn places_in(source: Str) -> List<List<Edit>> {
  var places = List<List<Edit>>()
  for index, statement in source.lines() {
    (head, some(arguments)) = statement.cut('(') else continue
    (line, verb) = (index + 1, head.words().last() else "")
    written = (mark_names + ["relaxed"]).first_where(name => arguments.ends_with("{name})")) else ""
    stem = statement.trim_suffix("{written})") + if written == "" { ", " } else { "" }
    var fences = List<Edit>(), marks = List<Edit>()
    for mark, name in mark_names {
      fences.push(Edit {
        line,
        is_strengthening: false,
        mark,
        cost: cost_of("fence", name),
        text: "fence({name}) ",
        shown: "  line {line}: add fence({name}) before {statement}",
      })

      if not stronger_marks(verb, written).has(name) { continue }
      marks.push(Edit {
        line,
        is_strengthening: true,
        mark,
        cost: cost_of(verb, name) - cost_of(verb, written),
        text: "{stem}{name})",
        shown: "  line {line}: {statement} becomes {stem}{name})",
      })
    }

    if verb != "fence" { places.push(fences) }
    places.push(marks)
  }

  places
}

// The edits that a report suggests.
pub fn shown_in(report: Str, source: Str) -> List<Edit> {
  places_in(source).join([]).filter(each => report.contains("{each.shown}\n"))
}

pub fn strongest(source: Str) -> List<Edit> { places_in(source).filter_map(edits => edits.last()) }

fn rank(edits: [Edit]) -> (Int, Int, List<(Int, Bool, Size)>) {
  order = edits.map(each => (each.line, each.is_strengthening, each.mark))
  (edits.sum(each => each.cost), edits.size, order)
}

// Every set of edits that would be chosen ahead of these if it worked, from the best to the worst.
pub fn rivals(source: Str, chosen: [Edit]) -> List<List<Edit>> {
  limit = rank(chosen)
  var all: List<List<Edit>> = [[]]
  for edits in places_in(source) {
    all += all.flat_map(set => edits.map(each => set + [each]).filter(more => rank(more) < limit))
  }

  all.filter(set => rank(set) < limit).sorted_by(set => rank(set))
}

// Whether it can hang, and the lines of the contradicted expectations of each kind. A hang is one
// problem whatever is expected of it, so `allowed` has no line for it.
pub data Troubles { can_hang: Bool, allowed: List<Int>, forbidden: List<Int> }

pub fn troubles_after(source: Str, edits: [Edit]) -> Troubles {
  var lines: List<Text> = source.lines().map(line => "{line}")
  for _, each in reverse edits {
    lines[each.line - 1] = each.text + if each.is_strengthening { "" } else { lines[each.line - 1] }
  }

  parsed = parser.parse(lines.join("\n"))
  exploration = explore_within(parsed, 10_000_000)
  expect exploration.is_finished
  var found = Troubles { can_hang: exploration.found_hang(), allowed: [], forbidden: [] }
  for question in parsed.questions {
    if question.text == "hang" {
      if not found.can_hang and question.expectation == :allowed {
        found.forbidden.push(question.line)
      }

      continue
    }

    is_met = verdict.answer(question, exploration) != :forbidden
    if is_met and question.expectation == :forbidden { found.allowed.push(question.line) }
    if not is_met and question.expectation == :allowed { found.forbidden.push(question.line) }
  }

  found
}

// It has just the problems that the other has.
pub fn Troubles.has_problems_of(self, other: Troubles) -> Bool {
  @can_hang == other.can_hang and @allowed == other.allowed
}

// What --suggest should say, if it finishes and these are the cheapest edits.
pub fn report(source: Str, edits: [Edit]) -> List<Text> {
  (before, left) = (troubles_after(source, []), troubles_after(source, strongest(source)))
  if not before.can_hang and before.allowed.is_empty() { return ["No more marks are needed."] }
  var lines = left.allowed.map(line => "No marks can forbid line {line}: it needs no stale step.")
  if left.can_hang { lines.push("No marks can prevent a hang.") }
  if edits.is_empty() { return lines }
  lines += ["Suggested marks:"] + edits.map(each => each.shown)
  for line in troubles_after(source, edits).forbidden {
    if before.forbidden.has(line) { continue }
    lines.push("They would also forbid line {line}, which is expected to be allowed.")
  }

  lines
}
