// Writes what an exploration found, as plain text.
import unicode
import ./machine { Outcome }
import ./program { Program }
import ./search { Exploration }

pub fn outcomes(program: Program, exploration: Exploration) -> Text {
  found = exploration.sorted_outcomes()
  count = found.size.with_noun("outcome", "outcomes")
  states = exploration.state_count().with_noun("state", "states")
  var text = if exploration.is_finished {
    "Exploration finished after {states}, and found {count}.\n"
  } else {
    "The budget ran out after {states}, with {count} so far.\n"
      + "There may be others, so nothing is called forbidden. Try a larger --budget.\n"
  }

  if found.is_empty() { return text }
  var rows: List<List<Text>> = [["outcome"] + program.variable_names()]
  for index, outcome in found { rows.push(["{index + 1}"] + cells(outcome)) }
  text + "\n" + indented_table(rows, number_columns: rows[0].size)
}

fn cells(outcome: Outcome) -> List<Text> { outcome.values.map(value => "{value}") }

// The first columns hold numbers, and are aligned right.
fn indented_table(rows: [List<Text>], number_columns: Size) -> Text {
  alignments = List.filled(number_columns, unicode.Align.right)
  unicode.format_table(rows, alignments).lines().map(line => "  {line}\n").join("")
}
