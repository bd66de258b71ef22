// Lays a program's source out in other ways, which shouldn't change what it does.
import random
import scan
import ./samples { pick, without_marks }

// Turns some of the spaces into line breaks, which may come with a comment or a blank line.
pub fn scattered(source: Str, edit rng: random.Rng) -> Text {
  gaps: List<Text> = [" ", " ", " ", " ", " ", "\n", "\n\n  ", " // naïve\n"]
  var text = ""
  for word in source.words() { text.add(word + pick(edit rng, gaps)) }
  text
}

// Gives some statements a copy that never runs, with or without its mark.
pub fn with_twins(source: Str, edit rng: random.Rng) -> List<Text> {
  var lines = List<Text>()
  for line in source.lines() {
    var group: List<Text> = [line]
    if line.has('(') and rng.below(2) == 0 {
      twin: List<Text> = [`if 0 {`, pick(edit rng, ["{line}", without_marks(line)]), "}"]
      group = if rng.below(2) == 0 { twin + group } else { group + twin }
    }

    lines += group
  }

  lines
}

// Puts several statements on a line. Also returns what each should now be called.
pub fn crowded(statements: [Text], has_marks: Bool, edit rng: random.Rng) -> (Text, List<Text>) {
  var source = "", starts = List<scan.Position>()
  for statement in statements {
    starts.push(scan.position(source, source.size))
    gaps: List<Text> = if rng.below(8) == 0 { ["\n", " // naïve\r\n\t"] } else { [" ", "\t "] }
    source.add(statement + pick(edit rng, gaps))
  }

  shown = List.filled_by(statements.size, index => {
    (
      starts[index].line,
      if has_marks { statements[index] } else { without_marks(statements[index]) },
    )
  })

  names = List.filled_by(statements.size, index => {
    scan.Position { line, column } = starts[index]
    is_alone = shown.count(other => other == shown[index]) == 1
    if is_alone { "line {line}" } else { "line {line}, column {column}" }
  })

  (source, names)
}
