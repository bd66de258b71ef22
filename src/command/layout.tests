// How a program's lines are laid out changes only the lines and columns that the command names.
import random
import server/scenarios { CommandResult, run_command }
import ./prevention { hangs_anyway }
import ../layouts { crowded, scattered, with_twins }
import ../main { refusal, suggested, with_tool }
import ../programs { every_feature, mended_wakeup, relaxed_flag, two_fields }
import ../samples { random_troubled_source }

test "a CR alone ends a comment and a line" with scenarios {
  source = "shared x\rthread t \{ store(x, 1) }\r// c\rexpect forbidden x == 1\r"
  expected = """
    Exploration finished after 2 states, and found 1 outcome.

      outcome  x
            1  1

      line  question  answer
         4  x == 1    allowed (outcome 1), but EXPECTED forbidden

    Outcome 1: x=1
      step  line  thread  statement    effect
         1     2  t       store(x, 1)  writes x=1

    """
  with_tool(() => {
    expect run_command("-", input: source) == CommandResult { exit_code: 1, stdout: expected }
    expect run_command("-", input: "\r\r\nthread 1") == refusal("-:3:8: expected a name")
  })
}

test "the report, the errors and the exit code don't depend on how the lines end" (seed: u64)
    with scenarios {
  set_time_limit(120s)
  var rng = random.new(seed)
  written = samples.pick(edit rng, [every_feature, mended_wakeup, relaxed_flag, two_fields])
  var source = scattered(written, edit rng)
  match rng.below(4) {
    0 => source = "{source.first_bytes(rng.below(source.size))}\n"
    1 => source.add("ask 1 / 0")
    else => {}
  }

  var mixed = ""
  for line in source.split('\n') {
    // An LF right after a CR would be a part of the same line break.
    endings: List<Text> = if line == "" { ["\r\n", "\r"] } else { ["\r\n", "\r", "\n"] }
    mixed.add(line + samples.pick(edit rng, endings))
  }

  source.add("\n")
  trace(source)
  command = samples.pick(edit rng, ["- -b 2000", "- -b 2000 --suggest --no-marks"])
  with_tool(() => {
    expected = run_command(command, input: source)
    for other in [source.replace("\n", "\r\n"), source.replace("\n", "\r"), mixed] {
      expect run_command(command, input: other) == expected
    }
  })
}

test "a suggestion gives the column of a statement that has a twin on its line" with scenarios {
  twice = `
    shared d, f
    thread w { store(f, 1); store(d, 1); store(f, 1) }
    thread r { a = add(f, 1, acquire) b = load(d) }
    expect forbidden r.a == 1 and r.b == 0 and f == 2
    `
  alike_without_marks = `
    shared x, y
    thread a { r = load(y, acquire); store(x, 1); r = load(y) }
    thread b { store(y, 1); r = load(x) }
    expect forbidden a.r == 0 and b.r == 0
    `
  fences = """
    Suggested marks:
      line 2, column 47: add fence(full) before r = load(y)
      line 3: add fence(full) before r = load(x)

    """
  with_tool(() => {
    expect suggested(twice)
      == "Suggested marks:\n  line 2, column 38: store(f, 1) becomes store(f, 1, release)\n"
    expect suggested(alike_without_marks, "--no-marks") == fences
    expect suggested(alike_without_marks) == fences.replace(", column 47", "")

    // A parse error doesn't count a byte-order mark either.
    expect suggested("\u{feff}" + twice.replace("f\nthread", "f thread"))
      .contains("  line 1, column 50: ")
  })
}

test "the report on marks gives the column of a statement that has a twin on its line"
    with scenarios {
  source = `
    shared d, f
    thread w { store(f, 1, release); store(d, 1); store(f, 1, release) }
    thread r { a = add(f, 1, acquire) b = load(d) while a < b {} }
    ask hang
    `
  expected = """
    Exploration finished after 36 states, and found 4 outcomes.
    Some executions hang: a thread can loop forever.

      outcome  r.a  r.b  d  f
            1    0    0  1  1
            2    1    0  1  1
            3    1    1  1  1
            4    1    1  1  2

    The marks forbid 1 other outcome:
      r.a=1 r.b=0 d=1 f=2
        allowed without the mark on line 2, column 47: store(f, 1, release)
        allowed without the mark on line 3: a = add(f, 1, acquire)
    {hangs_anyway}
      line  question  answer
         4  hang      allowed

    """
  with_tool(() => {
    expect run_command("- -q", input: source) == CommandResult { stdout: expected }
  })
}

// The lines of the report that name a statement.
fn naming_lines(source: Str, options: Str) -> List<Text> {
  output = run_command("- -q {options}", input: source).stdout
  output.lines().filter(line => line.starts_with("  ") and line.has(':')).map(line => "{line}")
}

test "a name fits just the statement that's meant, however many share its line" (seed: u64)
    with scenarios {
  set_time_limit(120s)
  var rng = random.new(seed)
  statements = with_twins(random_troubled_source(edit rng), edit rng)
  with_tool(() => {
    for options in ["", "--suggest", "--suggest --no-marks"] {
      (source, names) = crowded(statements, not options.contains("--no-marks"), edit rng)
      trace(source)

      // With a statement on each line, the line tells which is meant.
      expected = naming_lines(statements.join("\n"), options).map(text => {
        line = text.cut(':').0.words().last()?.to_int() else panic("it names a line")
        text.replace("line {line}:", "{names[line - 1]}:")
      })

      expect naming_lines(source, options) == expected
    }
  })
}
