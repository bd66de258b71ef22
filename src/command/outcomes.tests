// The table of outcomes, the word "stale" and the executions, as the command prints them.
import server/scenarios { CommandResult, run_command }
import ../exploration { explore_within }
import ../interleavings
import ../main { plain_lines, with_tool, with_waiting_programs }
import ../programs { message_passing }
import ../samples { WaitingProgram }

test "the outcomes are listed in order" with scenarios {
  expected = """
    Exploration finished after 14 states, and found 4 outcomes.

      outcome  reader.f  reader.d  data  flag
            1         0         0     1     1
            2         0         1     1     1
            3         1         0     1     1  stale
            4         1         1     1     1

    """
  with_tool(() => {
    expect run_command("mp -q") == CommandResult { stdout: expected }
    expect run_command("- -q", input: message_passing) == CommandResult { stdout: expected }
    expect run_command("- --quiet", input: "\u{feff}" + message_passing.replace("\n", "\r\n"))
      == CommandResult { stdout: expected }
  })
}

test "a column is as wide as its name, or as its longest value in any outcome" with scenarios {
  source = `shared x thread a { store(x, -1000) store(x, 7) } thread b { r = load(x) }`
  expected = """

      outcome    b.r  x
            1  -1000  7
            2      0  7
            3      7  7

    """
  with_tool(() => {
    expect run_command("- -q", input: source).stdout.ends_with(expected)
  })
}

test "each outcome has an execution that names the store behind every load" with scenarios {
  expected = """

    Outcome 3: reader.f=1 reader.d=0 data=1 flag=1
      step  line  thread  statement       effect
         1     3  writer  store(data, 1)  writes data=1
         2     4  writer  store(flag, 1)  writes flag=1
         3     7  reader  f = load(flag)  reads flag=1 (step 2)
                                          could have read 0 (initial)
         4     8  reader  d = load(data)  reads data=0 (initial), STALE
                                          could have read 1 (step 1)

    Outcome 4:
    """
  with_tool(() => {
    output = run_command("mp").stdout
    expect output.contains(expected)
    expect output.count("\nOutcome ") == 4 and output.count("STALE") == 1
  })
}

test "an acquire fence inherits from the read before it, and the execution shows what"
    with scenarios {
  source = `
    shared data, flag
    thread writer {
      store(data, 42)
      store(flag, 1, release)
    }
    thread reader {
      do { f = load(flag) } while not f
      early = load(data)
      fence(acquire)
      late = load(data)
    }
    expect forbidden reader.late == 0
    `
  expected = """
    Exploration finished after 14 states, and found 2 outcomes.

      outcome  reader.f  reader.early  reader.late  data  flag
            1         1             0           42    42     1  stale
            2         1            42           42    42     1

    The marks forbid 1 other outcome:
      reader.f=1 reader.early=0 reader.late=0 data=42 flag=1
        allowed without the mark on line 4: store(flag, 1, release)
        allowed without the mark on line 9: fence(acquire)

      line  question          answer
        12  reader.late == 0  forbidden, as expected

    Outcome 1: reader.f=1 reader.early=0 reader.late=42 data=42 flag=1
      step  line  thread  statement                effect
         1     3  writer  store(data, 42)          writes data=42
         2     4  writer  store(flag, 1, release)  writes flag=1
         3     7  reader  f = load(flag)           reads flag=1 (step 2)
                                                   could have read 0 (initial)
         4     8  reader  early = load(data)       reads data=0 (initial), STALE
                                                   could have read 42 (step 1)
         5     9  reader  fence(acquire)           inherits data=42 (step 1)
         6    10  reader  late = load(data)        reads data=42 (step 1)

    Outcome 2: reader.f=1 reader.early=42 reader.late=42 data=42 flag=1
      step  line  thread  statement                effect
         1     3  writer  store(data, 42)          writes data=42
         2     4  writer  store(flag, 1, release)  writes flag=1
         3     7  reader  f = load(flag)           reads flag=1 (step 2)
                                                   could have read 0 (initial)
         4     8  reader  early = load(data)       reads data=42 (step 1)
                                                   could have read 0 (initial)
         5     9  reader  fence(acquire)
         6    10  reader  late = load(data)        reads data=42 (step 1)

    """
  with_tool(() => {
    expect run_command("-", input: "\u{feff}" + source.replace("\n", "\r\n") + "\r\n")
      == CommandResult { stdout: expected }
  })
}

test "a write that's ordered before an earlier one is stale, and the histories are shown"
    with scenarios {
  source = `
    shared x, y
    thread a { store(x, 1) store(y, 2) }
    thread b { store(y, 1) store(x, 2) }
    ask x == 1 and y == 1
    `
  expected = """
    Exploration finished after 14 states, and found 4 outcomes.

      outcome  x  y
            1  1  1  stale
            2  1  2
            3  2  1
            4  2  2

      line  question           answer
         4  x == 1 and y == 1  allowed (outcome 1)

    Outcome 1: x=1 y=1
      step  line  thread  statement    effect
         1     2  a       store(x, 1)  writes x=1
         2     2  a       store(y, 2)  writes y=2
         3     3  b       store(y, 1)  writes y=1
         4     3  b       store(x, 2)  writes x=2, ordered BEFORE 1 (step 1)
      history of x: 0 (initial), 2 (step 4), 1 (step 1)
      history of y: 0 (initial), 2 (step 2), 1 (step 3)

    Outcome 2: x=1 y=2
      step  line  thread  statement    effect
         1     3  b       store(y, 1)  writes y=1
         2     3  b       store(x, 2)  writes x=2
         3     2  a       store(x, 1)  writes x=1
         4     2  a       store(y, 2)  writes y=2
      history of x: 0 (initial), 2 (step 2), 1 (step 3)
      history of y: 0 (initial), 1 (step 1), 2 (step 4)

    Outcome 3: x=2 y=1
      step  line  thread  statement    effect
         1     2  a       store(x, 1)  writes x=1
         2     2  a       store(y, 2)  writes y=2
         3     3  b       store(y, 1)  writes y=1
         4     3  b       store(x, 2)  writes x=2
      history of x: 0 (initial), 1 (step 1), 2 (step 4)
      history of y: 0 (initial), 2 (step 2), 1 (step 3)

    Outcome 4: x=2 y=2
      step  line  thread  statement    effect
         1     2  a       store(x, 1)  writes x=1
         2     3  b       store(y, 1)  writes y=1
         3     2  a       store(y, 2)  writes y=2
         4     3  b       store(x, 2)  writes x=2
      history of x: 0 (initial), 1 (step 1), 2 (step 4)
      history of y: 0 (initial), 1 (step 2), 2 (step 3)

    """
  with_tool(() => {
    expect run_command("-", input: source) == CommandResult { stdout: expected }
  })
}

test "an outcome that takes several stale reads is marked stale too" with scenarios {
  source = message_passing.replace("d = load(data)", "d = load(data) again = load(data)")
  with_tool(() => {
    expect plain_lines(run_command("- -q", input: source).stdout).has("4 1 0 0 1 1 stale")
  })
}

test "a race that needs no stale step isn't called stale, though that takes longer" with scenarios {
  source = `
    shared data, flag
    thread writer { store(data, 42) store(flag, 1) }
    thread reader { f = load(flag) d = load(data) while not f { f = load(flag) } }
    `
  expected = """
    Exploration finished after 28 states, and found 2 outcomes.

      outcome  reader.f  reader.d  data  flag
            1         1         0    42     1
            2         1        42    42     1

    """
  with_tool(() => {
    expect run_command("- -q", input: source) == CommandResult { stdout: expected }
    expect not run_command("-", input: source).stdout.contains("STALE")
  })
}

test "a race isn't called stale just because the budget was tight" with scenarios {
  source = `shared x thread a { store(x, 1) r = load(x) } thread b { r = load(x) done = 1 }`
  expected = """
    Exploration finished after 13 states, and found 2 outcomes.

      outcome  a.r  b.r  b.done  x
            1    1    0       1  1
            2    1    1       1  1

    """
  with_tool(() => {
    expect run_command("- -q -b 15", input: source) == CommandResult { stdout: expected }
  })
}

// For each outcome, whether the table calls it stale, and whether its execution has a stale step.
fn staleness_shown(output: Str) -> (List<Bool>, List<Bool>) {
  parts = output.split_text("\n\n").list()
  rows = parts.filter(part => part.starts_with("  outcome ")).flat_map(part => part.lines()[1..])
  executions = parts.filter(part => part.starts_with("Outcome "))
  (
    rows.map(row => row.ends_with(" stale")),
    executions.map(text => text.contains("STALE") or text.contains("BEFORE")),
  )
}

test "an outcome is stale exactly when every interleaving that reaches it has a stale step" (
  seed: u64,
) with scenarios {
  set_time_limit(120s)
  with_waiting_programs(seed, count: 5, (sample, _) => {
    WaitingProgram { source, parsed, needed } = sample
    fresh = interleavings.of(parsed).fresh_outcomes()
    expected =
      explore_within(parsed, 1_000_000).sorted_outcomes().map(outcome => not fresh.has(outcome))
    for budget in [1_000_000, needed] {
      output = run_command("- -b {budget}", input: source).stdout
      expect staleness_shown(output) == (expected, expected)
    }

    // If the budget ran out, the word describes the execution shown.
    cut_short = run_command("- -b {needed - 1}", input: source).stdout
    if not cut_short.contains("didn't cover printing") {
      (words, executions) = staleness_shown(cut_short)
      expect words == executions
    }
  })
}
