// What the command prints when its budget is tight or runs out.
import server/scenarios { CommandResult, run_command }
import ../exploration { explore_within }
import ../main { with_tool }
import ../parser
import ../programs { message_passing, store_buffering }
import ../samples

test "running out of budget is reported" with scenarios {
  expected = """
    The budget ran out after 3 states, with 0 outcomes so far.
    There may be others, so nothing is called forbidden. Try a larger --budget.

    """
  with_tool(() => {
    expect run_command("mp --budget 2") == CommandResult { exit_code: 3, stdout: expected }
  })
}

test "a finished exploration shows every execution, however tight its budget" with scenarios {
  with_tool(() => {
    needed = explore_within(parser.parse(message_passing), 1000).spent
    result = run_command("mp --budget {needed}")
    expect result.exit_code == 0 and result.stdout.count("\nOutcome ") == 4
  })
}

test "an answer names the first outcome on the tour, which a tight budget changes" with scenarios {
  expected = """
    Exploration finished after 14 states, and found 4 outcomes.

      outcome  a.r  b.r  x  y
            1    0    0  1  1  stale
            2    0    1  1  1
            3    1    0  1  1
            4    1    1  1  1

      line  question               answer
         4  x == 1                 allowed (outcome 2)
         5  a.r == 0 and b.r == 0  allowed (outcome 1), but EXPECTED forbidden

    """
  with_tool(() => {
    expect run_command("- -q -b 20", input: store_buffering)
      == CommandResult { exit_code: 1, stdout: expected }
  })
}

test "a loop that counts its tries can't print more executions than the budget covers"
    with scenarios {
  source = `
    shared f
    thread a { n = 0 do { r = load(f) n = n + 1 } while r == 0 }
    thread b { store(f, 1) }
    `
  with_tool(() => {
    output = run_command("- --budget 500", input: source).stdout
    expect output.contains("\nOutcome 1: ") and not output.contains(": a.n=30 ")
    expect output.count("r = load(f)") <= 500 and output.ends_with("`ask` about it.\n")

    asked = run_command("- --budget 500", input: source + " ask a.n == 30").stdout
    expect asked.contains(": a.n=30 ")
  })
}

test "an unfinished search counts the executions that it doesn't print" with scenarios {
  source = `
    shared f
    thread a { n = 0 do { r = load(f) n = n + 1 } while r == 0 }
    thread b { store(f, 1) }
    ask a.n == 2
    expect forbidden a.r == 0
    `
  expected = """
    The budget ran out after 60 states, with 6 outcomes so far.
    There may be others, so nothing is called forbidden. Try a larger --budget.

      outcome  a.n  a.r  f
            1    1    1  1
            2    2    1  1
            3    3    1  1
            4    4    1  1
            5    5    1  1
            6    7    1  1

      line  question  answer
         4  a.n == 2  allowed (outcome 2)
         5  a.r == 0  unknown

    Outcome 1: a.n=1 a.r=1 f=1
      step  line  thread  statement    effect
         1     3  b       store(f, 1)  writes f=1
         2     2  a       r = load(f)  reads f=1 (step 1)
                                       could have read 0 (initial)

    Outcome 2: a.n=2 a.r=1 f=1
      step  line  thread  statement    effect
         1     2  a       r = load(f)  reads f=0 (initial)
         2     3  b       store(f, 1)  writes f=1
         3     2  a       r = load(f)  reads f=1 (step 2)
                                       could have read 0 (initial)

    Outcome 3: a.n=3 a.r=1 f=1
      step  line  thread  statement    effect
         1     2  a       r = load(f)  reads f=0 (initial)
         2     2  a       r = load(f)  reads f=0 (initial)
         3     3  b       store(f, 1)  writes f=1
         4     2  a       r = load(f)  reads f=1 (step 3)
                                       could have read 0 (initial)

    Outcome 4: a.n=4 a.r=1 f=1
      step  line  thread  statement    effect
         1     2  a       r = load(f)  reads f=0 (initial)
         2     2  a       r = load(f)  reads f=0 (initial)
         3     2  a       r = load(f)  reads f=0 (initial)
         4     3  b       store(f, 1)  writes f=1
         5     2  a       r = load(f)  reads f=1 (step 4)
                                       could have read 0 (initial)

    Outcome 5: a.n=5 a.r=1 f=1
      step  line  thread  statement    effect
         1     2  a       r = load(f)  reads f=0 (initial)
         2     2  a       r = load(f)  reads f=0 (initial)
         3     2  a       r = load(f)  reads f=0 (initial)
         4     2  a       r = load(f)  reads f=0 (initial)
         5     3  b       store(f, 1)  writes f=1
         6     2  a       r = load(f)  reads f=1 (step 5)
                                       could have read 0 (initial)

    The budget didn't cover printing 1 execution. To see an outcome's, `ask` about it.

    """
  with_tool(() => {
    expect run_command("- -b 69", input: source) == CommandResult { exit_code: 3, stdout: expected }
  })
}

test "a larger budget still finds the increment that a lock with no marks loses" with scenarios {
  set_time_limit(120s)
  budget = each(10_000, 30_000, 100_000)
  with_tool(() => {
    expect run_command("- -q -b {budget}", input: samples.swap_lock(5)).exit_code == 1
  })
}
