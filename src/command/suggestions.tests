// What `--suggest` prints.
import random
import server/scenarios { CommandResult, run_command }
import ../edits
import ../exploration { explore_within }
import ../main { suggested, with_tool }
import ../parser
import ../programs {
  lost_wakeup, mended_wakeup, relaxed_flag, spinning_reader, store_buffering, two_locks,
}
import ../samples { random_troubled_source, without_marks }

test "--suggest strengthens accesses, in place of the report on marks" with scenarios {
  expected = """
    Exploration finished after 14 states, and found 4 outcomes.

      outcome  reader.f  reader.d  data  flag
            1         0         0    42     1
            2         0        42    42     1
            3         1         0    42     1  stale
            4         1        42    42     1

    Suggested marks:
      line 4: store(flag, 1, relaxed) becomes store(flag, 1, release)
      line 7: f = load(flag) becomes f = load(flag, acquire)

      line  question                         answer
        10  reader.f == 1 and reader.d == 0  allowed (outcome 3), but EXPECTED forbidden

    """
  with_tool(() => {
    expect run_command("- --suggest -q", input: relaxed_flag)
      == CommandResult { exit_code: 1, stdout: expected }
  })
}

test "--suggest cures a hang, and puts a new fence at the earliest place that works"
    with scenarios {
  source = `
    shared sleeping, work, woken, kicks
    thread sleeper {
      store(sleeping, 1)
      fence(acq_rel)
      w = load(work)
      if not w { do { k = load(woken) } while not k }
    }
    thread waker {
      store(work, 1, release)
      store(kicks, 1)
      s = load(sleeping)
      if s { store(woken, 1) }
    }
    `
  expected = """
    Exploration finished after 53 states, and found 3 outcomes.
    Some executions hang: a thread can loop forever.

      outcome  sleeper.w  sleeper.k  waker.s  sleeping  work  woken  kicks
            1          0          1        1         1     1      1      1
            2          1          0        0         1     1      0      1
            3          1          0        1         1     1      1      1

    Suggested marks:
      line 4: fence(acq_rel) becomes fence(full)
      line 10: add fence(full) before store(kicks, 1)

    """
  with_tool(() => {
    expect run_command("- --suggest -q", input: source) == CommandResult { stdout: expected }
  })
}

test "with --no-marks, --suggest starts afresh" with scenarios {
  source = `
    // The reader retries until the sequence number is even and unchanged, so it never keeps a torn pair.
    shared sequence, low, high

    thread writer {
      store(sequence, 1)
      fence(release)
      store(low, 7)
      store(high, 7)
      store(sequence, 2, release)
    }

    thread reader {
      do {
        before = load(sequence, acquire)
        l = load(low)
        h = load(high)
        fence(acquire)
        after = load(sequence)
      } while before % 2 == 1 or before != after
    }

    expect forbidden reader.l != reader.h
    expect allowed reader.l == 7
    `
  expected = """
    Exploration finished after 260 states, and found 8 outcomes.

      outcome  reader.before  reader.l  reader.h  reader.after  sequence  low  high
            1              0         0         0             0         2    7     7
            2              0         0         7             0         2    7     7  stale
            3              0         7         0             0         2    7     7  stale
            4              0         7         7             0         2    7     7  stale
            5              2         0         0             2         2    7     7  stale
            6              2         0         7             2         2    7     7  stale
            7              2         7         0             2         2    7     7  stale
            8              2         7         7             2         2    7     7

    Suggested marks:
      line 7: add fence(release) before store(low, 7)
      line 9: store(sequence, 2) becomes store(sequence, 2, release)
      line 14: before = load(sequence) becomes before = load(sequence, acquire)
      line 18: add fence(acquire) before after = load(sequence)

      line  question              answer
        22  reader.l != reader.h  allowed (outcome 2), but EXPECTED forbidden
        23  reader.l == 7         allowed (outcome 3), as expected

    """
  with_tool(() => {
    expect run_command("- --suggest -q --no-marks", input: source)
      == CommandResult { exit_code: 1, stdout: expected }
  })
}

const peterson = `
  shared want0, want1, turn, count
  thread left {
    store(want0, 1)
    store(turn, 1)
    do {
      w = load(want1)
      t = load(turn)
    } while w and t == 1
    n = load(count)
    store(count, n + 1)
    store(want0, 0)
  }
  thread right {
    store(want1, 1)
    store(turn, 0)
    do {
      w = load(want0)
      t = load(turn)
    } while w and t == 0
    n = load(count)
    store(count, n + 1)
    store(want1, 0)
  }
  expect forbidden count != 2
  `

test "the default budget is enough to find the marks for Peterson's lock" with scenarios {
  expected = """
    Exploration finished after 677 states, and found 18 outcomes.

      outcome  left.w  left.t  left.n  right.w  right.t  right.n  want0  want1  turn  count
            1       0       0       0        0        0        0      0      0     0      1  stale
            2       0       0       0        0        0        1      0      0     0      2
            3       0       0       1        0        0        0      0      0     0      2  stale
            4       0       1       0        0        0        0      0      0     0      1  stale
            5       0       1       0        0        0        0      0      0     1      1  stale
            6       0       1       0        0        0        1      0      0     0      2
            7       0       1       0        0        0        1      0      0     1      2  stale
            8       0       1       0        0        1        0      0      0     1      1  stale
            9       0       1       0        0        1        1      0      0     1      2  stale
           10       0       1       0        1        1        0      0      0     1      1  stale
           11       0       1       0        1        1        1      0      0     1      2  stale
           12       0       1       1        0        0        0      0      0     0      2  stale
           13       0       1       1        0        0        0      0      0     1      2
           14       0       1       1        0        1        0      0      0     1      2
           15       0       1       1        1        1        0      0      0     1      2
           16       1       0       0        0        0        0      0      0     0      1  stale
           17       1       0       0        0        0        1      0      0     0      2
           18       1       0       1        0        0        0      0      0     0      2  stale

    Suggested marks:
      line 4: add fence(full) before store(turn, 1)
      line 6: add fence(full) before w = load(want1)
      line 6: w = load(want1) becomes w = load(want1, acquire)
      line 11: store(want0, 0) becomes store(want0, 0, release)
      line 15: add fence(full) before store(turn, 0)
      line 17: add fence(full) before w = load(want0)
      line 17: w = load(want0) becomes w = load(want0, acquire)
      line 22: store(want1, 0) becomes store(want1, 0, release)

      line  question    answer
        24  count != 2  allowed (outcome 5), but EXPECTED forbidden

    """
  with_tool(() => {
    expect run_command("- --suggest -q", input: peterson)
      == CommandResult { exit_code: 1, stdout: expected }
  })
}

test "--suggest says what no marks can forbid, and what else its marks would" with scenarios {
  source = `
    shared data, flag
    thread writer {
      store(data, 42)
      add(flag, 1, acquire)
    }
    thread reader {
      f = load(flag)
      d = load(data)
    }
    expect forbidden reader.f == 0 and reader.d == 42
    expect forbidden reader.f == 1 and reader.d == 0
    expect allowed reader.f > reader.d
    expect allowed reader.d == 0
    ask reader.f == 1
    `
  expected = """
    Exploration finished after 14 states, and found 4 outcomes.

      outcome  reader.f  reader.d  data  flag
            1         0         0    42     1
            2         0        42    42     1
            3         1         0    42     1  stale
            4         1        42    42     1

    No marks can forbid line 10: it needs no stale step.
    Suggested marks:
      line 4: add(flag, 1, acquire) becomes add(flag, 1, acq_rel)
      line 7: f = load(flag) becomes f = load(flag, acquire)
    They would also forbid line 12, which is expected to be allowed.

      line  question                          answer
        10  reader.f == 0 and reader.d == 42  allowed (outcome 2), but EXPECTED forbidden
        11  reader.f == 1 and reader.d == 0   allowed (outcome 3), but EXPECTED forbidden
        12  reader.f > reader.d               allowed (outcome 3), as expected
        13  reader.d == 0                     allowed (outcome 1), as expected
        14  reader.f == 1                     allowed (outcome 3)

    """
  with_tool(() => {
    expect run_command("- --suggest -q", input: source)
      == CommandResult { exit_code: 1, stdout: expected }
  })
}

test "a program with no problem needs no more marks" with scenarios {
  source = `
    // A lock needs its marks, or its next holder can read a stale count.
    shared lock, count

    thread left {
      do { held = cas(lock, 0, 1, acquire) } while held
      n = load(count)
      store(count, n + 1)
      store(lock, 0, release)
    }

    thread right {
      do { held = cas(lock, 0, 1, acquire) } while held
      n = load(count)
      store(count, n + 1)
      store(lock, 0, release)
    }

    expect forbidden count != 2
    `
  expected = """
    Exploration finished after 41 states, and found 2 outcomes.

      outcome  left.held  left.n  right.held  right.n  lock  count
            1          0       0           0        1     0      2
            2          0       1           0        0     0      2

    No more marks are needed.

      line  question    answer
        18  count != 2  forbidden, as expected

    """
  with_tool(() => {
    expect run_command("- --suggest -q", input: source) == CommandResult { stdout: expected }
  })
}

test "no marks can prevent a deadlock" with scenarios {
  expected = """
    Exploration finished after 69 states, and found 1 outcome.
    Some executions hang: a thread can loop forever.

      outcome  one.r  two.r  a  b
            1      0      0  0  0

    No marks can prevent a hang.

    """
  with_tool(() => {
    expect run_command("- --suggest -q", input: two_locks) == CommandResult { stdout: expected }
  })
}

test "a deadlock is one problem, though it contradicts `expect forbidden hang`" with scenarios {
  expected = """
    Exploration finished after 69 states, and found 1 outcome.
    Some executions hang: a thread can loop forever.

      outcome  one.r  two.r  a  b
            1      0      0  0  0

    No marks can prevent a hang.

      line  question  answer
        14  hang      allowed, but EXPECTED forbidden

    """
  with_tool(() => {
    expect run_command("- --suggest -q", input: "{two_locks}\nexpect forbidden hang")
      == CommandResult { exit_code: 1, stdout: expected }
    expect suggested("{two_locks}\nexpect allowed hang") == "No marks can prevent a hang.\n"
  })
}

test "with --no-marks, a question is about the hang that --suggest cures" with scenarios {
  expected = """
    Exploration finished after 49 states, and found 3 outcomes.
    Some executions hang: a thread can loop forever.

      outcome  sleeper.w  sleeper.k  waker.s  sleeping  work  woken
            1          0          1        1         1     1      1
            2          1          0        0         1     1      0
            3          1          0        1         1     1      1

    Suggested marks:
      line 5: add fence(full) before w = load(work)
      line 11: add fence(full) before s = load(sleeping)

      line  question  answer
        14  hang      allowed, but EXPECTED forbidden

    """
  with_tool(() => {
    expect run_command("- --suggest --no-marks -q", input: mended_wakeup)
      == CommandResult { exit_code: 1, stdout: expected }
  })
}

test "a hang that's expected is cured too, and its line is named" with scenarios {
  expected = """
    Suggested marks:
      line 4: add fence(full) before w = load(work)
      line 9: add fence(full) before s = load(sleeping)
    They would also forbid line 13, which is expected to be allowed.

    """
  with_tool(() => {
    expect suggested("{lost_wakeup}\nexpect allowed hang\nask hang") == expected
    expect suggested("{spinning_reader}\nexpect allowed hang") == "No more marks are needed.\n"
  })
}

// Exploring every cheaper set of edits can take minutes, so this many of the nearest are tried.
const rival_count = 100

test "the suggested edits leave just the problems that the strongest do, and no cheaper ones would" (
  seed: u64,
) with scenarios {
  set_time_limit(120s)
  var rng = random.new(seed)
  source = random_troubled_source(edit rng)
  trace(source)
  left = edits.troubles_after(source, edits.strongest(source))
  with_tool(() => {
    report = suggested(source)
    chosen = edits.shown_in(report, source)
    expect report == edits.report(source, chosen).join("\n") + "\n"
    expect edits.troubles_after(source, chosen).has_problems_of(left)
    for rival in edits.rivals(source, chosen).last_items(rival_count) {
      expect not edits.troubles_after(source, rival).has_problems_of(left)
    }
  })
}

test "with --no-marks, the suggestion is that for the source with no marks and no fences" (
  seed: u64,
) with scenarios {
  set_time_limit(120s)
  var rng = random.new(seed)
  source = random_troubled_source(edit rng)
  trace(source)
  with_tool(() => {
    expect suggested(source, "--no-marks") == suggested(without_marks(source))
  })
}

test "--suggest changes nothing else in the report, nor the exit code" (seed: u64) with scenarios {
  set_time_limit(120s)
  var rng = random.new(seed)
  source = random_troubled_source(edit rng)
  trace(source)
  options = samples.pick(edit rng, ["-b 30", "-b 300", "-b 100000", "-b 100000 --no-marks"])
  with_tool(() => {
    var expected = run_command("- {options}", input: source)
    whole = copy expected.stdout
    for part in whole.split_text("\n\n") {
      if part.starts_with("The marks ") or part.starts_with("The budget ran out before") {
        expected.stdout = expected.stdout.replace("\n{part.trim_end()}\n", "")
      }
    }

    result = run_command("- --suggest {options}", input: source)
    rest = result.stdout.replace("\n{suggested(source, options)}", "")
    expect CommandResult { ..result, stdout: rest } == expected
  })
}

test "no marks are suggested if exploration didn't finish" with scenarios {
  expected = """
    The budget ran out after 5 states, with 0 outcomes so far.
    There may be others, so nothing is called forbidden. Try a larger --budget.

    No marks are suggested, as exploration didn't finish.

      line  question                         answer
        10  reader.f == 1 and reader.d == 0  unknown

    """
  with_tool(() => {
    expect run_command("- --suggest -q -b 5", input: relaxed_flag)
      == CommandResult { exit_code: 3, stdout: expected }
  })
}

const out_of_budget = "The budget ran out before the cheapest marks were found.\n"

test "marks that work are shown even if the budget runs out before the cheapest" with scenarios {
  with_tool(() => {
    report = suggested(peterson, "-b 10000")
    expect report.starts_with("Suggested marks:\n") and report.ends_with(out_of_budget)
    expect suggested(peterson, "-b 2000") == out_of_budget
  })
}

test "fences that work are suggested, though the budget doesn't show that they're the cheapest"
    with scenarios {
  expected = """
    Exploration finished after 14 states, and found 4 outcomes.

      outcome  a.r  b.r  x  y
            1    0    0  1  1  stale
            2    0    1  1  1
            3    1    0  1  1
            4    1    1  1  1

    Suggested marks:
      line 2: add fence(full) before r = load(y)
      line 3: add fence(full) before r = load(x)
    The budget ran out before the cheapest marks were found.

      line  question               answer
         4  x == 1                 allowed (outcome 1)
         5  a.r == 0 and b.r == 0  allowed (outcome 1), but EXPECTED forbidden

    """
  with_tool(() => {
    expect run_command("- --suggest -q -b 90", input: store_buffering)
      == CommandResult { exit_code: 1, stdout: expected }
  })
}

test "whatever is suggested when the budget runs out is true too" (seed: u64) with scenarios {
  set_time_limit(120s)
  var rng = random.new(seed)
  source = random_troubled_source(edit rng)
  trace(source)
  left = edits.troubles_after(source, edits.strongest(source))
  explored = explore_within(parser.parse(source), 1_000_000).spent
  with_tool(() => {
    complete = suggested(source)
    var spare = 0, reports = Set<Text>()
    while not reports.has(complete) {
      reports.add(suggested(source, "-b {explored + spare}"))
      spare += 100 + rng.below(2 * spare + 1)
    }

    for report in reports {
      if report == complete { continue }
      chosen = edits.shown_in(report, source)
      known = edits.report(source, chosen).map(line => "{line}\n")
      expect report == known.join("") + out_of_budget
      expect chosen.is_empty() or edits.troubles_after(source, chosen).has_problems_of(left)
    }
  })
}
