// How the command reports a hang, and the execution that it shows for one.
import server/scenarios { CommandResult, run_command }
import ../exploration { explore_within }
import ../interleavings
import ../machine
import ../main { plain_lines, refusal, with_tool, with_waiting_programs }
import ../plain_report { execution_lines }
import ../programs { lost_wakeup, two_locks }
import ../retelling
import ../samples { WaitingProgram }

test "a lost wakeup is reported as a hang, and changes no answer" with scenarios {
  expected = """
    Exploration finished after 42 states, and found 3 outcomes.
    Some executions hang: a thread can loop forever.

      outcome  sleeper.w  sleeper.k  waker.s  sleeping  work  woken
            1          0          1        1         1     1      1
            2          1          0        0         1     1      0
            3          1          0        1         1     1      1

      line  question                       answer
        12  not sleeper.w and not waker.s  forbidden, as expected

    """
  with_tool(() => {
    expect run_command("- -q", input: lost_wakeup) == CommandResult { stdout: expected }
  })
}

test "two locks that are taken in opposite orders can hang" with scenarios {
  expected = """
    Exploration finished after 69 states, and found 1 outcome.
    Some executions hang: a thread can loop forever.

      outcome  one.r  two.r  a  b
            1      0      0  0  0

    """
  with_tool(() => {
    expect run_command("- -q", input: two_locks) == CommandResult { stdout: expected }
  })
}

test "a program that can never end says so" with scenarios {
  source = `shared x thread a { do { r = load(x) } while r == 0 }`
  with_tool(() => {
    output = run_command("- -q", input: source).stdout
    expect output.ends_with("0 outcomes.\nNo execution ends: some thread always loops forever.\n")
    expect run_command("-", input: source).stdout
      == output + "\nHang:\n  step  line  thread  statement  effect\n  a loops forever at line 1\n"
  })
}

test "nothing is said of a hang if the budget ran out" with scenarios {
  expected = """
    The budget ran out after 41 states, with 2 outcomes so far.
    There may be others, so nothing is called forbidden. Try a larger --budget.

      outcome  sleeper.w  sleeper.k  waker.s  sleeping  work  woken
            1          0          1        1         1     1      1
            2          1          0        0         1     1      0  stale

      line  question                       answer
        12  not sleeper.w and not waker.s  unknown

    """
  with_tool(() => {
    expect run_command("- -q -b 30", input: lost_wakeup).exit_code == 3
    expect run_command("- -q -b 50", input: lost_wakeup)
      == CommandResult { exit_code: 3, stdout: expected }
  })
}

test "a hang is reported exactly when some interleaving reaches a point from which none ends" (
  seed: u64,
) with scenarios {
  set_time_limit(120s)
  with_waiting_programs(seed, count: 1, (sample, _) => {
    WaitingProgram { source, parsed, needed } = sample
    model = interleavings.of(parsed)
    second_line = if not model.can_end() {
      "No execution ends: some thread always loops forever."
    } else if model.can_hang() {
      "Some executions hang: a thread can loop forever."
    } else {
      ""
    }

    // With just enough budget, half of the tour goes depth first.
    for budget in [1_000_000, needed] {
      result = run_command("- -q -b {budget}", input: source)
      expect result.exit_code == 0 and result.stdout.lines()[1] == second_line
    }

    cut_short = run_command("- -b {needed - 1}", input: source)
    expect cut_short.exit_code == 3 and not cut_short.stdout.lower_ascii().contains("hang")
    expect not cut_short.stdout.contains("forever")
  })
}

test "a hanging execution comes last, and names each thread that's stuck" with scenarios {
  lost = """

    Hang:
      step  line  thread   statement           effect
         1     3  sleeper  store(sleeping, 1)  writes sleeping=1
         2     4  sleeper  w = load(work)      reads work=0 (initial)
         3     8  waker    store(work, 1)      writes work=1
         4     9  waker    s = load(sleeping)  reads sleeping=0 (initial), STALE
                                               could have read 1 (step 1)
      sleeper loops forever at line 5

    """
  with_tool(() => {
    expect run_command("-", input: lost_wakeup).stdout.ends_with(lost)
    expect run_command("-", input: two_locks).stdout
      .ends_with("\n  one loops forever at line 4\n  two loops forever at line 10\n")
  })
}

test "a hang names only the stuck thread, if the other has ended" with scenarios {
  source = `
    shared a, b
    thread one {
      do { r = cas(a, 0, 1) } while r
      do { r = cas(b, 0, 1) } while r
    }
    thread two {
      do { r = cas(b, 0, 1) } while r
      do { r = cas(a, 0, 1) } while r
    }
    `
  expected = """
    Exploration finished after 33 states, and found 0 outcomes.
    No execution ends: some thread always loops forever.

    Hang:
      step  line  thread  statement         effect
         1     3  one     r = cas(a, 0, 1)  reads a=0 (initial)
                                            writes a=1
         2     4  one     r = cas(b, 0, 1)  reads b=0 (initial)
                                            writes b=1
         3     7  two     r = cas(b, 0, 1)  reads b=1 (step 2)
      two loops forever at line 7

    """
  with_tool(() => {
    expect run_command("-", input: source) == CommandResult { stdout: expected }
  })
}

test "a hang goes past any loop that can be left, to the one that can't" with scenarios {
  source = `
    shared x
    thread a {
      do { r = load(x) } while r != 2
      while 1 {
        i = 0
        while i < 2 { i = i + 1 }
      }
    }
    thread b { store(x, 1) store(x, 2) }
    `
  ending = """
      history of x: 0 (initial), 1 (step 1), 2 (step 2)
      a loops forever at line 4

    """
  with_tool(() => {
    expect run_command("-", input: source).stdout.ends_with(ending)
  })
}

test "the hang that's shown is real, and its threads can only repeat the lines named" (seed: u64)
    with scenarios {
  set_time_limit(120s)
  with_waiting_programs(seed, count: 1, (sample, _) => {
    WaitingProgram { source, parsed, needed } = sample
    can_hang = interleavings.of(parsed).can_hang()
    for budget in [1_000_000, needed] {
      (_, shown) = run_command("- -b {budget}", input: source).stdout.cut_text("\n\nHang:\n")
      expect (shown is not none) == can_hang
      text = shown else continue
      hang = explore_within(parsed, budget).hang(parsed) else panic("one was shown")

      var state = machine.State(parsed)
      for move in hang.moves { expect state.step(parsed, move) is not none }
      future = interleavings.starting_at(parsed, state)
      expect not future.can_end() and future.only_repeats()

      var lines = execution_lines(retelling.retell(parsed, hang.moves))
      for index, thread in parsed.threads {
        if future.lines_left(index).is_empty() { continue }
        stuck = hang.loops.first_where(each => each.thread == index) else panic("it hasn't ended")
        expect future.lines_left(index).has(stuck.line)
        lines.push("{thread.name} loops forever at line {stuck.line}")
      }

      expect plain_lines(text) == plain_lines(lines.join("\n"))
    }
  })
}

test "a stuck `do` loop is named by the line of its `while`" with scenarios {
  source = `
    shared x
    thread t { do { r = load(x) } while
      r == 0 }
    `
  expected = """
    Exploration finished after 2 states, and found 0 outcomes.
    No execution ends: some thread always loops forever.

    Hang:
      step  line  thread  statement  effect
      t loops forever at line 2

    """
  with_tool(() => {
    // Arithmetic that fails is still named by its own line.
    expect run_command("-", input: source.replace("r == 0", "1 / r"))
      == refusal("-:3: in one execution, a value is divided by zero")
    expect run_command("-", input: source) == CommandResult { stdout: expected }
  })
}

fn stuck_lines(source: Str) -> List<Int> {
  run_command("-", input: source).stdout
    .lines()
    .filter_map(line => line.cut_text(" loops forever at line ").1?.to_int())
}

test "a stuck thread is named by the same `while`, wherever the lines are broken" (seed: u64)
    with scenarios {
  set_time_limit(120s)
  with_waiting_programs(seed, count: 1, (sample, _) => {
    var words = List<Str>(), first_lines = List<Int>()
    for index, line in sample.source.lines() {
      for word in line.words() {
        words.push(word)
        first_lines.push(index + 1)
      }
    }

    // With a word on each line, a line names just one word.
    named = stuck_lines(words.join("\n"))
    for line in named { expect words[line - 1] == "while" }
    expect named.map(line => first_lines[line - 1]) == stuck_lines(sample.source)
  })
}
