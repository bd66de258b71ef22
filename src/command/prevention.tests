// The report on marks: the outcomes, failures and hangs that they prevent.
import server/scenarios { CommandResult, run_command, write_file }
import ../interleavings
import ../main { refusal, with_tool, with_waiting_programs }
import ../marks
import ../program { Program, Site }
import ../programs { marked_message_passing, mended_wakeup, two_fields }
import ../samples { WaitingProgram }

test "what the marks prevent is listed, and --no-marks shows how it would happen" with scenarios {
  marked = marked_message_passing
  expected = """

    The marks forbid 1 other outcome:
      reader.f=1 reader.d=0 data=1 flag=1
        allowed without the mark on line 4: store(flag, 1, release)
        allowed without the mark on line 7: f = load(flag, acquire)

    """
  fenced = marked.replace("(data, 1)", "(data, 1) fence(full)").replace("d = ", "fence(full) d = ")
  with_tool(() => {
    expect run_command("- -q", input: marked).stdout.ends_with(expected)
    expect run_command("- --no-marks", input: marked) == run_command("mp")
    expect run_command("- -q", input: fenced).stdout.ends_with("if any one mark is removed\n")
    expect not run_command("- --no-marks", input: fenced).stdout.contains("fence")

    divides = marked.replace("load(data)", `load(data) if f { q = 1 / d }`)
    expect run_command("- -q", input: divides).stdout
      .ends_with("The marks prevent a failure on line 8, where a value is divided by zero.\n")

    cut_short = run_command("- -q --budget 20", input: marked)
    expect cut_short.exit_code == 0
    expect cut_short.stdout.ends_with("before all that the marks prevent was found.\n")
  })
}

test "marks can prevent a failure, which stops the run without them" with scenarios {
  source = `
    shared data, flag
    thread writer { store(data, 2) store(flag, 1, release) }
    thread reader {
      f = load(flag, acquire)
      d = load(data)
      if f { q = -7 / d }
    }
    `
  expected = """
    Exploration finished after 20 states, and found 3 outcomes.

      outcome  reader.f  reader.d  reader.q  data  flag
            1         0         0         0     2     1
            2         0         2         0     2     1
            3         1         2        -3     2     1

    The marks prevent a failure on line 6, where a value is divided by zero.

    """
  with_tool(() => {
    write_file("divide.stale", source)
    expect run_command("-q divide.stale") == CommandResult { stdout: expected }
    expect run_command("--no-marks divide.stale")
      == refusal("divide.stale:6: in one execution, a value is divided by zero")
  })
}

test "fences that cure a lost wakeup are said to prevent a hang" with scenarios {
  // The release isn't needed, so it isn't listed.
  source = mended_wakeup
    .replace("store(work, 1)", "store(work, 1, release)")
    .replace("hang", "not sleeper.w and not waker.s")
  expected = """
    Exploration finished after 63 states, and found 3 outcomes.

      outcome  sleeper.w  sleeper.k  waker.s  sleeping  work  woken
            1          0          1        1         1     1      1
            2          1          0        0         1     1      0
            3          1          0        1         1     1      1

    The marks prevent a hang:
      possible without the mark on line 4: fence(full)
      possible without the mark on line 10: fence(full)

      line  question                       answer
        14  not sleeper.w and not waker.s  forbidden, as expected

    """
  with_tool(() => {
    expect run_command("- -q", input: source) == CommandResult { stdout: expected }
  })
}

test "a hang can stay prevented without any one mark" with scenarios {
  source = `
    shared data, flag
    thread writer { store(data, 1) fence(release) store(flag, 1, release) }
    thread reader {
      f = load(flag) fence(acquire) fence(acquire) d = load(data)
      while f and not d { }
    }
    `
  expected = """
    Exploration finished after 30 states, and found 3 outcomes.

      outcome  reader.f  reader.d  data  flag
            1         0         0     1     1
            2         0         1     1     1
            3         1         1     1     1

    The marks prevent a hang:
      stays prevented if any one mark is removed

    """
  with_tool(() => {
    expect run_command("- -q", input: source) == CommandResult { stdout: expected }
    expect run_command("- -q -b 80", input: source).stdout
      .ends_with("a hang:\nThe budget ran out before all that the marks prevent was found.\n")
  })
}

test "a prevented hang follows the outcomes that are forbidden, but not a failure" with scenarios {
  expected = """
    Exploration finished after 13 states, and found 1 outcome.

      outcome  reader.f  reader.x  reader.y  a  b  flag
            1         1         1         1  1  1     1

    The marks forbid 1 other outcome:
      reader.f=1 reader.x=0 reader.y=1 a=1 b=1 flag=1
        allowed without the mark on line 5: store(flag, 1, release)
        allowed without the mark on line 8: f = load(flag, acquire)
    The marks prevent a hang:
      possible without the mark on line 5: store(flag, 1, release)
      possible without the mark on line 8: f = load(flag, acquire)

    """
  with_tool(() => {
    expect run_command("- -q", input: two_fields) == CommandResult { stdout: expected }
    expect run_command("- -q", input: two_fields.replace("load(a)", "load(a) x = 1 / x")).stdout
      .ends_with("1\n\nThe marks prevent a failure on line 9, where a value is divided by zero.\n")
  })
}

// What the report should say of the hang that the marks prevent, if they prevent one.
fn prevented_hang_lines(parsed: Program) -> List<Text> {
  all_sites = marks.sites(parsed)
  if interleavings.of(parsed).can_hang() or not hangs_without(parsed, all_sites) { return [] }
  var lines: List<Text> = ["The marks prevent a hang:"]
  for site in all_sites {
    instruction = parsed.instruction(site)
    if hangs_without(parsed, [site]) {
      lines.push("  possible without the mark on line {instruction.line}: {instruction.text}")
    }
  }

  if lines.size == 1 { lines.push("  stays prevented if any one mark is removed") }
  lines
}

fn hangs_without(parsed: Program, removed: [Site]) -> Bool {
  weakened = marks.without(parsed, removed)
  interleavings.of(weakened).can_hang()
}

test "the marks are said to prevent a hang exactly when the interleavings show that they do" (
  seed: u64,
) with scenarios {
  set_time_limit(120s)
  with_waiting_programs(seed, count: 10, (sample, _) => {
    expected = prevented_hang_lines(sample.parsed)
    output = run_command("- -q", input: sample.source).stdout
    expect output.contains("prevent a hang") == not expected.is_empty()
    if not expected.is_empty() {
      expect output.ends_with("\n{expected.join("\n")}\n")
      expect not output.contains("prevent no outcome")
    }
  })
}

pub const hangs_anyway =
  "The program can hang even with its marks, so they may prevent other hangs that aren't listed.\n"

test "marks aren't called useless without a warning if the program can hang anyway" with scenarios {
  source = `
    shared d, f
    thread w { store(d, 1) store(f, 1, release) }
    thread r { a = load(f, acquire) b = load(d)
      while a > b {}
      while a < b {} }
    `
  expected = """
    Exploration finished after 25 states, and found 2 outcomes.
    Some executions hang: a thread can loop forever.

      outcome  r.a  r.b  d  f
            1    0    0  1  1
            2    1    1  1  1

    The marks prevent no outcome.

    """
  with_tool(() => {
    expect run_command("- -q", input: source) == CommandResult { stdout: expected + hangs_anyway }
    expect run_command("- -q -b 40", input: source).stdout
      .ends_with("before all that the marks prevent was found.\n{hangs_anyway}")
    expect run_command("- -q", input: source.replace(`a > b {}`, `a > b { q = 1 / b }`)).stdout
      .ends_with("\nThe marks prevent a failure on line 4, where a value is divided by zero.\n")
  })
}

test "the report on marks ends with a warning exactly when the interleavings show a hang" (
  seed: u64,
) with scenarios {
  set_time_limit(120s)
  with_waiting_programs(seed, count: 1, (sample, edit rng) => {
    WaitingProgram { source, parsed, needed } = sample
    is_due = not marks.sites(parsed).is_empty() and interleavings.of(parsed).can_hang()

    // The smaller budgets cut the report on marks short.
    for budget in [1_000_000, needed, needed + rng.below(4 * needed)] {
      output = run_command("- -q -b {budget}", input: source).stdout
      expect output.count(hangs_anyway) == Int(is_due) and output.ends_with(hangs_anyway) == is_due
    }

    for options in ["-b {needed - 1}", "--no-marks", "--suggest"] {
      expect not run_command("- -q {options}", input: source).stdout.contains(hangs_anyway)
    }
  })
}
