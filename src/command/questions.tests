// How the command answers questions, about outcomes and about a hang, and how it then exits.
import server/scenarios { CommandResult, run_command }
import ../exploration { explore_within }
import ../interleavings
import ../main { refusal, with_tool, with_waiting_programs }
import ../marks
import ../programs { lost_wakeup, mended_wakeup, message_passing, spinning_reader }

fn ask(questions: Str, options: Str = "") -> CommandResult {
  run_command("- -q {options}", input: "{message_passing}\n{questions}")
}

test "questions are answered, and a wrong expectation exits with 1" with scenarios {
  expected = """

      line  question                         answer
        10  reader.f == 1 and reader.d == 0  allowed (outcome 3), but EXPECTED forbidden
        11  data == 0                        forbidden, as expected
        12  flag == 2                        forbidden

    """
  with_tool(() => {
    result = ask("""
      expect forbidden reader.f == 1 and reader.d == 0  // This is the bug.
      expect forbidden data == 0
      ask flag == 2
      """)
    expect result.exit_code == 1 and result.stdout.ends_with(expected)
    expect ask("expect allowed data == 0").exit_code == 1
    expect ask("expect allowed data == 1 expect forbidden data == 0").exit_code == 0
    expect ask("ask 1 / reader.f") == refusal("-:10: in one execution, a value is divided by zero")
  })
}

test "an expectation isn't met or contradicted just because the budget ran out" with scenarios {
  with_tool(() => {
    result = ask("expect forbidden data == 0 expect allowed data == 0", "--budget 12")
    expect result.exit_code == 3 and result.stdout.count("data == 0  unknown\n") == 2
  })
}

test "a lost wakeup contradicts `expect forbidden hang`" with scenarios {
  expected = """
    Exploration finished after 42 states, and found 3 outcomes.
    Some executions hang: a thread can loop forever.

      outcome  sleeper.w  sleeper.k  waker.s  sleeping  work  woken
            1          0          1        1         1     1      1
            2          1          0        0         1     1      0
            3          1          0        1         1     1      1

      line  question                       answer
        12  not sleeper.w and not waker.s  forbidden, as expected
        13  hang                           allowed, but EXPECTED forbidden

    """
  with_tool(() => {
    expect run_command("- -q", input: "{lost_wakeup}\nexpect forbidden hang")
      == CommandResult { exit_code: 1, stdout: expected }
  })
}

test "questions about a hang mix with the others" with scenarios {
  expected = """
    Exploration finished after 63 states, and found 3 outcomes.

      outcome  sleeper.w  sleeper.k  waker.s  sleeping  work  woken
            1          0          1        1         1     1      1
            2          1          0        0         1     1      0
            3          1          0        1         1     1      1

    The marks prevent a hang:
      possible without the mark on line 4: fence(full)
      possible without the mark on line 10: fence(full)

      line  question   answer
        14  hang       forbidden, as expected
        15  sleeper.k  allowed (outcome 1)
        16  hang       forbidden

    """
  with_tool(() => {
    expect run_command("- -q", input: "{mended_wakeup}\nask sleeper.k\nask hang")
      == CommandResult { stdout: expected }
  })
}

test "a loop that can always get out contradicts `expect allowed hang`" with scenarios {
  expected = """
    Exploration finished after 6 states, and found 1 outcome.

      outcome  reader.f  flag
            1         1     1

      line  question  answer
         4  hang      forbidden, but EXPECTED allowed

    """
  with_tool(() => {
    expect run_command("- -q", input: "{spinning_reader}\nexpect allowed hang")
      == CommandResult { exit_code: 1, stdout: expected }
  })
}

test "if no execution ends, a hang is all that's allowed" with scenarios {
  source = `
    shared flag
    thread reader { do { f = load(flag) } while not f }
    expect allowed hang
    ask flag == 0
    ask hang
    `
  expected = """
    Exploration finished after 2 states, and found 0 outcomes.
    No execution ends: some thread always loops forever.

      line  question   answer
         3  hang       allowed, as expected
         4  flag == 0  forbidden
         5  hang       allowed

    Hang:
      step  line  thread  statement  effect
      reader loops forever at line 2

    """
  with_tool(() => {
    expect run_command("-", input: source) == CommandResult { stdout: expected }
  })
}

test "a question's `hang` means the location, if one has that name" with scenarios {
  source = `
    shared hang
    thread t { store(hang, 1) }
    expect allowed hang
    expect forbidden not hang
    `
  expected = """
    Exploration finished after 2 states, and found 1 outcome.

      outcome  hang
            1     1

      line  question  answer
         3  hang      allowed (outcome 1), as expected
         4  not hang  forbidden, as expected

    """
  with_tool(() => {
    expect run_command("- -q", input: source) == CommandResult { stdout: expected }
  })
}

test "`hang` in a longer condition is bad input" with scenarios {
  with_tool(() => {
    expect run_command("- -q", input: "{spinning_reader}\nexpect forbidden hang and flag == 1")
      == refusal("-:4:18: `hang` has to stand alone, as the whole condition")
  })
}

test "a question about a hang is answered as the interleavings say, and only adds its row" (
  seed: u64,
) with scenarios {
  set_time_limit(120s)
  with_waiting_programs(seed, count: 1, (sample, edit rng) => {
    (source, written) = (sample.source.trim_end(), sample.parsed)
    has_marks = rng.below(2) == 0
    parsed = if has_marks { written } else { marks.without(written, marks.sites(written)) }
    answer = if interleavings.of(parsed).can_hang() { "allowed" } else { "forbidden" }
    other = if answer == "allowed" { "forbidden" } else { "allowed" }
    needed = explore_within(parsed, 1_000_000).spent
    cases: List<(Text, Int, Text, u8)> = [
      ("ask", needed, answer, 0),
      ("expect {answer}", needed, "{answer}, as expected", 0),
      ("expect {other}", needed, "{answer}, but EXPECTED {other}", 1),
      ("expect {answer}", needed - 1, "unknown", 3),
      ("expect {other}", needed - 1, "unknown", 3),
    ]

    line = "{source.lines().size + 1}".pad_start(4)
    for (kind, budget, shown, exit_code) in cases {
      command = "- -b {budget}" + if has_marks { "" } else { " --no-marks" }
      result = run_command(command, input: "{source}\n{kind} hang")
      answers = "\n  line  question  answer\n  {line}  hang      {shown}\n"
      expect result.exit_code == exit_code and result.stdout.count(answers) == 1
      expect result.stdout.replace(answers, "") == run_command(command, input: source).stdout
    }
  })
}
