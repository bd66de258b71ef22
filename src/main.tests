// These tests run the real main on a simulated machine.
import server/scenarios { CommandResult, run_command, write_file }

const message_passing = `
  shared data, flag
  thread writer {
    store(data, 1)
    store(flag, 1)
  }
  thread reader {
    f = load(flag)
    d = load(data)
  }
  `

fn with_tool(scene: fn()) {
  scenarios.run(main, autostart: false, files: [("mp", message_passing)], scene)
}

test "the outcomes are listed in order" with scenarios {
  expected = """
    Exploration finished after 14 states, and found 4 outcomes.

      outcome  reader.f  reader.d  data  flag
            1         0         0     1     1
            2         0         1     1     1
            3         1         0     1     1
            4         1         1     1     1

    """
  with_tool(() => {
    expect run_command("mp") == CommandResult { stdout: expected }
    expect run_command("-", input: message_passing) == CommandResult { stdout: expected }
    expect run_command("-", input: "\u{feff}" + message_passing.replace("\n", "\r\n"))
      == CommandResult { stdout: expected }
  })
}

test "running out of budget is reported" with scenarios {
  expected = """
    The budget ran out after 3 states, with 0 outcomes so far.
    There may be others, so nothing is called forbidden. Try a larger --budget.

    """
  with_tool(() => {
    expect run_command("mp --budget 2") == CommandResult { exit_code: 3, stdout: expected }
  })
}

fn refusal(message: Str) -> CommandResult {
  CommandResult { exit_code: 2, stderr: "stale: {message}\n" }
}

test "bad input exits with 2" with scenarios {
  with_tool(() => {
    write_file("binary", [u8(0xff)])
    expect run_command("binary") == refusal("binary: the program isn't UTF-8 text")
    expect run_command("missing") == refusal("missing: no such file or folder")
    expect run_command("-", input: "\nthread 1") == refusal("-:2:8: expected a name")
    expect run_command("-", input: `thread a { r = 1 / 0 }`)
      == refusal("-:1: in one execution, a value is divided by zero")
    expect run_command("mp --budget 0").exit_code == 2
  })
}
