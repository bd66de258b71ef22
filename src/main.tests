// Runs the real main on a simulated machine. The tests of what it prints are in command/, by topic,
// and share these helpers.
import random
import server/scenarios { CommandResult, run_command, write_file }
import ./programs { every_feature, message_passing }
import ./samples { WaitingProgram, random_waiting_program }

// The machine has one file, named mp, which holds `message_passing`.
pub fn with_tool(scene: fn()) {
  scenarios.run(main, autostart: false, files: [("mp", message_passing)], scene)
}

// Runs a check of the tool on each of some generated programs that may hang.
pub fn with_waiting_programs(seed: u64, count: Int, check: fn(WaitingProgram, edit random.Rng)) {
  var rng = random.new(seed)
  with_tool(() => {
    for _ in 0..count { check(random_waiting_program(edit rng), edit rng) }
  })
}

pub fn refusal(message: Str) -> CommandResult {
  CommandResult { exit_code: 2, stderr: "stale: {message}\n" }
}

// Leaves out the padding and the blank lines, which the tests of whole reports cover.
pub fn plain_lines(text: Str) -> List<Text> {
  text.lines().filter(line => not line.is_blank()).map(line => line.words().list().join(" "))
}

// The part of the report that --suggest adds.
pub fn suggested(source: Str, options: Str = "") -> Text {
  output = run_command("- --suggest -q {options}", input: source).stdout
  parts = output.split_text("\n\n").list()
  part = parts.first_where(
    part => part.starts_with("No m")
      or part.starts_with("Suggested")
      or part.starts_with("The budget ran out before")
  ) else panic("it always says something")
  part.trim_end() + "\n"
}

test "bad input exits with 2" with scenarios {
  with_tool(() => {
    write_file("binary", [u8(0xff)])
    expect run_command("binary") == refusal("binary: the program isn't UTF-8 text")
    expect run_command("missing") == refusal("missing: no such file or folder")
    expect run_command("-", input: "\nthread 1") == refusal("-:2:8: expected a name")
    expect run_command("-", input: `thread a { r = 1 / 0 }`)
      == refusal("-:1: in one execution, a value is divided by zero")
    expect run_command("mp --budget -1").exit_code == 2
  })
}

test "damaged input never causes a panic or a hang" (position: u16, new_byte: u8?) with scenarios {
  var input = copy every_feature.bytes
  index = Int(position) % input.size
  if new_byte is some(byte) { input[index] = byte } else { input.truncate(index) }
  with_tool(() => {
    write_file("damaged", input)
    result = run_command("damaged --budget 300")
    expect result.exit_code <= 3
    expect result.stderr.starts_with("stale: damaged:") == (result.exit_code == 2)
    expect result.stdout.is_empty() == (result.exit_code == 2)
  })
}
