// The `stale` command: reads a program, explores it, and prints what was found.
import cli
import io
import scan
import system
import ./budget { Budget }
import ./executions { can_hang }
import ./exploration { explore }
import ./machine
import ./marks
import ./parser
import ./program { Program }
import ./report
import ./suggestion
import ./verdict { Verdict }

// Lists the outcomes of a small concurrent program under a weak memory model.
data Options {
  file: cli.FileOrDash,  // the program, or - for standard input
  // try at most N steps, where a large state or expression counts as several
  budget: Size = 1_000_000,
  no_marks: Bool,  // run the program without its marks and fences
  suggest: Bool,   // find the cheapest marks that cure each failed `expect forbidden` and any hang
  quiet: Bool,     // leave out the executions
}

Options is cli.Cli {
  file as "FILE", budget as "-b --budget N", quiet as "-q --quiet"
}

table Status    | exit_code: u8 {
  done          | 0
  contradicted  | 1
  bad_input     | 2
  out_of_budget | 3
  output_lost   | 4
}

// The part of the report that's about marks.
type Advice =
  | prevention(marks.Prevention?)  // It's none if there are no marks, or exploration didn't finish.
  | suggestion(suggestion.Suggestion?)  // It's none if exploration didn't finish.

type NotText {}

fn run(options: Options) -> Status {
  input = io.reader_or_stdin(options.file.path()).read_all()
  source = input.utf8() else fail NotText {}
  written = parser.parse(source.trim_prefix("\u{feff}"))
  program = if options.no_marks { marks.without(written, marks.sites(written)) } else { written }
  var budget = Budget(options.budget)
  exploration = explore(program, edit budget)
  verdicts = verdict.answer_all(program, exploration)
  advice: Advice = if options.suggest {
    :suggestion(suggestion.suggest(program, exploration, budget))
  } else {
    :prevention(marks.prevention(program, exploration, budget))
  }

  io.with_stdout(print => {
    report.outcomes(program, exploration, print)
    match advice {
      :prevention(some(found)) => report.prevention(program, exploration, found, print)
      :prevention(none) => {}
      :suggestion(found) => report.suggestion(program, found, print)
    }

    print(report.answers(program, exploration, verdicts))
    if not options.quiet { report.executions(program, exploration, verdicts, print) }
  }) catch e {
    return complain(:output_lost, "the output is incomplete: {e}")
  }

  status_of(program, verdicts, exploration.is_finished)
}

fn status_of(program: Program, verdicts: [Verdict], is_finished: Bool) -> Status {
  proved require verdict.are_true(program, verdicts)
  proved require if verdicts.has(:unknown) { not is_finished }

  // A script that looks only at the exit code never misses a hang that's expected to be forbidden.
  claim every question in program.questions {
    if question.condition is :hang and question.expectation == :forbidden and can_hang(program) {
      result.exit_code != 0
    }
  }

  for index, question in program.questions {
    if verdict.contradicts(verdicts[index], question.expectation) { return :contradicted }
  }

  if is_finished { :done } else { :out_of_budget }
}

fn complain(status: Status, message: Str) -> Status {
  _ = io.report(status.exit_code, "stale: {system.unquoted_line(message)}")
  status
}

fn main() -> u8 {
  options = cli.read<Options>("stale") catch e { return cli.report(e) }
  name = options.file.text()
  status = run(options) catch failure {
    complain(:bad_input, match failure {
      io.Error(e) => e.unquoted()
      NotText(_) => "{name}: the program isn't UTF-8 text"
      scan.ParseError(e) => "{name}:{e.line}:{e.column}: {e.message}"
      machine.Fault(e) => "{name}:{e.line}: in one execution, {e.message}"
    })
  }

  status.exit_code
}
