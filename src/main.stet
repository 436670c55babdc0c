// The command line: it reads the files, runs a command and prints what that returns.
import cli
import io
import system
import ./commands
import ./outcome { Outcome }
import ./recipes { Recipes }
import ./request { Request }

// Subscribes to a coating chamber's measurements, decodes its event reports and checks its runs.
type Command =
  | plan(request: cli.File, conversation: cli.FileOrDash?)  // write the messages to send
  // print each run's layers, or with --run NAME just one's
  | decode(request: cli.File, conversation: cli.FileOrDash, DecodeOptions)
  // pass, hold or fail each run against its recipe, or with --run NAME just one
  | check(request: cli.File, recipes: cli.File, conversation: cli.FileOrDash, CheckOptions)

data DecodeOptions {
  csv: Bool,   // print one CSV table of all the runs
  run: Text?,  // print only the table and the warnings of the run with exactly this name
}

data CheckOptions {
  run: Text?,  // print only the verdict and the warnings of the run with exactly this name
}

Command is cli.Cli
DecodeOptions is cli.Cli { run as "--run NAME" }
CheckOptions is cli.Cli { run as "--run NAME" }

type BadFile { message: Text }

fn read_request(file: cli.File) -> Request {
  source = io.read(file.path())
  request.parse(source) catch error { fail BadFile { message: "{file}: {error.reason}" } }
}

fn read_recipes(file: cli.File, wanted: Request) -> Recipes {
  source = io.read(file.path())
  recipes.parse(source, wanted.measurements()) catch error {
    fail BadFile { message: "{file}: {error.reason}" }
  }
}

// A byte that isn't UTF-8 may be in a message that doesn't matter. It's never a valid value.
fn read_log(file: cli.FileOrDash) -> Text {
  io.reader_or_stdin(file.path()).read_all().utf8_lossy()
}

fn run(command: Command) -> Outcome {
  match command {
    :plan(wanted, log) => commands.write_plan(read_request(wanted), log.map(read_log) else "")
    :decode(wanted, log, options) => commands.write_layers(
      read_request(wanted),
      read_log(log),
      if options.csv { :csv } else { :text },
      options.run,
    )
    :check(request_file, recipes_file, log, options) => {
      wanted = read_request(request_file)
      known = read_recipes(recipes_file, wanted)
      commands.write_verdicts(wanted, known, read_log(log), options.run)
    }
  }
}

fn report_error(exit_code: u8, message: Str) -> u8 {
  io.report(exit_code, "error: {system.unquoted_line(message)}")
}

fn main() -> u8 {
  command = cli.read<Command>("coating") catch error { return cli.report(error) }
  outcome = run(command) catch failure {
    return match failure {
      BadFile(error) => report_error(2, error.message)
      io.Error(error) => report_error(2, "{error}")
    }
  }

  for remark in outcome.remarks {
    Log.line("{remark.severity}: {system.unquoted_line(remark.text)}")
  }

  io.with_stdout(add => add(outcome.output)) catch error {
    return report_error(3, "the output is incomplete: {error}")
  }

  outcome.exit_code()
}
