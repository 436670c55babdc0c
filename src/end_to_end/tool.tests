// Runs the commands, for the tests in this folder. Each test starts with `with_tool`.
import server/scenarios { CommandResult, run_command, write_file }
import ../drawn_requests { Wish }
import ../helpers { example_request }
import ./logs { log_of }

// Events 500 and 501 each give a part of a layer's row.
pub const split_row: List<Wish> = [
  Wish { report: 10, quantities: [:run, :layer], events: [500, 501] },
  Wish { report: 11, quantities: [:temperature, :pressure], events: [500] },
  Wish { report: 12, quantities: [:thickness], events: [501] },
]

// Replaces the example request with one for the same variables, in these reports.
pub fn write_request(wishes: [Wish], id_types: Str = "\{}") {
  (variables, _) = example_request.cut_text(`"reports"`)
  reports = wishes.map(wish => wish.json()).join(", ")
  write_file("request.json", "{variables}\"reports\": [{reports}], \"id_types\": {id_types}}")
}

pub fn plan(log: Str) -> CommandResult { run_command("plan request.json -", input: log) }

pub fn decode(log: Str, options: Str = "") -> CommandResult {
  run_command("decode request.json - {options}", input: log)
}

pub fn decode_csv(log: Str) -> CommandResult { decode(log, "--csv") }

pub const csv_heading = "run,layer,temperature (C),pressure (Pa),thickness (nm)\n"

pub fn check(log: Str, options: Str = "") -> CommandResult {
  run_command("check request.json recipes.json - {options}", input: log)
}

pub fn check_run(name: Str, log: Str) -> CommandResult { check(log, "--run {name}") }

// Checks a conversation with these lines. The remarks have to be decode's.
pub fn expect_verdicts(lines: [Text], exit_code: u8, printed: [Str]) {
  log = log_of(lines)
  expect check(log) == CommandResult {
    exit_code,
    stdout: printed.map(line => "{line}\n").join(""),
    stderr: decode_csv(log).stderr,
  }
}
