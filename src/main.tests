// These tests run the real main on a simulated machine. They're about the command line, and those
// in end_to_end/ are about what the commands print.
import server/scenarios { run_command, start_command }
import ./helpers { example_recipes, example_request }

pub const before: Str = embed "../examples/before.sml"

// Runs the scene on a machine that has the example files.
pub fn with_tool(scene: fn()) {
  scenarios.run(
    main,
    autostart: false,
    files: [
      ("request.json", example_request),
      ("recipes.json", example_recipes),
      ("before.sml", before),
    ],
    scene,
  )
}

test "the help describes --run" with scenarios {
  arguments = each("--help", "decode --help", "check --help")
  with_tool(() => { expect run_command(arguments).stdout.contains("--run NAME") })
}

test "--run needs a name, and plan doesn't take it" with scenarios {
  arguments = each(
    "decode request.json before.sml --run",
    "decode request.json before.sml --run --csv",
    "check request.json recipes.json before.sml --run",
    "plan request.json before.sml --run AR-2",
  )
  with_tool(() => {
    refused = run_command(arguments)
    expect refused.exit_code == 2 and refused.stdout == "" and refused.stderr.contains("--run")
  })
}

test "a reader that goes away ends the tool with 141" with scenarios {
  with_tool(() => {
    process = start_command("plan request.json")
    process.close_output()
    expect process.wait_for_exit(1m) == 141
  })
}
