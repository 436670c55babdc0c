// These tests run the real main on a simulated machine.
import server/scenarios { CommandResult, run_command, start_command, write_file }
import ./helpers { define, example_request }

const before: Str = embed "../examples/before.sml"
const expected_plan: Str = embed "../examples/plan.sml"

fn with_tool(scene: fn()) {
  scenarios.run(
    main,
    autostart: false,
    files: [("request.json", example_request), ("before.sml", before)],
    scene,
  )
}

test "plan replaces the one report that differs" with scenarios {
  with_tool(() => {
    expect run_command("plan request.json before.sml") == CommandResult { stdout: expected_plan }
    expect run_command("plan request.json").stdout.starts_with("// Step 1 of 3: Define reports\n")
  })
}

test "a plan counts once it's accepted, and not when it's sent" with scenarios {
  replies = "S2F38 #4 <B 0>. S2F36 #5 <B 0>. S2F34 #6 <B 0>. S2F34 #7 <B 0>. S2F36 #8 <B 0>."
  with_tool(() => {
    log = before + expected_plan + replies
    expect run_command("plan request.json -", input: log + "S2F38 #9 <B 0>.")
      == CommandResult { stderr: "note: the chamber already matches the request\n" }

    unfinished = run_command("plan request.json -", input: log)
    expect unfinished.exit_code == 1 and unfinished.stderr.contains("has no reply")
    expect unfinished.stdout.starts_with("// Step 1 of 1: Enable events\nS2F37 W #10\n")
  })
}

test "ids are written in the request's types, and never cut down to fit" with scenarios {
  with_tool(() => {
    types = `"id_types": {"data": "I1", "event": "U2", "report": "U1", "variable": "I8"}, "reports"`
    write_file("request.json", example_request.replace(`"reports"`, types))
    written = run_command("plan request.json").stdout
    expect ["<I1 0>", "<U2 500>", "<U1 11>", "<I8 2003>"].all(item => written.contains(item))

    write_file("request.json", example_request.replace("500", "4294967296"))
    expect run_command("plan request.json") == CommandResult {
      exit_code: 2,
      stderr: "error: the id 4294967296 doesn't fit in U4, so change id_types\n",
    }
  })
}

test "nothing is planned from input that can't be understood" with scenarios {
  with_tool(() => {
    expect run_command("plan request.json -", input: define("1: 2") + "S2F34 <B")
      == CommandResult { exit_code: 2, stderr: "error: stopped at line 2: expected a value or >\n" }
    expect run_command("plan request.json x")
      == CommandResult { exit_code: 2, stderr: "error: \"x\": no such file or folder\n" }

    write_file("empty.json", `{"variables": [], "reports": []}`)
    expect run_command("plan empty.json")
      == CommandResult { exit_code: 2, stderr: "error: empty.json: no variable is named \"run\"\n" }
  })
}

test "a reader that goes away ends the tool with 141" with scenarios {
  with_tool(() => {
    process = start_command("plan request.json")
    process.close_output()
    expect process.wait_for_exit(1m) == 141
  })
}
