// These tests run the real main on a simulated machine.
import server/scenarios { CommandResult, run_command, start_command, write_file }
import ./drawn_requests { Wish }
import ./end_to_end/logs {
  accepted, answered, good_run, layer_event, log_of, measured, new_report, remote_command,
  reversed_report, subscription,
}
import ./end_to_end/tool {
  check, check_run, csv_heading, decode, decode_csv, expect_verdicts, plan, split_row,
  write_request,
}
import ./helpers { define, enable, event, example_recipes, example_request, link }

const before: Str = embed "../examples/before.sml"
const example_log: Str = embed "../examples/conversation.sml"
const expected_plan: Str = embed "../examples/plan.sml"

fn with_tool(scene: fn()) {
  scenarios.run(
    main,
    autostart: false,
    files: [
      ("request.json", example_request),
      ("recipes.json", example_recipes),
      ("before.sml", before),
    ],
    scene,
  )
}

test "plan replaces the one report that differs" with scenarios {
  with_tool(() => {
    expect run_command("plan request.json before.sml") == CommandResult { stdout: expected_plan }
    expect run_command("plan request.json").stdout.starts_with("// Step 1 of 3: Define reports\n")
  })
}

test "a plan counts once it's accepted, and not when it's sent" with scenarios {
  replies = "S2F38 #4 <B 0>. S2F36 #5 <B 0>. S2F34 #6 <B 0>. S2F34 #7 <B 0>. S2F36 #8 <B 0>."
  with_tool(() => {
    log = before + expected_plan + replies
    expect plan(log + "S2F38 #9 <B 0>.")
      == CommandResult { stderr: "note: the chamber already matches the request\n" }

    unfinished = plan(log)
    expect unfinished.exit_code == 1 and unfinished.stderr.contains("has no reply")
    expect unfinished.stdout.starts_with("// Step 1 of 1: Enable events\nS2F37 W #10\n")
  })
}

test "plan says what becomes of other people's events" with scenarios {
  with_tool(() => {
    linked = before + link("600: 10 11") + "S2F36 <B 0>."
    unlinked = linked + link("500:, 600:") + "S2F36 <B 0>."
    relinked = unlinked + link("600: 10") + "S2F36 <B 0>."
    expect plan(linked).stderr.lines() == [
      "note: event 600 also sends report 11, which will change",
      "note: event 600 is disabled, and will stay so",
    ]
    expect plan(unlinked).stderr
      == "note: event 600 was unlinked from reports [10, 11], and will stay so\n"
    expect plan(relinked).stderr == "note: event 600 is disabled, and will stay so\n"
  })
}

fn expect_plan(log: Str, steps: [Text], notes: [Text]) {
  planned = plan(log)
  expect helpers.messages(planned.stdout).map(helpers.change)
    == steps.map(step => helpers.change(helpers.message(step)))
  expect planned.stderr == notes.map(note => "note: {note}\n").join("")
  expect planned.exit_code == 0
}

// Event 500 also sent someone else's report 77, and a plan has got as far as deleting report 11.
fn cut_short() -> Text {
  accepted([
    define("10: 1001 1002, 11: 2001 2002, 77: 3001"),
    link("500: 10 77 11"),
    enable(true, "500"),
    enable(false, "500"),
    link("500:"),
    define("11:"),
  ])
}

const define_refused = "the S2F33 on line 7 was refused: not enough space (code 1)"

// The example request, with report 12 in place of 11.
const renumbered: List<Wish> = [
  Wish { report: 10, quantities: [:run, :layer], events: [500] },
  Wish { report: 12, quantities: [:temperature, :pressure, :thickness], events: [500] },
]

test "an event gets back its reports after a refused definition" with scenarios {
  with_tool(
    () => expect_plan(
      cut_short() + answered(define(new_report), 1),
      [define(new_report), link("500: 10 77 11"), enable(true, "500")],
      [define_refused, "event 500 gets back report 77"],
    )
  )
}

test "an event gets back its reports after a refused or unanswered link" with scenarios {
  log = cut_short() + accepted([define(new_report)])
  relink = link(each("500: 10 77 11", "500: 10 11"))
  with_tool(() => {
    expect_plan(
      log + answered(relink, 1),
      [link("500: 10 77 11"), enable(true, "500")],
      [
        "the S2F35 on line 8 was refused: not enough space (code 1)",
        "event 500 gets back report 77",
      ],
    )

    unanswered = plan(log + relink)
    expect unanswered.exit_code == 1 and unanswered.stdout.contains("<U4 10> <U4 77> <U4 11>")
  })
}

test "a deleted report doesn't come back once the request has another id" with scenarios {
  with_tool(() => {
    write_request(renumbered)
    expect_plan(
      cut_short() + answered(define(new_report), 4),
      [define("12: 2001 2002 2003"), link("500: 10 77 12"), enable(true, "500")],
      [
        "the S2F33 on line 7 was refused: a variable doesn't exist (code 4)",
        "event 500 gets back report 77",
      ],
    )
  })
}

test "a deleted report doesn't come back when its id is defined again" with scenarios {
  deletion = define(each("77:", ""))
  with_tool(
    () => expect_plan(
      cut_short()
        + answered(define(new_report), 1)
        + accepted([deletion, define("10: 1001 1002, 77: 3002")]),
      [define(new_report), link("500: 10 11"), enable(true, "500")],
      [define_refused],
    )
  )
}

test "the note about an unlinked event outside the request names deleted reports too"
    with scenarios {
  log = accepted([
    define("77: 1, 78: 2"),
    link("600: 77 78"),
    link("600:"),
    define(each("77:", "")),
  ])
  with_tool(
    () => expect_plan(
      log,
      [define("10: 1001 1002, {new_report}"), link("500: 10 11"), enable(true, "500")],
      ["event 600 was unlinked from reports [77, 78], and will stay so"],
    )
  )
}

test "an accepted link stands, and nothing older comes back" with scenarios {
  log = cut_short() + accepted([define(new_report), link("500: 10 11")])
  with_tool(() => expect_plan(log, [enable(true, "500")], []))
}

test "every plan names an event that a refused enable left disabled" with scenarios {
  log = accepted([
    define("10: 1001 1002, 11: 2001 2002"),
    link("500: 10 11, 600: 11"),
    enable(true, "500 600"),
    enable(false, "500 600"),
    link("500:, 600:"),
    define("11:"),
    define(new_report),
    link("500: 10 11, 600: 11"),
  ]) + answered(enable(true, "500 600"), 1)
  notes: List<Text> = [
    "the S2F37 on line 9 was refused: an event doesn't exist (code 1)",
    "event 600 is disabled, and will stay so",
  ]
  with_tool(() => {
    expect_plan(log, [enable(true, "500")], notes)
    expect_plan(
      log + accepted([enable(true, "500")]),
      [],
      notes + ["the chamber already matches the request"],
    )
  })
}

test "an event that a plan left disabled is named even once it shares no report" with scenarios {
  log = accepted([
    define("10: 1001 1002, 11: 2001 2002, 77: 3001"),
    link("500: 10 11, 600: 11 77"),
    enable(true, "500 600"),
    enable(false, "500 600"),
  ]) + answered(link("500:, 600:"), 1)
  notes: List<Text> = [
    "the S2F35 on line 5 was refused: not enough space (code 1)",
    "event 600 is disabled, and will stay so",
  ]
  with_tool(() => {
    expect_plan(
      log + accepted([define("11:")]),
      [link("500:"), define(new_report), link("500: 10 11"), enable(true, "500")],
      notes,
    )

    write_request(renumbered)
    expect_plan(
      log,
      [link("500:"), define("12: 2001 2002 2003"), link("500: 10 11 12"), enable(true, "500")],
      notes,
    )
  })
}

test "ids are written in the request's types, and never cut down to fit" with scenarios {
  with_tool(() => {
    types = `"id_types": {"data": "I1", "event": "U2", "report": "U1", "variable": "I8"}, "reports"`
    write_file("request.json", example_request.replace(`"reports"`, types))
    written = run_command("plan request.json").stdout
    expect ["<I1 0>", "<U2 500>", "<U1 11>", "<I8 2003>"].all(item => written.contains(item))

    write_file("request.json", example_request.replace("500", "4294967296"))
    expect run_command("plan request.json") == CommandResult {
      exit_code: 2,
      stderr: "error: the id 4294967296 doesn't fit in U4, so change id_types\n",
    }
  })
}

test "nothing is planned from input that can't be understood" with scenarios {
  with_tool(() => {
    expect plan(define("1: 2") + "S2F34 <B")
      == CommandResult { exit_code: 2, stderr: "error: stopped at line 2: expected a value or >\n" }
    expect run_command("plan request.json x")
      == CommandResult { exit_code: 2, stderr: "error: \"x\": no such file or folder\n" }

    write_file("empty.json", `{"variables": [], "reports": []}`)
    expect run_command("plan empty.json")
      == CommandResult { exit_code: 2, stderr: "error: empty.json: no variable is named \"run\"\n" }
  })
}

test "a reader that goes away ends the tool with 141" with scenarios {
  with_tool(() => {
    process = start_command("plan request.json")
    process.close_output()
    expect process.wait_for_exit(1m) == 141
  })
}

test "decode prints a table for each run, and says what's missing from it" with scenarios {
  stdout = """
    Run AR-0412
    layer  temperature (C)  pressure (Pa)  thickness (nm)
        1            249.8         0.0021               -

    Run AR-0413
    layer  temperature (C)  pressure (Pa)  thickness (nm)
        1            250.1         0.0020            14.2
        2                -              -               -
        3            250.9         0.0023           118.6

    """
  with_tool(() => {
    decoded = decode(example_log)
    expect decoded.exit_code == 1 and decoded.stdout == stdout
    expect decoded.stderr.lines() == [
      "note: the S2F33 on line 27 was refused: not enough space (code 1)",
      "warning: line 41: a report was left out: expected one F4 for pressure in report 11, but got 1 A value",
      "warning: run AR-0412, layer 1 has no thickness",
      "warning: run AR-0413, layer 2 has no temperature or pressure or thickness",
    ]
  })
}

test "repeats and other traffic are harmless, and a run's name can't be a formula" with scenarios {
  log = subscription() + layer_event("=A1", 1).repeat(2) + event(600, [(99, "<J>")]) + "S1F1 W."
  with_tool(() => {
    expect decode_csv(log)
      == CommandResult { stdout: csv_heading + `"'=A1","1","1","2","3"` + "\n" }
  })
}

test "a signed float with a bare point stays a number in CSV" with scenarios {
  log = subscription() + layer_event("R", 1, "<F4 -5.E+01> <F4 +2.e-3> <F4 1.E2>")
  with_tool(() => {
    expect decode_csv(log)
      == CommandResult { stdout: csv_heading + `"R","1","-5E+01","+2e-3","1.E2"` + "\n" }
  })
}

test "a layer that's reported with other values keeps both" with scenarios {
  log = subscription() + layer_event("R", 1) + layer_event("R", 1, "<F4 1> <F4 2> <F4 4>")
  with_tool(() => {
    expect decode_csv(log) == CommandResult {
      exit_code: 1,
      stdout: csv_heading + "R,1,1,2,3\nR,1,1,2,4\n",
      stderr: "warning: line 4: run R, layer 1 has new values, so it gets another row\n",
    }
  })
}

test "an event with no run isn't put in the one before it" with scenarios {
  log = subscription() + layer_event("R", 1) + event(500, [(11, "<F4 7> <F4 8> <F4 9>")])
  with_tool(() => {
    expect decode_csv(log) == CommandResult {
      exit_code: 1,
      stdout: csv_heading + "R,1,1,2,3\n",
      stderr: "warning: line 4: the event was left out: its run isn't known\n",
    }
  })
}

test "a comment that ends in a carriage return hides no later layer" with scenarios {
  log = subscription() + layer_event("R", 1) + "// shift change\n" + layer_event("R", 2)
  with_tool(() => {
    expect decode_csv(log.replace("\n", "\r"))
      == CommandResult { stdout: csv_heading + "R,1,1,2,3\nR,2,1,2,3\n" }
  })
}

test "two lost quotes can't hide the messages between carriage returns" with scenarios {
  hidden = layer_event("R", 2).replace("\n", "\r")
  log = subscription() + layer_event("R", 1) + "S10F1 <A \"door> .\r{hidden}S10F1 <A shut\"> .\r"
  stderr = "error: stopped at line 4: a quote isn't closed\n"
  with_tool(() => {
    expect decode_csv(log)
      == CommandResult { exit_code: 2, stdout: csv_heading + "R,1,1,2,3\n", stderr }
    expect plan(log) == CommandResult { exit_code: 2, stderr }
  })
}

test "a comment right after a value isn't a part of it" with scenarios {
  log = subscription() + layer_event("R", 1, "<F4 1/* C */> <F4 2// Pa\n> <F4 3>")
  with_tool(() => {
    expect decode_csv(log) == CommandResult { stdout: csv_heading + "R,1,1,2,3\n" }
  })
}

const first_values = "<F4 250.1> <F4 0.002> <F4 14.2>"
const first_row = "R1,1,250.1,0.002,14.2\n"

test "a comment that lacks its end can't hide a redefinition" with scenarios {
  redefinition = accepted([
    enable(false, "500"),
    link("500:"),
    define("11:"),
    define("11: 2003 2002 2001"),
    link("500: 10 11"),
    enable(true, "500"),
  ])
  log = subscription()
    + layer_event("R1", 1, first_values)
    + "/* new order\n{redefinition}/* second layer */\n"
    + layer_event("R1", 2, "<F4 33.0> <F4 0.002> <F4 250.4>")
  with_tool(() => {
    expect decode_csv(log) == CommandResult {
      exit_code: 2,
      stdout: csv_heading + first_row,
      stderr: "error: stopped at line 4: a comment isn't closed before the next /*\n",
    }
  })
}

test "nothing is planned after a comment that lacks its end" with scenarios {
  log = "// Monday\n/* the setup\n{subscription()}/* done */\n"
  with_tool(() => {
    expect plan(log) == CommandResult {
      exit_code: 2,
      stderr: "error: stopped at line 2: a comment isn't closed before the next /*\n",
    }
  })
}

test "a /* in quotes or after // starts no comment" with scenarios {
  log = subscription()
    + "// from logs/*.sml and old/*.sml\n/* one // *//* two */ /***/\n"
    + layer_event("R/*1/*", 1)
  with_tool(() => {
    expect decode_csv(log) == CommandResult { stdout: csv_heading + "R/*1/*,1,1,2,3\n" }
  })
}

test "nothing is decoded once the definitions are unclear" with scenarios {
  log = subscription() + layer_event("R", 1) + "S2F34 <B 0>." + layer_event("R", 2)
  with_tool(() => {
    expect decode_csv(log) == CommandResult {
      exit_code: 2,
      stdout: csv_heading + "R,1,1,2,3\n",
      stderr: "error: stopped at line 4: this reply's request isn't in the conversation\n",
    }
  })
}

test "an abort that could be a remote command's stops the reading" with scenarios {
  log = define("10: 1001 1002, {new_report}")
    + remote_command()
    + "S2F0 .\n"
    + define("10: 1001 1002, 11: 2003 2002 2001")
    + "S2F34 <B 0> .\nS2F34 <B 3> .\n"
    + accepted([link("500: 10 11"), enable(true, "500")])
    + layer_event("R1", 1, first_values)
  stderr = "error: stopped at line 3: this could answer the S2F33 on line 1 "
    + "or the S2F41 on line 2, so give each its own #number\n"
  with_tool(() => {
    expect decode_csv(log) == CommandResult {
      exit_code: 2,
      stdout: csv_heading,
      stderr: stderr + "note: the requested events reported no layers\n",
    }

    expect plan(log) == CommandResult { exit_code: 2, stderr }
  })
}

test "an abort can't be of a message that's answered, has no W or is in another stream"
    with scenarios {
  log = subscription()
    + define("11:")
    + remote_command()
    + "S2F42 <L <B 2> <L>> .\nS2F41 <L <A 'START'> <L>> .\nS1F3 W <L> .\nS2F0 .\n"
    + layer_event("R1", 1, first_values)
  with_tool(() => {
    expect decode_csv(log) == CommandResult {
      stdout: csv_heading + first_row,
      stderr: "note: the S2F33 on line 3 was refused: the transaction was aborted\n",
    }
  })
}

test "other requests and their replies get no remark by themselves" with scenarios {
  log = subscription()
    + remote_command().repeat(3)
    + "S2F15 W <L> .\nS2F42 <A '?'> .\nS2F0 .\nS2F18 <A '270108'> .\n"
    + layer_event("R1", 1, first_values)
  with_tool(() => {
    expect decode_csv(log) == CommandResult { stdout: csv_heading + first_row }
  })
}

fn expect_headers(log: Str, headers: [Str]) {
  planned = plan(log)
  expect planned.stdout.lines().filter(line => line.starts_with("S")) == headers
  expect planned.exit_code == 0 and planned.stderr == ""
}

test "a plan skips the numbers of other requests while they wait" with scenarios {
  defined = define("10: 1001 1002, {new_report}", "#1") + "S2F34 #1 <B 0> .\n"
  with_tool(() => {
    expect_headers(
      defined + remote_command("#2") + "S2F15 W #3 <L> . S2F16 #3 <B 0> ." + remote_command("#4"),
      ["S2F35 W #3", "S2F37 W #5"],
    )
    expect_headers(
      defined
        + link("500: 10 11", "#2")
        + remote_command("#3")
        + remote_command("#4")
        + "S2F0 #4 . S2F36 #2 <B 0> .",
      ["S2F37 W #4"],
    )
  })
}

table Layout | ids: Str {
  requested  | "2001 2002 2003"
  rotated    | "2003 2001 2002"
  short      | "2002 2001"
  foreign    | "9 2003 2001"
}

table Response | sml: Str {
  accepts      | "S2F34 # <B 0>."
  refuses      | "S2F34 # <B 3>."
  aborts       | "S2F0 # ."
  is_silent    | ""
}

type Happening = redefine(Layout, Response) | layer(is_short: Bool, is_mistyped: Bool)

test "decode matches a model that only remembers the last accepted layout" (
  happenings: List<Happening>,
) with scenarios {
  var log = subscription(), expected: Text = csv_heading
  var accepted = Layout.requested, is_clean = true
  for step, happening in happenings {
    match happening {
      :redefine(layout, response) => {
        log += define("11: {layout.ids}", "#{step}") + response.sml.replace("#", "#{step}")
        if response == :accepts { accepted = layout }
        if response == :is_silent { is_clean = false }
      }
      :layer(is_short, is_mistyped) => {
        values = "<F4 {step}.0> <{if is_mistyped { "F8" } else { "F4" }} {step}.1>"
        log += layer_event("R", step, if is_short { values } else { "{values} <F4 {step}.2>" })
        fits = not is_mistyped and is_short == (accepted == :short)
        cells = ["2001", "2002", "2003"].map(id => {
          if fits and accepted.ids.words().list().find(id) is some(at) { "{step}.{at}" } else { "" }
        })

        expected += "R,{step},{cells.join(",")}\n"
        if cells.has("") { is_clean = false }
      }
    }
  }

  with_tool(() => {
    decoded = decode_csv(log)
    expect decoded.stdout == expected
    expect decoded.exit_code == if is_clean { 0 } else { 1 }
  })
}

test "runs pass by the recipe with the longest prefix, even at their limits" with scenarios {
  others = """
    "recipes": [
      \{"name": "Any", "prefix": "", "layers": [\{}]},
      \{"name": "Plastic", "prefix": "AR-P", "limits": \{"temperature": [245, 255]},
        "layers": [\{"temperature": [null, 80]}]},
    """
  with_tool(() => {
    write_file("recipes.json", example_recipes.replace(`"recipes": [`, others))
    expect_verdicts(
      [
        measured("AR-1", 2, "255 0.002 32.00"),
        measured("AR-1", 1, "245.0 0.0030 1.45E+01"),
        measured("AR-P7", 1, "60.5 0.5 99.0").repeat(2),
        measured("ar-2", 1, "250.0 0.002 500"),
      ],
      0,
      ["AR-1: PASS (AR2)", "AR-P7: PASS (Plastic)", "ar-2: PASS (Any)"],
    )
  })
}

test "a value outside its limits, or a layer outside the recipe, fails the run" with scenarios {
  log = [
    measured("AR-2", 1, "244.9 0.0031 14.50000000000000000001"),
    measured("AR-2", 10, "20 0.002 1"),
    measured("AR-2", 0, "250.0 0.002 0"),
    good_run("AR-1"),
  ]
  printed = [
    "AR-2: FAIL (AR2)",
    "  layer 0: not in the recipe",
    "  layer 1: temperature 244.9 is below 245",
    "  layer 1: pressure 0.0031 is above 3e-3",
    "  layer 1: thickness 14.50000000000000000001 is above 14.5",
    "  layer 2: missing",
    "  layer 10: not in the recipe",
    "AR-1: PASS (AR2)",
  ]
  with_tool(() => expect_verdicts(log, 4, printed))
}

test "a run that lacks a layer or a recipe is held" with scenarios {
  log = [measured("AR-1", 2, "250.0 0.002 33.0"), measured("ZZ-1", 1, "250.0 0.002 14.0")]
  printed = ["AR-1: HOLD (AR2)", "  layer 1: missing", "ZZ-1: HOLD (no recipe)"]
  with_tool(() => expect_verdicts(log, 1, printed))
}

test "all of a layer's rows are checked, and no finding is printed twice" with scenarios {
  log = [
    measured("AR-1", 2, "256 0.002 30.0"),
    measured("AR-1", 2, "256 0.002 31.0"),
    good_run("AR-1"),
    good_run("AR-2"),
    measured("AR-2", 1, "250.0 0.002 14.1"),
  ]
  printed = [
    "AR-1: FAIL (AR2)",
    "  layer 2: 3 rows",
    "  layer 2: temperature 256 is above 255",
    "  layer 2: thickness 30.0 is below 32",
    "  layer 2: thickness 31.0 is below 32",
    "AR-2: HOLD (AR2)",
    "  layer 1: 2 rows",
  ]
  with_tool(() => expect_verdicts(log, 4, printed))
}

test "left-out data holds its own run, or else the runs on each side" with scenarios {
  log = [
    good_run("AR-1"),
    event(500, [(10, "<U2 3>"), (11, "<F4 250.0> <F4 0.002> <F4 50.0>")]),
    measured("AR-2", 1, "250.0 0.002 14.0"),
    layer_event("AR-2", 2, "<F4 250.0> <A 'OVER'> <F4 33.0>"),
    good_run("AR-3"),
    layer_event("AR-4", 1, "<F4 250.0> <A 'OVER'> <F4 14.0>"),
    good_run("AR-4"),
  ]
  printed = [
    "AR-1: HOLD (AR2)",
    "  line 5: data left out",
    "AR-2: HOLD (AR2)",
    "  layer 2: no temperature",
    "  layer 2: no pressure",
    "  layer 2: no thickness",
    "  line 5: data left out",
    "  line 7: data left out",
    "AR-3: PASS (AR2)",
    "AR-4: HOLD (AR2)",
    "  line 10: data left out",
  ]
  with_tool(() => expect_verdicts(log, 1, printed))
}

test "events with no readable id are left out whole, and unrequested ones aren't" with scenarios {
  log = [event(600, []), "S6F11 . S6F11 <L> .\n", good_run("AR-1"), good_run("AR-2")]
  printed = ["AR-1: HOLD (AR2)", "  line 4: data left out", "AR-2: PASS (AR2)"]
  with_tool(() => expect_verdicts(log, 1, printed))
}

test "no run passes after an error, whose exit code comes before a failure's" with scenarios {
  log = [
    good_run("AR-1"),
    measured("AR-2", 1, "250.0 0.002 13.4"),
    each("S2F34 #9 <B 0> .\n", "S10F1 W <L <B 0> <A \"door\ropen\">> .\n"),
    measured("AR-2", 2, "250.0 0.002 33.0"),
  ]
  printed = [
    "AR-1: HOLD (AR2)",
    "  line 6: reading stopped",
    "AR-2: FAIL (AR2)",
    "  layer 1: thickness 13.4 is below 13.5",
    "  layer 2: missing",
    "  line 6: reading stopped",
  ]
  with_tool(() => expect_verdicts(log, 2, printed))
}

test "a check with a warning, or with no runs, exits with 1" with scenarios {
  with_tool(() => {
    expect_verdicts([good_run("AR-1"), define("11:")], 1, ["AR-1: PASS (AR2)"])
    expect_verdicts([], 1, [])
  })
}

test "nothing is checked if any recipe has a fault" with scenarios {
  mirror = `"recipes": [{"name": "Mirror", "prefix": "HR-", "layers": [{"thicknes": [90, 110]}]},`
  stderr = "error: recipes.json: recipe \"Mirror\", layer 1: no column is named \"thicknes\"\n"
  with_tool(() => {
    write_file("recipes.json", example_recipes.replace(`"recipes": [`, mirror))
    expect check(subscription() + good_run("AR-1")) == CommandResult { exit_code: 2, stderr }
  })
}

// AR-1 fails, AR-2 passes, and AR-20 is held, in between AR-2's two layers.
fn three_runs() -> Text {
  log_of([
    measured("AR-1", 1, "250.0 0.0021 14.0"),
    measured("AR-1", 2, "250.2 0.0022 33.0"),
    measured("AR-1", 2, "250.2 0.0022 34.1"),
    measured("AR-2", 1, "249.8 0.0020 14.2"),
    measured("AR-20", 1, "251.0 0.0024 13.9"),
    layer_event("AR-20", 2, "<F4 251.3> <A 'OVER'> <F4 33.5>"),
    measured("AR-2", 2, "250.1 0.0023 32.8"),
  ])
}

test "check --run gives one run's verdict, warnings and exit code" with scenarios {
  with_tool(() => {
    expect check_run("AR-2", three_runs()) == CommandResult { stdout: "AR-2: PASS (AR2)\n" }
    expect check_run("AR-1", three_runs()) == CommandResult {
      exit_code: 4,
      stdout: "AR-1: FAIL (AR2)\n  layer 2: 2 rows\n  layer 2: thickness 34.1 is above 34\n",
      stderr: "warning: line 5: run AR-1, layer 2 has new values, so it gets another row\n",
    }

    held = check_run("AR-20", three_runs())
    expect held.exit_code == 1
      and held.stdout.lines() == [
        "AR-20: HOLD (AR2)",
        "  layer 2: no temperature",
        "  layer 2: no pressure",
        "  layer 2: no thickness",
        "  line 8: data left out",
      ]
    expect held.stderr.lines() == [
      "warning: line 8: a report was left out: expected one F4 for pressure in report 11, but got 1 A value",
      "warning: run AR-20, layer 2 has no temperature or pressure or thickness",
    ]
  })
}

test "decode --run prints one run's table" with scenarios {
  stdout = """
    Run AR-2
    layer  temperature (C)  pressure (Pa)  thickness (nm)
        1            249.8         0.0020            14.2
        2            250.1         0.0023            32.8

    """
  with_tool(() => {
    expect decode(three_runs(), "--run AR-2") == CommandResult { stdout }
  })
}

test "--run matches an integer as decode shows it" with scenarios {
  log = log_of(["310> <U2 1", "0x1F> <U2 1", "31> <U2 2"].map(identity => {
    event(500, [(10, "<U4 {identity}>"), (11, "<F4 1> <F4 2> <F4 3>")])
  }))

  with_tool(() => {
    write_file("request.json", example_request.replace(`"type": "A"`, `"type": "U4"`))
    expect decode(log, "--csv --run 31")
      == CommandResult { stdout: csv_heading + "31,1,1,2,3\n31,2,1,2,3\n" }
    expect decode(log, "--csv --run 0x1F").stdout == csv_heading
  })
}

test "a name that no run has gets a warning, and no output but the headings" with scenarios {
  name = each("AR-9", "ar-2", "AR-")
  nothing = CommandResult { exit_code: 1, stderr: "warning: no run is named \"{name}\"\n" }
  with_tool(() => {
    expect check_run(name, three_runs()) == nothing
    expect decode(three_runs(), "--run {name}") == nothing
    expect decode(three_runs(), "--csv --run {name}")
      == CommandResult { ..nothing, stdout: csv_heading }
  })
}

test "--run keeps notes, errors and the warnings about a missing reply" with scenarios {
  error = "error: stopped at line 10: this reply's request isn't in the conversation\n"
  with_tool(() => {
    expect check_run("AR-2", three_runs() + enable(false, "500")) == CommandResult {
      exit_code: 1,
      stdout: "AR-2: PASS (AR2)\n",
      stderr: "warning: the S2F37 on line 10 has no reply, so it isn't counted as accepted\n",
    }

    expect check_run("AR-2", three_runs() + answered(define("11:"), 1)) == CommandResult {
      stdout: "AR-2: PASS (AR2)\n",
      stderr: "note: the S2F33 on line 10 was refused: not enough space (code 1)\n",
    }

    expect check_run("AR-2", three_runs() + "S2F34 <B 0>.") == CommandResult {
      exit_code: 2,
      stdout: "AR-2: HOLD (AR2)\n  line 10: reading stopped\n",
      stderr: error,
    }

    expect check_run("AR-9", three_runs() + "S2F34 <B 0>.")
      == CommandResult { exit_code: 2, stderr: error + "warning: no run is named \"AR-9\"\n" }
  })
}

test "an event with no known run is a warning for the runs around it, and else a note"
    with scenarios {
  log = log_of([
    measured("AR-1", 1, "250.0 0.002 14.0"),
    good_run("AR-2"),
    event(500, [(11, "<F4 250.0> <F4 0.002> <F4 50.0>")]),
    good_run("AR-3"),
    measured("AR-1", 2, "250.0 0.002 33.0"),
    good_run("AR-4"),
  ])
  warning = "warning: line 6: the event was left out: its run isn't known\n"
  with_tool(() => {
    for name in ["AR-2", "AR-3"] {
      stdout = "{name}: HOLD (AR2)\n  line 6: data left out\n"
      expect check_run(name, log) == CommandResult { exit_code: 1, stdout, stderr: warning }
    }

    expect check_run("AR-1", log)
      == CommandResult { exit_code: 1, stdout: "AR-1: PASS (AR2)\n", stderr: warning }
    expect check_run("AR-4", log) == CommandResult {
      stdout: "AR-4: PASS (AR2)\n",
      stderr: "note: events with no known run were left out elsewhere, the last on line 6\n",
    }
  })
}

test "--run needs a name, and plan doesn't take it" with scenarios {
  arguments = each(
    "decode request.json before.sml --run",
    "decode request.json before.sml --run --csv",
    "check request.json recipes.json before.sml --run",
    "plan request.json before.sml --run AR-2",
  )
  with_tool(() => {
    refused = run_command(arguments)
    expect refused.exit_code == 2 and refused.stdout == "" and refused.stderr.contains("--run")
  })
}

test "the help describes --run" with scenarios {
  arguments = each("--help", "decode --help", "check --help")
  with_tool(() => { expect run_command(arguments).stdout.contains("--run NAME") })
}

// Thickness has moved from event 500, a layer's start, to 501, its end.
const thickness_moved: List<Wish> = [
  Wish { report: 10, quantities: [:run, :layer], events: [500, 501] },
  Wish { report: 11, quantities: [:thickness], events: [501] },
  Wish { report: 12, quantities: [:temperature, :pressure], events: [500] },
]

// Report 11 is still linked to event 500, so both events send the thickness.
fn expect_after_move(events: [Text], expected: CommandResult) {
  log = accepted([
    define("10: 1001 1002, 11: 2003, 12: 2001 2002"),
    link("500: 10 11 12, 501: 10 11"),
  ]) + events.join("")
  with_tool(() => {
    write_request(thickness_moved)
    expect check(log) == expected
  })
}

fn layer_start(layer: Int, thickness: Str) -> Text {
  event(500, [(10, "<A 'AR-1'> <U2 {layer}>"), (11, thickness), (12, "<F4 250> <F4 0.002>")])
}

fn layer_end(layer: Int, thickness: Str) -> Text {
  event(501, [(10, "<A 'AR-1'> <U2 {layer}>"), (11, thickness)])
}

test "a value that wasn't asked of its event can't fail or hold a good run" with scenarios {
  expect_after_move(
    [
      layer_start(1, "<F4 0>"),
      layer_end(1, "<F4 14>"),
      layer_start(2, "<A 'NONE'>"),
      layer_end(2, "<F4 33>"),
    ],
    CommandResult { stdout: "AR-1: PASS (AR2)\n" },
  )
}

test "a value that wasn't asked of its event can't stand in for a missing one" with scenarios {
  expect_after_move([layer_start(1, "<F4 14>"), layer_start(2, "<F4 33>")], CommandResult {
    exit_code: 1,
    stdout: "AR-1: HOLD (AR2)\n  layer 1: no thickness\n  layer 2: no thickness\n",
    stderr: [1, 2].map(layer => "warning: run AR-1, layer {layer} has no thickness\n").join(""),
  })
}

// The run is alone in report 10, so it's still known when report 11 is left out with the layer.
const run_apart: List<Wish> = [
  Wish { report: 10, quantities: [:run], events: [500] },
  Wish { report: 11, quantities: [:layer, :temperature, :pressure, :thickness], events: [500] },
]

// Each event is given as its run and its layer, from line 3. Layer 3's pressure isn't an F4.
fn run_apart_log(events: [(Text, Int)]) -> Text {
  sent = events.map(((run, layer)) => {
    values = ["<F4 0.002> <F4 14>", "<F4 0.002> <F4 33>", "<A 'OVER'> <F4 99>"][layer - 1]
    event(500, [(10, "<A '{run}'>"), (11, "<U2 {layer}> <F4 250> {values}")])
  })

  accepted([define("10: 1001, 11: 1002 2001 2002 2003"), link("500: 10 11")]) + sent.join("")
}

fn lost_layer_warnings(line: Int) -> Text {
  """
    warning: line {line}: a report was left out: expected one F4 for pressure in report 11, but got 1 A value
    warning: line {line}: the event was left out: its layer isn't known

    """
}

test "an event whose layer is lost holds the run that it names, and no other" with scenarios {
  log = run_apart_log([("AR-1", 1), ("AR-1", 2), ("AR-2", 1), ("AR-1", 3), ("AR-2", 2)])
  with_tool(() => {
    write_request(run_apart)
    expect check(log) == CommandResult {
      exit_code: 1,
      stdout: "AR-1: HOLD (AR2)\n  line 6: data left out\nAR-2: PASS (AR2)\n",
      stderr: lost_layer_warnings(6),
    }

    expect check_run("AR-2", log) == CommandResult { stdout: "AR-2: PASS (AR2)\n" }
  })
}

test "an event whose layer is lost holds its run, even if that run's table starts later"
    with scenarios {
  log = run_apart_log([("AR-2", 1), ("AR-1", 3), ("AR-2", 2), ("AR-1", 1), ("AR-1", 2)])
  with_tool(() => {
    write_request(run_apart)
    expect check_run("AR-1", log) == CommandResult {
      exit_code: 1,
      stdout: "AR-1: HOLD (AR2)\n  line 4: data left out\n",
      stderr: lost_layer_warnings(4),
    }
  })
}

test "a reordering with no reply holds a run, and a refused one doesn't" with scenarios {
  log = log_of([
    define(reversed_report, "#4"),
    good_run("AR-1"),
    "S2F34 #4 <B 3> .\n",
    measured("AR-2", 1, "250 0.002 14"),
    define(reversed_report, "#5"),
    measured("AR-2", 2, "250 0.002 33"),
  ])
  with_tool(() => {
    checked = check(log)
    expect checked.stdout == "AR-1: PASS (AR2)\nAR-2: HOLD (AR2)\n  line 9: definition in doubt\n"
    expect checked.exit_code == 1
    expect checked.stderr.lines() == [
      "note: the S2F33 on line 3 was refused: a report is already defined (code 3)",
      "warning: the S2F33 on line 8 has no reply, so it isn't counted as accepted",
      "warning: line 9: report 11 may have been redefined",
    ]
  })
}

test "a reordering that's accepted after an event holds that event's run" with scenarios {
  log = log_of([
    define(reversed_report, "#4"),
    measured("AR-1", 1, "250 0.002 14"),
    "S2F34 #4 <B 0> .\n",
    measured("AR-1", 2, "33 0.002 250"),
  ])
  with_tool(() => {
    expect check_run("AR-1", log) == CommandResult {
      exit_code: 1,
      stdout: "AR-1: HOLD (AR2)\n  line 4: definition in doubt\n",
      stderr: "warning: line 4: report 11 may have been redefined\n",
    }
  })
}

test "a doubt comes after its own line's left-out data, and before a later line's" with scenarios {
  log = [
    define("10: 1002 1001, {reversed_report}"),
    good_run("AR-1").replace("\n", " ") + "S6F11 .\n",
    "S6F11 . S2F34 <U1 3> .\n",
  ]
  printed = [
    "AR-1: HOLD (AR2)",
    "  line 4: data left out",
    "  line 4: definition in doubt",
    "  line 5: data left out",
    "  line 5: reading stopped",
  ]
  with_tool(() => expect_verdicts(log, 2, printed))
}

// An S6F13 for a third layer. It gives each value with its variable's id.
fn annotated(id: Int, run: Str) -> Text {
  event(id, [
    (10, "<L <U4 1001> <A '{run}'>> <L <U4 1002> <U2 3>>"),
    (11, "<L <U4 2001> <F4 250>> <L <U4 2002> <F4 0.002>> <L <U4 2003> <F4 99>>"),
  ]).replace("S6F11", "S6F13")
}

test "an annotated event is left out with a warning, unless it's outside the request"
    with scenarios {
  log = log_of([
    measured("AR-1", 1, "250 0.002 14"),
    annotated(600, "AR-1"),
    measured("AR-1", 2, "250 0.002 20").replace("S6F11 W", "S6F16"),
    measured("AR-1", 2, "250 0.002 33"),
    good_run("AR-2"),
    annotated(500, "AR-2"),
  ])
  with_tool(() => {
    expect check(log) == CommandResult {
      exit_code: 1,
      stdout: "AR-1: PASS (AR2)\nAR-2: HOLD (AR2)\n  line 9: data left out\n",
      stderr: "warning: line 9: the event was left out: an S6F13's reports aren't read\n",
    }
  })
}

test "just an S6F11 or an S6F13 can keep a run from passing, unless it's outside the request"
    with scenarios {
  (stream, function) = (each(5, 6), each(0..=22))
  id = each("<U4 500>", "<I2 500>", "<U4 600>", "<A '600'>", "<U4 600> <L>", "")
  third = measured("AR-1", 3, "250 0.002 99").replace("<U4 500>", id)
  log = [good_run("AR-1"), third.replace("S6F11", "S{stream}F{function}")]
  with_tool(() => {
    if stream != 6 or function is not 11 | 13 or id == "<U4 600>" {
      expect_verdicts(log, 0, ["AR-1: PASS (AR2)"])
    } else if function == 11 and id.contains("500") {
      expect_verdicts(log, 4, ["AR-1: FAIL (AR2)", "  layer 3: not in the recipe"])
    } else {
      expect_verdicts(log, 1, ["AR-1: HOLD (AR2)", "  line 5: data left out"])
    }
  })
}

test "an S2F37 may write true as 0xFF" with scenarios {
  log = [accepted([enable(true, "500").replace("true", "0xFF")]), good_run("AR-1")]
  with_tool(() => expect_verdicts(log, 0, ["AR-1: PASS (AR2)"]))
}

test "a BOOLEAN's column shows true or false, however it was written" with scenarios {
  log = log_of([(1, "0x00"), (2, "200"), (3, "256")].map(((layer, word)) => {
    layer_event("R", layer, "<BOOLEAN {word}> <F4 2> <F4 3>")
  }))

  with_tool(() => {
    write_file(
      "request.json",
      example_request.replace(`"F4", "unit": "C"`, `"BOOLEAN", "unit": "C"`),
    )
    expect decode_csv(log).stdout == csv_heading + "R,1,false,2,3\nR,2,true,2,3\nR,3,,,\n"
  })
}

test "a plan for two events writes each id in its own type" with scenarios {
  stdout = """
    // Step 1 of 3: Define reports
    S2F33 W #1
    <L [2]
      <U1 0>
      <L [3]
        <L [2]
          <U1 10>
          <L [2] <I4 1001> <I4 1002>>>
        <L [2]
          <U1 11>
          <L [2] <I4 2001> <I4 2002>>>
        <L [2]
          <U1 12>
          <L [1] <I4 2003>>>>>
    .

    // Step 2 of 3: Link events
    S2F35 W #2
    <L [2]
      <U1 0>
      <L [2]
        <L [2]
          <U2 500>
          <L [2] <U1 10> <U1 11>>>
        <L [2]
          <U2 501>
          <L [2] <U1 10> <U1 12>>>>>
    .

    // Step 3 of 3: Enable events
    S2F37 W #3
    <L [2]
      <BOOLEAN true>
      <L [2] <U2 500> <U2 501>>>
    .

    """
  with_tool(() => {
    write_request(split_row, `{"data": "U1", "event": "U2", "report": "U1", "variable": "I4"}`)
    expect run_command("plan request.json") == CommandResult { stdout }
  })
}

test "an id that's too large for the type that was asked for is refused" with scenarios {
  stderr = "error: the id 500 doesn't fit in U1, so change id_types\n"
  with_tool(() => {
    write_request(split_row, `{"event": "U1"}`)
    expect run_command("plan request.json") == CommandResult { exit_code: 2, stderr }
  })
}

test "another event that sends a replaced report is stopped and restored with it" with scenarios {
  log = accepted([
    define("10: 1001 1002, 11: 2002 2001 2003, 77: 3001"),
    link("500: 10 11, 600: 77 11, 601: 77"),
    enable(true, "500 600 601"),
  ])
  steps = [
    enable(false, "500 600"),
    link("500:, 600:"),
    define("11:"),
    define(new_report),
    link("500: 10 11, 600: 77 11"),
    enable(true, "500 600"),
  ]
  with_tool(() => expect_plan(log, steps, ["event 600 also sends report 11, which will change"]))
}

test "two events fill in one row, in any order, and layers are sorted as numbers" with scenarios {
  log = accepted([define("10: 1001 1002, 11: 2001 2002, 12: 2003"), link("500: 10 11, 501: 10 12")])
    + event(500, [(10, "<A 'B'> <U2 10>"), (11, "<F4 250.5> <F4 0.0021>")])
    + event(501, [(10, "<A 'A'> <U2 1>"), (12, "<F4 14.0>")])
    + event(501, [(10, "<A 'B'> <U2 10>"), (12, "<F4 33.1>")])
    + event(501, [(10, "<A 'B'> <U2 9>"), (12, "<F4 90>")])
    + event(500, [(10, "<A 'B'> <U2 9>"), (11, "<F4 249> <F4 2e-3>")])
  stdout = """
    Run B
    layer  temperature (C)  pressure (Pa)  thickness (nm)
        9              249           2e-3              90
       10            250.5         0.0021            33.1

    Run A
    layer  temperature (C)  pressure (Pa)  thickness (nm)
        1                -              -            14.0

    """
  stderr = "warning: run A, layer 1 has no temperature or pressure\n"
  with_tool(() => {
    write_request(split_row)
    expect decode(log) == CommandResult { exit_code: 1, stdout, stderr }
  })
}

test "a CSV row has every cell quoted or none, whatever the other rows have" with scenarios {
  log = subscription()
    + measured("R", 1, "-5.E+01 0.002 14")
    + measured("R", 2, "20 0.002 33")
    + measured("=A1", 1, "250 0.002 14")
  rows = """
    "R","1","-5E+01","0.002","14"
    R,2,20,0.002,33
    "'=A1","1","250","0.002","14"

    """
  with_tool(() => {
    expect decode_csv(log) == CommandResult { stdout: csv_heading + rows }
  })
}

test "each event with no known run gets its own warning, but a note names only the last"
    with scenarios {
  log = log_of([
    measured("AR-1", 1, "250 0.002 14"),
    good_run("AR-2"),
    event(500, [(11, "<F4 250> <F4 0.002> <F4 50>")]).repeat(2),
    good_run("AR-3"),
    measured("AR-1", 2, "250 0.002 33"),
    good_run("AR-4"),
  ])
  warnings =
    [6, 7].map(line => "warning: line {line}: the event was left out: its run isn't known\n")
  with_tool(() => {
    expect check_run("AR-1", log)
      == CommandResult { exit_code: 1, stdout: "AR-1: PASS (AR2)\n", stderr: warnings.join("") }
    expect check_run("AR-4", log) == CommandResult {
      stdout: "AR-4: PASS (AR2)\n",
      stderr: "note: events with no known run were left out elsewhere, the last on line 7\n",
    }
  })
}

test "an abort removes only its own doubt, and the other is told after an error" with scenarios {
  log = log_of([
    define(reversed_report, "#4"),
    measured("AR-1", 1, "250 0.002 14"),
    define(reversed_report, "#5"),
    event(500, [(10, "<A 'AR-1'> <U2 2>"), (11, "<F4 250> <F4 0.002> <F4 33>"), (99, "<F4 1>")]),
    "S2F0 #4 .\n",
    "S2F34 #9 <B 0> .\n",
  ])
  with_tool(() => {
    checked = check(log)
    expect checked.exit_code == 2
    expect checked.stdout.lines() == [
      "AR-1: HOLD (AR2)",
      "  line 6: data left out",
      "  line 6: definition in doubt",
      "  line 8: reading stopped",
    ]
    expect checked.stderr.lines() == [
      "warning: line 6: a report was left out: report 99 has no accepted definition",
      "note: the S2F33 on line 3 was refused: the transaction was aborted",
      "error: stopped at line 8: this reply's request isn't in the conversation",
      "warning: line 6: report 11 may have been redefined",
    ]
  })
}
