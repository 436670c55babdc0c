// What `plan` writes, and its notes.
import server/scenarios { CommandResult, run_command, write_file }
import ../drawn_requests { Wish }
import ../helpers { define, enable, example_request, link }
import ../main { before, with_tool }
import ./logs { accepted, answered, new_report }
import ./tool { plan, split_row, write_request }

const expected_plan: Str = embed "../../examples/plan.sml"

fn expect_plan(log: Str, steps: [Text], notes: [Text]) {
  planned = plan(log)
  expect helpers.messages(planned.stdout).map(helpers.change)
    == steps.map(step => helpers.change(helpers.message(step)))
  expect planned.stderr == notes.map(note => "note: {note}\n").join("")
  expect planned.exit_code == 0
}

// Event 500 also sent someone else's report 77, and a plan has got as far as deleting report 11.
fn cut_short() -> Text {
  accepted([
    define("10: 1001 1002, 11: 2001 2002, 77: 3001"),
    link("500: 10 77 11"),
    enable(true, "500"),
    enable(false, "500"),
    link("500:"),
    define("11:"),
  ])
}

const define_refused = "the S2F33 on line 7 was refused: not enough space (code 1)"

// The example request, with report 12 in place of 11.
const renumbered: List<Wish> = [
  Wish { report: 10, quantities: [:run, :layer], events: [500] },
  Wish { report: 12, quantities: [:temperature, :pressure, :thickness], events: [500] },
]

test "plan replaces the one report that differs" with scenarios {
  with_tool(() => {
    expect run_command("plan request.json before.sml") == CommandResult { stdout: expected_plan }
    expect run_command("plan request.json").stdout.starts_with("// Step 1 of 3: Define reports\n")
  })
}

test "a plan counts once it's accepted, and not when it's sent" with scenarios {
  replies = "S2F38 #4 <B 0>. S2F36 #5 <B 0>. S2F34 #6 <B 0>. S2F34 #7 <B 0>. S2F36 #8 <B 0>."
  with_tool(() => {
    log = before + expected_plan + replies
    expect plan(log + "S2F38 #9 <B 0>.")
      == CommandResult { stderr: "note: the chamber already matches the request\n" }

    unfinished = plan(log)
    expect unfinished.exit_code == 1 and unfinished.stderr.contains("has no reply")
    expect unfinished.stdout.starts_with("// Step 1 of 1: Enable events\nS2F37 W #10\n")
  })
}

test "plan says what becomes of other people's events" with scenarios {
  with_tool(() => {
    linked = before + link("600: 10 11") + "S2F36 <B 0>."
    unlinked = linked + link("500:, 600:") + "S2F36 <B 0>."
    relinked = unlinked + link("600: 10") + "S2F36 <B 0>."
    expect plan(linked).stderr.lines() == [
      "note: event 600 also sends report 11, which will change",
      "note: event 600 is disabled, and will stay so",
    ]
    expect plan(unlinked).stderr
      == "note: event 600 was unlinked from reports [10, 11], and will stay so\n"
    expect plan(relinked).stderr == "note: event 600 is disabled, and will stay so\n"
  })
}

test "another event that sends a replaced report is stopped and restored with it" with scenarios {
  log = accepted([
    define("10: 1001 1002, 11: 2002 2001 2003, 77: 3001"),
    link("500: 10 11, 600: 77 11, 601: 77"),
    enable(true, "500 600 601"),
  ])
  steps = [
    enable(false, "500 600"),
    link("500:, 600:"),
    define("11:"),
    define(new_report),
    link("500: 10 11, 600: 77 11"),
    enable(true, "500 600"),
  ]
  with_tool(() => expect_plan(log, steps, ["event 600 also sends report 11, which will change"]))
}

test "a plan for two events writes each id in its own type" with scenarios {
  stdout = """
    // Step 1 of 3: Define reports
    S2F33 W #1
    <L [2]
      <U1 0>
      <L [3]
        <L [2]
          <U1 10>
          <L [2] <I4 1001> <I4 1002>>>
        <L [2]
          <U1 11>
          <L [2] <I4 2001> <I4 2002>>>
        <L [2]
          <U1 12>
          <L [1] <I4 2003>>>>>
    .

    // Step 2 of 3: Link events
    S2F35 W #2
    <L [2]
      <U1 0>
      <L [2]
        <L [2]
          <U2 500>
          <L [2] <U1 10> <U1 11>>>
        <L [2]
          <U2 501>
          <L [2] <U1 10> <U1 12>>>>>
    .

    // Step 3 of 3: Enable events
    S2F37 W #3
    <L [2]
      <BOOLEAN true>
      <L [2] <U2 500> <U2 501>>>
    .

    """
  with_tool(() => {
    write_request(split_row, `{"data": "U1", "event": "U2", "report": "U1", "variable": "I4"}`)
    expect run_command("plan request.json") == CommandResult { stdout }
  })
}

test "ids are written in the request's types, and never cut down to fit" with scenarios {
  with_tool(() => {
    types = `"id_types": {"data": "I1", "event": "U2", "report": "U1", "variable": "I8"}, "reports"`
    write_file("request.json", example_request.replace(`"reports"`, types))
    written = run_command("plan request.json").stdout
    expect ["<I1 0>", "<U2 500>", "<U1 11>", "<I8 2003>"].all(item => written.contains(item))

    write_file("request.json", example_request.replace("500", "4294967296"))
    expect run_command("plan request.json") == CommandResult {
      exit_code: 2,
      stderr: "error: the id 4294967296 doesn't fit in U4, so change id_types\n",
    }
  })
}

test "an id that's too large for the type that was asked for is refused" with scenarios {
  stderr = "error: the id 500 doesn't fit in U1, so change id_types\n"
  with_tool(() => {
    write_request(split_row, `{"event": "U1"}`)
    expect run_command("plan request.json") == CommandResult { exit_code: 2, stderr }
  })
}

test "nothing is planned from input that can't be understood" with scenarios {
  with_tool(() => {
    expect plan(define("1: 2") + "S2F34 <B")
      == CommandResult { exit_code: 2, stderr: "error: stopped at line 2: expected a value or >\n" }
    expect run_command("plan request.json x")
      == CommandResult { exit_code: 2, stderr: "error: \"x\": no such file or folder\n" }

    write_file("empty.json", `{"variables": [], "reports": []}`)
    expect run_command("plan empty.json")
      == CommandResult { exit_code: 2, stderr: "error: empty.json: no variable is named \"run\"\n" }
  })
}

test "an event gets back its reports after a refused definition" with scenarios {
  with_tool(
    () => expect_plan(
      cut_short() + answered(define(new_report), 1),
      [define(new_report), link("500: 10 77 11"), enable(true, "500")],
      [define_refused, "event 500 gets back report 77"],
    )
  )
}

test "an event gets back its reports after a refused or unanswered link" with scenarios {
  log = cut_short() + accepted([define(new_report)])
  relink = link(each("500: 10 77 11", "500: 10 11"))
  with_tool(() => {
    expect_plan(
      log + answered(relink, 1),
      [link("500: 10 77 11"), enable(true, "500")],
      [
        "the S2F35 on line 8 was refused: not enough space (code 1)",
        "event 500 gets back report 77",
      ],
    )

    unanswered = plan(log + relink)
    expect unanswered.exit_code == 1 and unanswered.stdout.contains("<U4 10> <U4 77> <U4 11>")
  })
}

test "a deleted report doesn't come back once the request has another id" with scenarios {
  with_tool(() => {
    write_request(renumbered)
    expect_plan(
      cut_short() + answered(define(new_report), 4),
      [define("12: 2001 2002 2003"), link("500: 10 77 12"), enable(true, "500")],
      [
        "the S2F33 on line 7 was refused: a variable doesn't exist (code 4)",
        "event 500 gets back report 77",
      ],
    )
  })
}

test "a deleted report doesn't come back when its id is defined again" with scenarios {
  deletion = define(each("77:", ""))
  with_tool(
    () => expect_plan(
      cut_short()
        + answered(define(new_report), 1)
        + accepted([deletion, define("10: 1001 1002, 77: 3002")]),
      [define(new_report), link("500: 10 11"), enable(true, "500")],
      [define_refused],
    )
  )
}

test "the note about an unlinked event outside the request names deleted reports too"
    with scenarios {
  log = accepted([
    define("77: 1, 78: 2"),
    link("600: 77 78"),
    link("600:"),
    define(each("77:", "")),
  ])
  with_tool(
    () => expect_plan(
      log,
      [define("10: 1001 1002, {new_report}"), link("500: 10 11"), enable(true, "500")],
      ["event 600 was unlinked from reports [77, 78], and will stay so"],
    )
  )
}

test "an accepted link stands, and nothing older comes back" with scenarios {
  log = cut_short() + accepted([define(new_report), link("500: 10 11")])
  with_tool(() => expect_plan(log, [enable(true, "500")], []))
}

test "every plan names an event that a refused enable left disabled" with scenarios {
  log = accepted([
    define("10: 1001 1002, 11: 2001 2002"),
    link("500: 10 11, 600: 11"),
    enable(true, "500 600"),
    enable(false, "500 600"),
    link("500:, 600:"),
    define("11:"),
    define(new_report),
    link("500: 10 11, 600: 11"),
  ]) + answered(enable(true, "500 600"), 1)
  notes: List<Text> = [
    "the S2F37 on line 9 was refused: an event doesn't exist (code 1)",
    "event 600 is disabled, and will stay so",
  ]
  with_tool(() => {
    expect_plan(log, [enable(true, "500")], notes)
    expect_plan(
      log + accepted([enable(true, "500")]),
      [],
      notes + ["the chamber already matches the request"],
    )
  })
}

test "an event that a plan left disabled is named even once it shares no report" with scenarios {
  log = accepted([
    define("10: 1001 1002, 11: 2001 2002, 77: 3001"),
    link("500: 10 11, 600: 11 77"),
    enable(true, "500 600"),
    enable(false, "500 600"),
  ]) + answered(link("500:, 600:"), 1)
  notes: List<Text> = [
    "the S2F35 on line 5 was refused: not enough space (code 1)",
    "event 600 is disabled, and will stay so",
  ]
  with_tool(() => {
    expect_plan(
      log + accepted([define("11:")]),
      [link("500:"), define(new_report), link("500: 10 11"), enable(true, "500")],
      notes,
    )

    write_request(renumbered)
    expect_plan(
      log,
      [link("500:"), define("12: 2001 2002 2003"), link("500: 10 11 12"), enable(true, "500")],
      notes,
    )
  })
}
