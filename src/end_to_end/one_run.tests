// What `--run` prints.
import server/scenarios { CommandResult, write_file }
import ../helpers { define, enable, event, example_request }
import ../main { with_tool }
import ./logs { answered, good_run, layer_event, log_of, measured }
import ./tool { check_run, csv_heading, decode }

// AR-1 fails, AR-2 passes, and AR-20 is held, in between AR-2's two layers.
fn three_runs() -> Text {
  log_of([
    measured("AR-1", 1, "250.0 0.0021 14.0"),
    measured("AR-1", 2, "250.2 0.0022 33.0"),
    measured("AR-1", 2, "250.2 0.0022 34.1"),
    measured("AR-2", 1, "249.8 0.0020 14.2"),
    measured("AR-20", 1, "251.0 0.0024 13.9"),
    layer_event("AR-20", 2, "<F4 251.3> <A 'OVER'> <F4 33.5>"),
    measured("AR-2", 2, "250.1 0.0023 32.8"),
  ])
}

test "check --run gives one run's verdict, warnings and exit code" with scenarios {
  with_tool(() => {
    expect check_run("AR-2", three_runs()) == CommandResult { stdout: "AR-2: PASS (AR2)\n" }
    expect check_run("AR-1", three_runs()) == CommandResult {
      exit_code: 4,
      stdout: "AR-1: FAIL (AR2)\n  layer 2: 2 rows\n  layer 2: thickness 34.1 is above 34\n",
      stderr: "warning: line 5: run AR-1, layer 2 has new values, so it gets another row\n",
    }

    held = check_run("AR-20", three_runs())
    expect held.exit_code == 1
      and held.stdout.lines() == [
        "AR-20: HOLD (AR2)",
        "  layer 2: no temperature",
        "  layer 2: no pressure",
        "  layer 2: no thickness",
        "  line 8: data left out",
      ]
    expect held.stderr.lines() == [
      "warning: line 8: a report was left out: expected one F4 for pressure in report 11, but got 1 A value",
      "warning: run AR-20, layer 2 has no temperature or pressure or thickness",
    ]
  })
}

test "decode --run prints one run's table" with scenarios {
  stdout = """
    Run AR-2
    layer  temperature (C)  pressure (Pa)  thickness (nm)
        1            249.8         0.0020            14.2
        2            250.1         0.0023            32.8

    """
  with_tool(() => {
    expect decode(three_runs(), "--run AR-2") == CommandResult { stdout }
  })
}

test "--run matches an integer as decode shows it" with scenarios {
  log = log_of(["310> <U2 1", "0x1F> <U2 1", "31> <U2 2"].map(identity => {
    event(500, [(10, "<U4 {identity}>"), (11, "<F4 1> <F4 2> <F4 3>")])
  }))

  with_tool(() => {
    write_file("request.json", example_request.replace(`"type": "A"`, `"type": "U4"`))
    expect decode(log, "--csv --run 31")
      == CommandResult { stdout: csv_heading + "31,1,1,2,3\n31,2,1,2,3\n" }
    expect decode(log, "--csv --run 0x1F").stdout == csv_heading
  })
}

test "a name that no run has gets a warning, and no output but the headings" with scenarios {
  name = each("AR-9", "ar-2", "AR-")
  nothing = CommandResult { exit_code: 1, stderr: "warning: no run is named \"{name}\"\n" }
  with_tool(() => {
    expect check_run(name, three_runs()) == nothing
    expect decode(three_runs(), "--run {name}") == nothing
    expect decode(three_runs(), "--csv --run {name}")
      == CommandResult { ..nothing, stdout: csv_heading }
  })
}

test "--run keeps notes, errors and the warnings about a missing reply" with scenarios {
  error = "error: stopped at line 10: this reply's request isn't in the conversation\n"
  with_tool(() => {
    expect check_run("AR-2", three_runs() + enable(false, "500")) == CommandResult {
      exit_code: 1,
      stdout: "AR-2: PASS (AR2)\n",
      stderr: "warning: the S2F37 on line 10 has no reply, so it isn't counted as accepted\n",
    }

    expect check_run("AR-2", three_runs() + answered(define("11:"), 1)) == CommandResult {
      stdout: "AR-2: PASS (AR2)\n",
      stderr: "note: the S2F33 on line 10 was refused: not enough space (code 1)\n",
    }

    expect check_run("AR-2", three_runs() + "S2F34 <B 0>.") == CommandResult {
      exit_code: 2,
      stdout: "AR-2: HOLD (AR2)\n  line 10: reading stopped\n",
      stderr: error,
    }

    expect check_run("AR-9", three_runs() + "S2F34 <B 0>.")
      == CommandResult { exit_code: 2, stderr: error + "warning: no run is named \"AR-9\"\n" }
  })
}

test "an event with no known run is a warning for the runs around it, and else a note"
    with scenarios {
  log = log_of([
    measured("AR-1", 1, "250.0 0.002 14.0"),
    good_run("AR-2"),
    event(500, [(11, "<F4 250.0> <F4 0.002> <F4 50.0>")]),
    good_run("AR-3"),
    measured("AR-1", 2, "250.0 0.002 33.0"),
    good_run("AR-4"),
  ])
  warning = "warning: line 6: the event was left out: its run isn't known\n"
  with_tool(() => {
    for name in ["AR-2", "AR-3"] {
      stdout = "{name}: HOLD (AR2)\n  line 6: data left out\n"
      expect check_run(name, log) == CommandResult { exit_code: 1, stdout, stderr: warning }
    }

    expect check_run("AR-1", log)
      == CommandResult { exit_code: 1, stdout: "AR-1: PASS (AR2)\n", stderr: warning }
    expect check_run("AR-4", log) == CommandResult {
      stdout: "AR-4: PASS (AR2)\n",
      stderr: "note: events with no known run were left out elsewhere, the last on line 6\n",
    }
  })
}

test "each event with no known run gets its own warning, but a note names only the last"
    with scenarios {
  log = log_of([
    measured("AR-1", 1, "250 0.002 14"),
    good_run("AR-2"),
    event(500, [(11, "<F4 250> <F4 0.002> <F4 50>")]).repeat(2),
    good_run("AR-3"),
    measured("AR-1", 2, "250 0.002 33"),
    good_run("AR-4"),
  ])
  warnings =
    [6, 7].map(line => "warning: line {line}: the event was left out: its run isn't known\n")
  with_tool(() => {
    expect check_run("AR-1", log)
      == CommandResult { exit_code: 1, stdout: "AR-1: PASS (AR2)\n", stderr: warnings.join("") }
    expect check_run("AR-4", log) == CommandResult {
      stdout: "AR-4: PASS (AR2)\n",
      stderr: "note: events with no known run were left out elsewhere, the last on line 7\n",
    }
  })
}
