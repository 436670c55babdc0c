// Which runs are held for data that was left out.
import server/scenarios { CommandResult }
import ../drawn_requests { Wish }
import ../helpers { define, event, link }
import ../main { with_tool }
import ./logs { accepted, good_run, layer_event, log_of, measured }
import ./tool { check, check_run, expect_verdicts, write_request }

// The run is alone in report 10, so it's still known when report 11 is left out with the layer.
const run_apart: List<Wish> = [
  Wish { report: 10, quantities: [:run], events: [500] },
  Wish { report: 11, quantities: [:layer, :temperature, :pressure, :thickness], events: [500] },
]

// Each event is given as its run and its layer, from line 3. Layer 3's pressure isn't an F4.
fn run_apart_log(events: [(Text, Int)]) -> Text {
  sent = events.map(((run, layer)) => {
    values = ["<F4 0.002> <F4 14>", "<F4 0.002> <F4 33>", "<A 'OVER'> <F4 99>"][layer - 1]
    event(500, [(10, "<A '{run}'>"), (11, "<U2 {layer}> <F4 250> {values}")])
  })

  accepted([define("10: 1001, 11: 1002 2001 2002 2003"), link("500: 10 11")]) + sent.join("")
}

fn lost_layer_warnings(line: Int) -> Text {
  """
    warning: line {line}: a report was left out: expected one F4 for pressure in report 11, but got 1 A value
    warning: line {line}: the event was left out: its layer isn't known

    """
}

// An S6F13 for a third layer. It gives each value with its variable's id.
fn annotated(id: Int, run: Str) -> Text {
  event(id, [
    (10, "<L <U4 1001> <A '{run}'>> <L <U4 1002> <U2 3>>"),
    (11, "<L <U4 2001> <F4 250>> <L <U4 2002> <F4 0.002>> <L <U4 2003> <F4 99>>"),
  ]).replace("S6F11", "S6F13")
}

test "left-out data holds its own run, or else the runs on each side" with scenarios {
  log = [
    good_run("AR-1"),
    event(500, [(10, "<U2 3>"), (11, "<F4 250.0> <F4 0.002> <F4 50.0>")]),
    measured("AR-2", 1, "250.0 0.002 14.0"),
    layer_event("AR-2", 2, "<F4 250.0> <A 'OVER'> <F4 33.0>"),
    good_run("AR-3"),
    layer_event("AR-4", 1, "<F4 250.0> <A 'OVER'> <F4 14.0>"),
    good_run("AR-4"),
  ]
  printed = [
    "AR-1: HOLD (AR2)",
    "  line 5: data left out",
    "AR-2: HOLD (AR2)",
    "  layer 2: no temperature",
    "  layer 2: no pressure",
    "  layer 2: no thickness",
    "  line 5: data left out",
    "  line 7: data left out",
    "AR-3: PASS (AR2)",
    "AR-4: HOLD (AR2)",
    "  line 10: data left out",
  ]
  with_tool(() => expect_verdicts(log, 1, printed))
}

test "events with no readable id are left out whole, and unrequested ones aren't" with scenarios {
  log = [event(600, []), "S6F11 . S6F11 <L> .\n", good_run("AR-1"), good_run("AR-2")]
  printed = ["AR-1: HOLD (AR2)", "  line 4: data left out", "AR-2: PASS (AR2)"]
  with_tool(() => expect_verdicts(log, 1, printed))
}

test "an event whose layer is lost holds the run that it names, and no other" with scenarios {
  log = run_apart_log([("AR-1", 1), ("AR-1", 2), ("AR-2", 1), ("AR-1", 3), ("AR-2", 2)])
  with_tool(() => {
    write_request(run_apart)
    expect check(log) == CommandResult {
      exit_code: 1,
      stdout: "AR-1: HOLD (AR2)\n  line 6: data left out\nAR-2: PASS (AR2)\n",
      stderr: lost_layer_warnings(6),
    }

    expect check_run("AR-2", log) == CommandResult { stdout: "AR-2: PASS (AR2)\n" }
  })
}

test "an event whose layer is lost holds its run, even if that run's table starts later"
    with scenarios {
  log = run_apart_log([("AR-2", 1), ("AR-1", 3), ("AR-2", 2), ("AR-1", 1), ("AR-1", 2)])
  with_tool(() => {
    write_request(run_apart)
    expect check_run("AR-1", log) == CommandResult {
      exit_code: 1,
      stdout: "AR-1: HOLD (AR2)\n  line 4: data left out\n",
      stderr: lost_layer_warnings(4),
    }
  })
}

test "an annotated event is left out with a warning, unless it's outside the request"
    with scenarios {
  log = log_of([
    measured("AR-1", 1, "250 0.002 14"),
    annotated(600, "AR-1"),
    measured("AR-1", 2, "250 0.002 20").replace("S6F11 W", "S6F16"),
    measured("AR-1", 2, "250 0.002 33"),
    good_run("AR-2"),
    annotated(500, "AR-2"),
  ])
  with_tool(() => {
    expect check(log) == CommandResult {
      exit_code: 1,
      stdout: "AR-1: PASS (AR2)\nAR-2: HOLD (AR2)\n  line 9: data left out\n",
      stderr: "warning: line 9: the event was left out: an S6F13's reports aren't read\n",
    }
  })
}

test "just an S6F11 or an S6F13 can keep a run from passing, unless it's outside the request"
    with scenarios {
  (stream, function) = (each(5, 6), each(0..=22))
  id = each("<U4 500>", "<I2 500>", "<U4 600>", "<A '600'>", "<U4 600> <L>", "")
  third = measured("AR-1", 3, "250 0.002 99").replace("<U4 500>", id)
  log = [good_run("AR-1"), third.replace("S6F11", "S{stream}F{function}")]
  with_tool(() => {
    if stream != 6 or function is not 11 | 13 or id == "<U4 600>" {
      expect_verdicts(log, 0, ["AR-1: PASS (AR2)"])
    } else if function == 11 and id.contains("500") {
      expect_verdicts(log, 4, ["AR-1: FAIL (AR2)", "  layer 3: not in the recipe"])
    } else {
      expect_verdicts(log, 1, ["AR-1: HOLD (AR2)", "  line 5: data left out"])
    }
  })
}
