// Which runs are held for a report that may have been redefined.
import server/scenarios { CommandResult }
import ../helpers { define, event }
import ../main { with_tool }
import ./logs { good_run, log_of, measured, reversed_report }
import ./tool { check, check_run, expect_verdicts }

test "a reordering with no reply holds a run, and a refused one doesn't" with scenarios {
  log = log_of([
    define(reversed_report, "#4"),
    good_run("AR-1"),
    "S2F34 #4 <B 3> .\n",
    measured("AR-2", 1, "250 0.002 14"),
    define(reversed_report, "#5"),
    measured("AR-2", 2, "250 0.002 33"),
  ])
  with_tool(() => {
    checked = check(log)
    expect checked.stdout == "AR-1: PASS (AR2)\nAR-2: HOLD (AR2)\n  line 9: definition in doubt\n"
    expect checked.exit_code == 1
    expect checked.stderr.lines() == [
      "note: the S2F33 on line 3 was refused: a report is already defined (code 3)",
      "warning: the S2F33 on line 8 has no reply, so it isn't counted as accepted",
      "warning: line 9: report 11 may have been redefined",
    ]
  })
}

test "a reordering that's accepted after an event holds that event's run" with scenarios {
  log = log_of([
    define(reversed_report, "#4"),
    measured("AR-1", 1, "250 0.002 14"),
    "S2F34 #4 <B 0> .\n",
    measured("AR-1", 2, "33 0.002 250"),
  ])
  with_tool(() => {
    expect check_run("AR-1", log) == CommandResult {
      exit_code: 1,
      stdout: "AR-1: HOLD (AR2)\n  line 4: definition in doubt\n",
      stderr: "warning: line 4: report 11 may have been redefined\n",
    }
  })
}

test "a doubt comes after its own line's left-out data, and before a later line's" with scenarios {
  log = [
    define("10: 1002 1001, {reversed_report}"),
    good_run("AR-1").replace("\n", " ") + "S6F11 .\n",
    "S6F11 . S2F34 <U1 3> .\n",
  ]
  printed = [
    "AR-1: HOLD (AR2)",
    "  line 4: data left out",
    "  line 4: definition in doubt",
    "  line 5: data left out",
    "  line 5: reading stopped",
  ]
  with_tool(() => expect_verdicts(log, 2, printed))
}

test "an abort removes only its own doubt, and the other is told after an error" with scenarios {
  log = log_of([
    define(reversed_report, "#4"),
    measured("AR-1", 1, "250 0.002 14"),
    define(reversed_report, "#5"),
    event(500, [(10, "<A 'AR-1'> <U2 2>"), (11, "<F4 250> <F4 0.002> <F4 33>"), (99, "<F4 1>")]),
    "S2F0 #4 .\n",
    "S2F34 #9 <B 0> .\n",
  ])
  with_tool(() => {
    checked = check(log)
    expect checked.exit_code == 2
    expect checked.stdout.lines() == [
      "AR-1: HOLD (AR2)",
      "  line 6: data left out",
      "  line 6: definition in doubt",
      "  line 8: reading stopped",
    ]
    expect checked.stderr.lines() == [
      "warning: line 6: a report was left out: report 99 has no accepted definition",
      "note: the S2F33 on line 3 was refused: the transaction was aborted",
      "error: stopped at line 8: this reply's request isn't in the conversation",
      "warning: line 6: report 11 may have been redefined",
    ]
  })
}
