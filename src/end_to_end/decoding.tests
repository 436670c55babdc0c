// The tables that `decode` prints.
import server/scenarios { CommandResult, write_file }
import ../helpers { define, event, example_request, link }
import ../main { with_tool }
import ./logs { accepted, layer_event, log_of, measured, subscription }
import ./tool { csv_heading, decode, decode_csv, split_row, write_request }

const example_log: Str = embed "../../examples/conversation.sml"

table Layout | ids: Str {
  requested  | "2001 2002 2003"
  rotated    | "2003 2001 2002"
  short      | "2002 2001"
  foreign    | "9 2003 2001"
}

table Response | sml: Str {
  accepts      | "S2F34 # <B 0>."
  refuses      | "S2F34 # <B 3>."
  aborts       | "S2F0 # ."
  is_silent    | ""
}

type Happening = redefine(Layout, Response) | layer(is_short: Bool, is_mistyped: Bool)

test "decode prints a table for each run, and says what's missing from it" with scenarios {
  stdout = """
    Run AR-0412
    layer  temperature (C)  pressure (Pa)  thickness (nm)
        1            249.8         0.0021               -

    Run AR-0413
    layer  temperature (C)  pressure (Pa)  thickness (nm)
        1            250.1         0.0020            14.2
        2                -              -               -
        3            250.9         0.0023           118.6

    """
  with_tool(() => {
    decoded = decode(example_log)
    expect decoded.exit_code == 1 and decoded.stdout == stdout
    expect decoded.stderr.lines() == [
      "note: the S2F33 on line 27 was refused: not enough space (code 1)",
      "warning: line 41: a report was left out: expected one F4 for pressure in report 11, but got 1 A value",
      "warning: run AR-0412, layer 1 has no thickness",
      "warning: run AR-0413, layer 2 has no temperature or pressure or thickness",
    ]
  })
}

test "two events fill in one row, in any order, and layers are sorted as numbers" with scenarios {
  log = accepted([define("10: 1001 1002, 11: 2001 2002, 12: 2003"), link("500: 10 11, 501: 10 12")])
    + event(500, [(10, "<A 'B'> <U2 10>"), (11, "<F4 250.5> <F4 0.0021>")])
    + event(501, [(10, "<A 'A'> <U2 1>"), (12, "<F4 14.0>")])
    + event(501, [(10, "<A 'B'> <U2 10>"), (12, "<F4 33.1>")])
    + event(501, [(10, "<A 'B'> <U2 9>"), (12, "<F4 90>")])
    + event(500, [(10, "<A 'B'> <U2 9>"), (11, "<F4 249> <F4 2e-3>")])
  stdout = """
    Run B
    layer  temperature (C)  pressure (Pa)  thickness (nm)
        9              249           2e-3              90
       10            250.5         0.0021            33.1

    Run A
    layer  temperature (C)  pressure (Pa)  thickness (nm)
        1                -              -            14.0

    """
  stderr = "warning: run A, layer 1 has no temperature or pressure\n"
  with_tool(() => {
    write_request(split_row)
    expect decode(log) == CommandResult { exit_code: 1, stdout, stderr }
  })
}

test "a layer that's reported with other values keeps both" with scenarios {
  log = subscription() + layer_event("R", 1) + layer_event("R", 1, "<F4 1> <F4 2> <F4 4>")
  with_tool(() => {
    expect decode_csv(log) == CommandResult {
      exit_code: 1,
      stdout: csv_heading + "R,1,1,2,3\nR,1,1,2,4\n",
      stderr: "warning: line 4: run R, layer 1 has new values, so it gets another row\n",
    }
  })
}

test "an event with no run isn't put in the one before it" with scenarios {
  log = subscription() + layer_event("R", 1) + event(500, [(11, "<F4 7> <F4 8> <F4 9>")])
  with_tool(() => {
    expect decode_csv(log) == CommandResult {
      exit_code: 1,
      stdout: csv_heading + "R,1,1,2,3\n",
      stderr: "warning: line 4: the event was left out: its run isn't known\n",
    }
  })
}

test "a BOOLEAN's column shows true or false, however it was written" with scenarios {
  log = log_of([(1, "0x00"), (2, "200"), (3, "256")].map(((layer, word)) => {
    layer_event("R", layer, "<BOOLEAN {word}> <F4 2> <F4 3>")
  }))

  with_tool(() => {
    write_file(
      "request.json",
      example_request.replace(`"F4", "unit": "C"`, `"BOOLEAN", "unit": "C"`),
    )
    expect decode_csv(log).stdout == csv_heading + "R,1,false,2,3\nR,2,true,2,3\nR,3,,,\n"
  })
}

test "repeats and other traffic are harmless, and a run's name can't be a formula" with scenarios {
  log = subscription() + layer_event("=A1", 1).repeat(2) + event(600, [(99, "<J>")]) + "S1F1 W."
  with_tool(() => {
    expect decode_csv(log)
      == CommandResult { stdout: csv_heading + `"'=A1","1","1","2","3"` + "\n" }
  })
}

test "a signed float with a bare point stays a number in CSV" with scenarios {
  log = subscription() + layer_event("R", 1, "<F4 -5.E+01> <F4 +2.e-3> <F4 1.E2>")
  with_tool(() => {
    expect decode_csv(log)
      == CommandResult { stdout: csv_heading + `"R","1","-5E+01","+2e-3","1.E2"` + "\n" }
  })
}

test "a CSV row has every cell quoted or none, whatever the other rows have" with scenarios {
  log = subscription()
    + measured("R", 1, "-5.E+01 0.002 14")
    + measured("R", 2, "20 0.002 33")
    + measured("=A1", 1, "250 0.002 14")
  rows = """
    "R","1","-5E+01","0.002","14"
    R,2,20,0.002,33
    "'=A1","1","250","0.002","14"

    """
  with_tool(() => {
    expect decode_csv(log) == CommandResult { stdout: csv_heading + rows }
  })
}

test "decode matches a model that only remembers the last accepted layout" (
  happenings: List<Happening>,
) with scenarios {
  var log = subscription(), expected: Text = csv_heading
  var accepted = Layout.requested, is_clean = true
  for step, happening in happenings {
    match happening {
      :redefine(layout, response) => {
        log += define("11: {layout.ids}", "#{step}") + response.sml.replace("#", "#{step}")
        if response == :accepts { accepted = layout }
        if response == :is_silent { is_clean = false }
      }
      :layer(is_short, is_mistyped) => {
        values = "<F4 {step}.0> <{if is_mistyped { "F8" } else { "F4" }} {step}.1>"
        log += layer_event("R", step, if is_short { values } else { "{values} <F4 {step}.2>" })
        fits = not is_mistyped and is_short == (accepted == :short)
        cells = ["2001", "2002", "2003"].map(id => {
          if fits and accepted.ids.words().list().find(id) is some(at) { "{step}.{at}" } else { "" }
        })

        expected += "R,{step},{cells.join(",")}\n"
        if cells.has("") { is_clean = false }
      }
    }
  }

  with_tool(() => {
    decoded = decode_csv(log)
    expect decoded.stdout == expected
    expect decoded.exit_code == if is_clean { 0 } else { 1 }
  })
}
