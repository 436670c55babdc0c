// How a conversation is read: its comments, quotes, replies and other requests.
import server/scenarios { CommandResult }
import ../helpers { define, enable, link }
import ../main { with_tool }
import ./logs { accepted, good_run, layer_event, new_report, remote_command, subscription }
import ./tool { csv_heading, decode_csv, expect_verdicts, plan }

const first_values = "<F4 250.1> <F4 0.002> <F4 14.2>"
const first_row = "R1,1,250.1,0.002,14.2\n"

fn expect_headers(log: Str, headers: [Str]) {
  planned = plan(log)
  expect planned.stdout.lines().filter(line => line.starts_with("S")) == headers
  expect planned.exit_code == 0 and planned.stderr == ""
}

test "a comment that ends in a carriage return hides no later layer" with scenarios {
  log = subscription() + layer_event("R", 1) + "// shift change\n" + layer_event("R", 2)
  with_tool(() => {
    expect decode_csv(log.replace("\n", "\r"))
      == CommandResult { stdout: csv_heading + "R,1,1,2,3\nR,2,1,2,3\n" }
  })
}

test "two lost quotes can't hide the messages between carriage returns" with scenarios {
  hidden = layer_event("R", 2).replace("\n", "\r")
  log = subscription() + layer_event("R", 1) + "S10F1 <A \"door> .\r{hidden}S10F1 <A shut\"> .\r"
  stderr = "error: stopped at line 4: a quote isn't closed\n"
  with_tool(() => {
    expect decode_csv(log)
      == CommandResult { exit_code: 2, stdout: csv_heading + "R,1,1,2,3\n", stderr }
    expect plan(log) == CommandResult { exit_code: 2, stderr }
  })
}

test "a comment right after a value isn't a part of it" with scenarios {
  log = subscription() + layer_event("R", 1, "<F4 1/* C */> <F4 2// Pa\n> <F4 3>")
  with_tool(() => {
    expect decode_csv(log) == CommandResult { stdout: csv_heading + "R,1,1,2,3\n" }
  })
}

test "a comment that lacks its end can't hide a redefinition" with scenarios {
  redefinition = accepted([
    enable(false, "500"),
    link("500:"),
    define("11:"),
    define("11: 2003 2002 2001"),
    link("500: 10 11"),
    enable(true, "500"),
  ])
  log = subscription()
    + layer_event("R1", 1, first_values)
    + "/* new order\n{redefinition}/* second layer */\n"
    + layer_event("R1", 2, "<F4 33.0> <F4 0.002> <F4 250.4>")
  with_tool(() => {
    expect decode_csv(log) == CommandResult {
      exit_code: 2,
      stdout: csv_heading + first_row,
      stderr: "error: stopped at line 4: a comment isn't closed before the next /*\n",
    }
  })
}

test "nothing is planned after a comment that lacks its end" with scenarios {
  log = "// Monday\n/* the setup\n{subscription()}/* done */\n"
  with_tool(() => {
    expect plan(log) == CommandResult {
      exit_code: 2,
      stderr: "error: stopped at line 2: a comment isn't closed before the next /*\n",
    }
  })
}

test "a /* in quotes or after // starts no comment" with scenarios {
  log = subscription()
    + "// from logs/*.sml and old/*.sml\n/* one // *//* two */ /***/\n"
    + layer_event("R/*1/*", 1)
  with_tool(() => {
    expect decode_csv(log) == CommandResult { stdout: csv_heading + "R/*1/*,1,1,2,3\n" }
  })
}

test "an S2F37 may write true as 0xFF" with scenarios {
  log = [accepted([enable(true, "500").replace("true", "0xFF")]), good_run("AR-1")]
  with_tool(() => expect_verdicts(log, 0, ["AR-1: PASS (AR2)"]))
}

test "nothing is decoded once the definitions are unclear" with scenarios {
  log = subscription() + layer_event("R", 1) + "S2F34 <B 0>." + layer_event("R", 2)
  with_tool(() => {
    expect decode_csv(log) == CommandResult {
      exit_code: 2,
      stdout: csv_heading + "R,1,1,2,3\n",
      stderr: "error: stopped at line 4: this reply's request isn't in the conversation\n",
    }
  })
}

test "an abort that could be a remote command's stops the reading" with scenarios {
  log = define("10: 1001 1002, {new_report}")
    + remote_command()
    + "S2F0 .\n"
    + define("10: 1001 1002, 11: 2003 2002 2001")
    + "S2F34 <B 0> .\nS2F34 <B 3> .\n"
    + accepted([link("500: 10 11"), enable(true, "500")])
    + layer_event("R1", 1, first_values)
  stderr = "error: stopped at line 3: this could answer the S2F33 on line 1 "
    + "or the S2F41 on line 2, so give each its own #number\n"
  with_tool(() => {
    expect decode_csv(log) == CommandResult {
      exit_code: 2,
      stdout: csv_heading,
      stderr: stderr + "note: the requested events reported no layers\n",
    }

    expect plan(log) == CommandResult { exit_code: 2, stderr }
  })
}

test "an abort can't be of a message that's answered, has no W or is in another stream"
    with scenarios {
  log = subscription()
    + define("11:")
    + remote_command()
    + "S2F42 <L <B 2> <L>> .\nS2F41 <L <A 'START'> <L>> .\nS1F3 W <L> .\nS2F0 .\n"
    + layer_event("R1", 1, first_values)
  with_tool(() => {
    expect decode_csv(log) == CommandResult {
      stdout: csv_heading + first_row,
      stderr: "note: the S2F33 on line 3 was refused: the transaction was aborted\n",
    }
  })
}

test "other requests and their replies get no remark by themselves" with scenarios {
  log = subscription()
    + remote_command().repeat(3)
    + "S2F15 W <L> .\nS2F42 <A '?'> .\nS2F0 .\nS2F18 <A '270108'> .\n"
    + layer_event("R1", 1, first_values)
  with_tool(() => {
    expect decode_csv(log) == CommandResult { stdout: csv_heading + first_row }
  })
}

test "a plan skips the numbers of other requests while they wait" with scenarios {
  defined = define("10: 1001 1002, {new_report}", "#1") + "S2F34 #1 <B 0> .\n"
  with_tool(() => {
    expect_headers(
      defined + remote_command("#2") + "S2F15 W #3 <L> . S2F16 #3 <B 0> ." + remote_command("#4"),
      ["S2F35 W #3", "S2F37 W #5"],
    )
    expect_headers(
      defined
        + link("500: 10 11", "#2")
        + remote_command("#3")
        + remote_command("#4")
        + "S2F0 #4 . S2F36 #2 <B 0> .",
      ["S2F37 W #4"],
    )
  })
}
