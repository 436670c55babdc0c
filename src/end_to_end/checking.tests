// The verdicts and findings that `check` prints.
import server/scenarios { CommandResult, write_file }
import ../drawn_requests { Wish }
import ../helpers { define, event, example_recipes, link }
import ../main { with_tool }
import ./logs { accepted, good_run, measured, subscription }
import ./tool { check, expect_verdicts, write_request }

// Thickness has moved from event 500, a layer's start, to 501, its end.
const thickness_moved: List<Wish> = [
  Wish { report: 10, quantities: [:run, :layer], events: [500, 501] },
  Wish { report: 11, quantities: [:thickness], events: [501] },
  Wish { report: 12, quantities: [:temperature, :pressure], events: [500] },
]

// Report 11 is still linked to event 500, so both events send the thickness.
fn expect_after_move(events: [Text], expected: CommandResult) {
  log = accepted([
    define("10: 1001 1002, 11: 2003, 12: 2001 2002"),
    link("500: 10 11 12, 501: 10 11"),
  ]) + events.join("")
  with_tool(() => {
    write_request(thickness_moved)
    expect check(log) == expected
  })
}

fn layer_start(layer: Int, thickness: Str) -> Text {
  event(500, [(10, "<A 'AR-1'> <U2 {layer}>"), (11, thickness), (12, "<F4 250> <F4 0.002>")])
}

fn layer_end(layer: Int, thickness: Str) -> Text {
  event(501, [(10, "<A 'AR-1'> <U2 {layer}>"), (11, thickness)])
}

test "runs pass by the recipe with the longest prefix, even at their limits" with scenarios {
  others = """
    "recipes": [
      \{"name": "Any", "prefix": "", "layers": [\{}]},
      \{"name": "Plastic", "prefix": "AR-P", "limits": \{"temperature": [245, 255]},
        "layers": [\{"temperature": [null, 80]}]},
    """
  with_tool(() => {
    write_file("recipes.json", example_recipes.replace(`"recipes": [`, others))
    expect_verdicts(
      [
        measured("AR-1", 2, "255 0.002 32.00"),
        measured("AR-1", 1, "245.0 0.0030 1.45E+01"),
        measured("AR-P7", 1, "60.5 0.5 99.0").repeat(2),
        measured("ar-2", 1, "250.0 0.002 500"),
      ],
      0,
      ["AR-1: PASS (AR2)", "AR-P7: PASS (Plastic)", "ar-2: PASS (Any)"],
    )
  })
}

test "a value outside its limits, or a layer outside the recipe, fails the run" with scenarios {
  log = [
    measured("AR-2", 1, "244.9 0.0031 14.50000000000000000001"),
    measured("AR-2", 10, "20 0.002 1"),
    measured("AR-2", 0, "250.0 0.002 0"),
    good_run("AR-1"),
  ]
  printed = [
    "AR-2: FAIL (AR2)",
    "  layer 0: not in the recipe",
    "  layer 1: temperature 244.9 is below 245",
    "  layer 1: pressure 0.0031 is above 3e-3",
    "  layer 1: thickness 14.50000000000000000001 is above 14.5",
    "  layer 2: missing",
    "  layer 10: not in the recipe",
    "AR-1: PASS (AR2)",
  ]
  with_tool(() => expect_verdicts(log, 4, printed))
}

test "a run that lacks a layer or a recipe is held" with scenarios {
  log = [measured("AR-1", 2, "250.0 0.002 33.0"), measured("ZZ-1", 1, "250.0 0.002 14.0")]
  printed = ["AR-1: HOLD (AR2)", "  layer 1: missing", "ZZ-1: HOLD (no recipe)"]
  with_tool(() => expect_verdicts(log, 1, printed))
}

test "all of a layer's rows are checked, and no finding is printed twice" with scenarios {
  log = [
    measured("AR-1", 2, "256 0.002 30.0"),
    measured("AR-1", 2, "256 0.002 31.0"),
    good_run("AR-1"),
    good_run("AR-2"),
    measured("AR-2", 1, "250.0 0.002 14.1"),
  ]
  printed = [
    "AR-1: FAIL (AR2)",
    "  layer 2: 3 rows",
    "  layer 2: temperature 256 is above 255",
    "  layer 2: thickness 30.0 is below 32",
    "  layer 2: thickness 31.0 is below 32",
    "AR-2: HOLD (AR2)",
    "  layer 1: 2 rows",
  ]
  with_tool(() => expect_verdicts(log, 4, printed))
}

test "no run passes after an error, whose exit code comes before a failure's" with scenarios {
  log = [
    good_run("AR-1"),
    measured("AR-2", 1, "250.0 0.002 13.4"),
    each("S2F34 #9 <B 0> .\n", "S10F1 W <L <B 0> <A \"door\ropen\">> .\n"),
    measured("AR-2", 2, "250.0 0.002 33.0"),
  ]
  printed = [
    "AR-1: HOLD (AR2)",
    "  line 6: reading stopped",
    "AR-2: FAIL (AR2)",
    "  layer 1: thickness 13.4 is below 13.5",
    "  layer 2: missing",
    "  line 6: reading stopped",
  ]
  with_tool(() => expect_verdicts(log, 2, printed))
}

test "a check with a warning, or with no runs, exits with 1" with scenarios {
  with_tool(() => {
    expect_verdicts([good_run("AR-1"), define("11:")], 1, ["AR-1: PASS (AR2)"])
    expect_verdicts([], 1, [])
  })
}

test "nothing is checked if any recipe has a fault" with scenarios {
  mirror = `"recipes": [{"name": "Mirror", "prefix": "HR-", "layers": [{"thicknes": [90, 110]}]},`
  stderr = "error: recipes.json: recipe \"Mirror\", layer 1: no column is named \"thicknes\"\n"
  with_tool(() => {
    write_file("recipes.json", example_recipes.replace(`"recipes": [`, mirror))
    expect check(subscription() + good_run("AR-1")) == CommandResult { exit_code: 2, stderr }
  })
}

test "a value that wasn't asked of its event can't fail or hold a good run" with scenarios {
  expect_after_move(
    [
      layer_start(1, "<F4 0>"),
      layer_end(1, "<F4 14>"),
      layer_start(2, "<A 'NONE'>"),
      layer_end(2, "<F4 33>"),
    ],
    CommandResult { stdout: "AR-1: PASS (AR2)\n" },
  )
}

test "a value that wasn't asked of its event can't stand in for a missing one" with scenarios {
  expect_after_move([layer_start(1, "<F4 14>"), layer_start(2, "<F4 33>")], CommandResult {
    exit_code: 1,
    stdout: "AR-1: HOLD (AR2)\n  layer 1: no thickness\n  layer 2: no thickness\n",
    stderr: [1, 2].map(layer => "warning: run AR-1, layer {layer} has no thickness\n").join(""),
  })
}
