import ./helpers { example_recipes, example_request }

fn columns() -> List<Variable> { request.parse(example_request).measurements() }

fn spelled(limits: Limits) -> Text {
  limits
    .map((id, pair) => "{id} {pair.low?.written else ""}..{pair.high?.written else ""}")
    .join(", ")
}

test "names are resolved to ids, and bounds keep their spelling" {
  recipes = parse(example_recipes.replace("34", "3.40E+01"), columns())
  recipe = recipes.for_run("AR-1") else panic("the example's prefix fits")
  expect spelled(recipe.common) == "2001 245..255, 2002 ..3e-3"
  expect recipe.layers.map(spelled) == ["2003 13.5..14.5", "2003 32..3.40E+01"]
}

table Letter | text: Str {
  small      | "a"
  capital    | "A"
  accented   | "é"
}

type Word = List<Letter> where it.size <= 3

fn word(letters: [Letter]) -> Text { letters.map(letter => letter.text).join("") }

test "a run gets the recipe with the longest prefix that fits, and no prefix comes twice" (
  first: Word,
  others: [Word?; 3],
  run: List<Letter>,
) {
  prefixes = [word(first)] + others.filter_map(other => other.map(letters => word(letters)))
  entries =
    prefixes.map(prefix => `{"name": "?", "prefix": "?", "layers": [{}]}`.replace("?", prefix))
  source = "\{\"recipes\": [{entries.join(", ")}]}"
  if Set.of(prefixes).size < prefixes.size {
    expect parse(source, columns()) fails InvalidRecipes { .. }
    return
  }

  recipes = parse(source, columns())
  for name in [word(run), word(first) + word(run)] {
    fitting = prefixes.filter(prefix => name.starts_with(prefix)).sorted()
    expect recipes.for_run(name)?.name == fitting.last()
  }
}

fn refusal_of(source: Str, known: [Variable]) -> Text {
  _ = parse(source, known) catch error { return error.reason }
  "not refused"
}

// Why the example is refused after one replacement.
fn refusal(before: Str, after: Str) -> Text {
  refusal_of(example_recipes.replace(before, after), columns()).trim_prefix(`recipe "AR2"`)
}

test refusal {
  `"name": "AR2",`, ""            => "recipes[0].name: is needed"
  `"prefix": "AR-",`, ""          => "recipes[0].prefix: is needed"
  "[32, 34]", "[32]"              => "recipes[0].layers[1].thickness: has the wrong number of items"
  "[32, 34]", "null"              => "recipes[0].layers[1].thickness: is null"
  "34", `"34"`                    => "recipes[0].layers[1].thickness[1]: isn't valid"
  "pressure", "temperature"       => "recipes[0].limits.temperature: appears twice"
  "32", "34.01"                   => ", layer 2, thickness: the low 34.01 is above the high 34"
  "32", "3.4e1"                   => "not refused"
  "255", "1e309"                  => ", temperature: F8 can't hold 1e309"
  "245", "-1e-400"                => ", temperature: F8 can't hold -1e-400"
  "255", "1e308"                  => "not refused"
  "245", "0e99999999999999999999" => "not refused"
  "thickness", "thicknes"         => `, layer 1: no column is named "thicknes"`
  "pressure", "layer"             => `: no column is named "layer"`
  "pressure", "run"               => `: no column is named "run"`
}

expect refusal("32", "34.00000000000000000001").contains("is above the high")
expect refusal("limits", "colour").starts_with("recipes[0].colour: ")
expect refusal_of("", columns()) == "must be JSON, but is empty"
expect refusal_of(`{"recipes": []}`, columns()) == "there are no recipes"

expect refusal_of(`{"recipes": [{"name": "X", "prefix": ""}]}`, columns())
  == "recipes[0].layers: is needed"

expect refusal_of(`{"recipes": [{"name": "X", "prefix": "", "layers": []}]}`, columns())
  == `recipe "X": there are no layers`

test "only a column of an I, U or F type can have a pair, even of nulls" {
  format = each(Format.all)
  source = `{"recipes": [{"name": "X", "prefix": "", "layers": [{"x": [null, null]}]}]}`
  reason = refusal_of(source, [Variable { name: "x", id: VariableId(1), format }])
  if format.tag[0] is 'I' | 'U' | 'F' {
    expect reason == "not refused"
  } else {
    expect reason == "recipe \"X\", layer 1: x can't have limits, since its type is {format.tag}"
  }
}
