import ./items { Format }
import ./setup { VariableId }

// What's written for a run of one layer, whose one value has this pair of limits.
fn judged(format: Format, word: Str, pair: Str, name: Str = "R") -> Text {
  column = Variable { name: "x", id: VariableId(1), format }
  source = `{"recipes": [{"name": "X", "prefix": "", "layers": [{"x": ?}]}]}`.replace("?", pair)
  known = recipes.parse(source, [column])
  value = format.parse(word) else panic("the test gives a value of its type")
  run = Run { name, rows: [Row { layer: 1, cells: Map.of_pairs([(column.id, value)]) }] }
  write(judge(run, known.for_run(name), [column], [], [], none))
}

fn finding(format: Format, word: Str, pair: Str) -> Text {
  judged(format, word, pair).trim_prefix("R: FAIL (X)\n  layer 1: x ").trim()
}

test finding {
  :float4, "1.45E+01", "[14.5, 14.50]"                => "R: PASS (X)"
  :float4, "14.5000001", "[null, 14.5]"               => "14.5000001 is above 14.5"
  :float8, "0.1", "[0.100000000000000000001, null]"   => "0.1 is below 0.100000000000000000001"
  :float8, "-5.E+01", "[-49, 0]"                      => "-5.E+01 is below -49"
  :float8, "-0.0", "[0, 0e99999999999999999999]"      => "R: PASS (X)"
  :float8, "0e99999999999999999999", "[5e-324, 1]"    => "0e99999999999999999999 is below 5e-324"
  :float8, "1e308", "[null, null]"                    => "R: PASS (X)"
  :uint8, "9007199254740993", "[0, 9007199254740992]" => "9007199254740993 is above 9007199254740992"
  :uint8, "0xffffffffffffffff", "[-1, 1.8e19]"        => "18446744073709551615 is above 1.8e19"
  :int1, "-3", "[-2.5, 1e300]"                        => "-3 is below -2.5"
}

expect judged(:uint1, "2", "[0, 1]", name: "R: PASS (X)\nS")
  == "R: PASS (X)\u{fffd}S: FAIL (X)\n  layer 1: x 2 is above 1\n"

type Digits = Int where -12 <= it <= 12
type Shift = Int where 0 <= it <= 3

// The number digits * 10^power, spelled with some zeros after its digits and its point moved left.
data Spelling { digits: Digits, power: Shift, zeros: Shift, places: Shift }

fn Spelling.number(self) -> Int { @digits * Int(10).pow(@power) }

fn Spelling.word(self) -> Text {
  figures = (@digits.abs() * Int(10).pow(@zeros)).zero_pad(@places + 1)
  point = figures.size - @places
  mantissa = "{if @digits < 0 { "-" } else { "" }}{figures[..point]}.{figures[point..]}"
  "{mantissa.trim_suffix(".")}e{@power - @zeros + @places}"
}

test "a value and a bound compare as their numbers do, however they're spelled" (
  value: Spelling,
  other: Spelling,
) {
  // A log may have spellings that JSON doesn't.
  word = "+{value.word()}".replace("+-", "-00").replace("+0.", ".").upper_ascii()
  for bound in [other, Spelling { ..other, digits: value.digits, power: value.power }] {
    expected: Text = if value.number() == bound.number() {
      "R: PASS (X)"
    } else {
      "{word} is {if value.number() < bound.number() { "below" } else { "above" }} {bound.word()}"
    }

    expect finding(:float8, word, "[{bound.word()}, {bound.word()}]") == expected
  }
}
