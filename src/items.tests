test "each type of integer takes its whole range, and nothing beyond" {
  ranges: List<(Text, i128, i128)> = [
    ("I1", -128, 127),
    ("I2", -32768, 32767),
    ("I4", -2147483648, 2147483647),
    ("I8", -9223372036854775808, 9223372036854775807),
    ("U1", 0, 255),
    ("U2", 0, 65535),
    ("U4", 0, 4294967295),
    ("U8", 0, 18446744073709551615),
    ("b", 0, 255),
  ]
  for (tag, low, high) in ranges {
    format = Format.from_tag(tag) else panic("that's a type")
    expect format.parse("{low}") == :integer(low)
    expect format.parse("{high}") == :integer(high)
    expect format.parse("{low - 1}") is none
    expect format.parse("{high + 1}") is none
  }
}

test parse_integer {
  "0x1F"                                => 31
  "0xffffffffffffffff"                  => 18446744073709551615
  "0xfffffffffffffffffffffffffffffffff" => none
  "0x"                                  => none
  "1.0"                                 => none
  "1e3"                                 => none
  ""                                    => none
}

test "a float keeps its digits" {
  word = each("250.50", "-0.0", "2.1E-4", "0e5")
  expect Format.float4.parse(word) == :float(word)
}

test "a float has to be a number that its type can hold" {
  expect Format.float4.parse(each("nan", "inf", "1e39", "1e-60", "1,5", "hot")) is none
  expect Format.float8.parse(each("1e39", "1e-60")) is not none
}

test "a BOOLEAN is any byte, however it's spelled, and no other number" {
  for number in 0..=257 {
    hex = number.hex(1)
    expected: Value? = if number > 255 { none } else { :boolean(number > 0) }
    for word in [
      "{number}",
      "+{number}",
      "00{number}",
      "0x{hex}",
      "0x0{hex}",
      "0x{hex}".upper_ascii(),
    ] {
      expect Format.boolean.parse(word) == expected
    }
  }

  expect Format.boolean.parse(each("-1", "-255", "1.0", "1e0", "0x", "9".repeat(50))) is none
}

expect Format.boolean.parse("TRUE") == :boolean(true)
expect Format.boolean.parse("F") == :boolean(false)
expect Format.boolean.parse("maybe") is none
expect Format.ascii.parse("0x22") == :text("\"")
expect Format.ascii.parse("0x80") is none
expect Format.from_tag("F2") is none
