import ./helpers { message }

fn body(text: Str) -> Item? { message("S1F1 {text} .").body }

test "ids are read whatever their integer type" {
  expect read_change(:define, body("<L <U1 0> <L <L <I2 5> <L <U1 1> <U8 2>>>>>"))
    == :define([Definition { report: ReportId(5), variables: [VariableId(1), VariableId(2)] }])
}

test "a request with one bad entry isn't read in part" {
  bad = each(
    "<L <U4 6>>",
    "<L <I1 -1> <L>>",
    "<L <B 6> <L>>",
    `<L <U4 6> <L <A "x">>>`,
    "<L <U4 6> <L [1]>>",
  )
  expect read_change(each(Kind.all), body("<L <U4 0> <L <L <U4 5> <L>> {bad}>>")) is none
}

expect request_kind(message("S2F35 .")) == :link
expect request_kind(message("S3F35 .")) is none

test "a written request reads back as the same change" (change: Change) {
  formats = IdFormats { message: :int1, event: :uint8, report: :uint8, variable: :uint8 }
  expect helpers.change(message(sml.write(write_change(change, formats, 1)))) == change
}
