import ./helpers { message, messages }

fn item(text: Str) -> Item? { message("S1F1 {text} .").body }

test "messages are read in order, each with its line" {
  var reader = Reader.new("\u{feff}// hello\r\nS1F1 W #0x10.\r\n\r\n/* a\nb */ s1f2\n<L [0]>\n.\n")
  expect reader.next() == Message { stream: 1, function: 1, wants_reply: true, transaction: 16 }
  expect reader.line == 2
  expect reader.next() == Message { stream: 1, function: 2, body: :list([]) }
  expect reader.line == 5
  expect reader.next() is none
}

test item {
  `<U2[2] 1 2>`             => :values(:uint2, [:integer(1), :integer(2)])
  `<F4 1.50 /* C */>`       => :values(:float4, [:float("1.50")])
  `<A>`                     => :values(:ascii, [:text("")])
  `<A [6] "a>//" 0x21 '"'>` => :values(:ascii, [:text(`a>//!"`)])
  `<L [2] <L>>`             => :malformed("an item marked L [2] that holds 1")
  `<F4 [1] 1 2>`            => :malformed("an item marked F4 [1] that holds 2")
  `<A [1] "ab">`            => :malformed("an item marked A [1] that holds 2")
  `<L <U1 256>>`            => :list([:malformed("256, which U1 can't hold")])
  `<F4 N/A>`                => :malformed("N/A, which F4 can't hold")
  `<F4 "1.5">`              => :malformed("a string that F4 can't hold")
  `<A "5°">`                => :malformed("a string that A can't hold")
  `<J "x">`                 => :malformed(`an item of the unknown type "J"`)
}

test "broken structure is refused, with its line" {
  text = each(
    "hello",
    "/* S1F1 .",
    "S1F256 .",
    "S1F1",
    "S1F1 #x .",
    "S1F1 <L <U1 1> .",
    "S1F1 <U1 1",
    "S1F1 <L [x]> .",
    "S1F1 <L> <L> .",
    "S1F1 <A \"a\n\"> .",
    "S1F1 <A \"a\r\"> .",
    "S1F1 <A 'a\rb'> .",
  )
  expect message("\n{text}") fails SyntaxError { line: 2, .. }
}

expect message("S1F1\n/*/\n.") fails SyntaxError { line: 2, reason: "a comment isn't closed" }

expect message("S1F1 " + "<L".repeat(5000)) fails SyntaxError {
  reason: "lists are nested too deeply",
  ..,
}

type Sample = group(List<Sample>) | numbers(List<u64>) | string(List<Ascii>) | flag(Bool)

fn Sample.item(self) -> Item {
  match self {
    :group(samples) => :list(samples.map(sample => sample.item()))
    :numbers(numbers) => :values(:uint8, numbers.map(number => Value.integer(number)))
    :string(codes) => :values(:ascii, [:text(codes.map(code => "{Char(code)}").join(""))])
    :flag(truth) => :values(:boolean, [:boolean(truth)])
  }
}

test "what's written reads back the same" (
  stream: u8,
  function: u8,
  wants_reply: Bool,
  transaction: u32?,
  body: Sample?,
) {
  sent = Message { stream, function, wants_reply, transaction, body: body?.item() }
  expect message(write(sent)) == sent
}

table Gap    | text: Str {
  space      | " "
  line_end   | "\r"
  block      | "/* > \" // \n S1F1 . */"
  empty      | "/**/"
  starred    | "/***/"
  slashed    | "/*/ / * / */"
  line       | "// > ' /* S1F1 .\n"
  line_cr    | "// 5° >\r"
  line_cr_lf | "//\r\n"
}

test "any gaps and comments may come between any two tokens" (
  bodies: [Sample; 2],
  gaps: [(Gap, Gap?); 5],
) {
  sent = bodies.map(body => Message {
    stream: 6,
    function: 11,
    wants_reply: true,
    transaction: 7,
    body: body.item(),
  })

  var text = "", count = 0
  for at, piece in sent.map(write).join("").split('"').list() {
    if at % 2 == 1 {
      text += "\"{piece}\""
      continue
    }

    var spaced: Text = piece
    for mark in ["<", ">", "[", "]", "#"] { spaced = spaced.replace(mark, " {mark} ") }
    for token in spaced.words() {
      (first, second) = gaps[count % gaps.size]
      text += "{token}{first.text}{second?.text else ""}"
      count += 1
    }
  }

  expect messages(text) == sent
}

// What may come between the start of one comment and the start of the next.
table Filler | text: Str {
  star       | "* "
  slash      | "/"
  slashes    | "//"
  quote      | "\""
  apostrophe | "'"
  line_end   | "\n"
  carriage   | "\r"
  degree     | "°"
  reply      | "S2F34 <B 0> ."
}

test "a comment never runs on into another, wherever it starts and whatever is between" (
  between: List<Filler>,
) {
  tokens = `S1F1 . S6F11 W # 7 < L [ 2 ] < F4 1 2 > < A "x" > > .`.words().list()
  unclosed = "/*{between.map(filler => filler.text).join("")}"
  for later in ["/* later */", "/**/", "/*/"] {
    for count in 0..=tokens.size {
      text = tokens[..count].join("\n") + unclosed + later + tokens[count..].join("\n")
      expect messages(text) fails SyntaxError {
        line: max(count, 1),
        reason: "a comment isn't closed before the next /*",
      }
    }
  }
}
