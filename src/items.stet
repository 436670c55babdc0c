// The bare nested values that SECS-II messages are made of.

// An item's type. `tag` is how SML and the request spell it.
pub table Format | tag: Str {
  ascii          | "A"
  binary         | "B"
  boolean        | "BOOLEAN"
  int1           | "I1"
  int2           | "I2"
  int4           | "I4"
  int8           | "I8"
  uint1          | "U1"
  uint2          | "U2"
  uint4          | "U4"
  uint8          | "U8"
  float4         | "F4"
  float8         | "F8"
}

// A float keeps the digits that were logged, so that no measurement is rounded on its way through.
pub type Value = integer(i128) | float(Text) | text(Text) | boolean(Bool)

pub type Item =
  | list(List<Item>)
  | values(Format, List<Value>)  // A whole string is one value.
  | malformed(Text)  // An item that contradicts its own type or count, with what's wrong.

// Whether a value is of this type and in its range. It's written apart from the code that reads
// one.
pub spec fn Format.admits(self, value: Value) -> Bool {
  match self {
    :ascii => value is :text(text) and every byte in text.bytes { byte < 128 }
    :boolean => value is :boolean(_)
    :int1 => is_signed(value, 8)
    :int2 => is_signed(value, 16)
    :int4 => is_signed(value, 32)
    :int8 => is_signed(value, 64)
    :binary | :uint1 => is_unsigned(value, 8)
    :uint2 => is_unsigned(value, 16)
    :uint4 => is_unsigned(value, 32)
    :uint8 => is_unsigned(value, 64)
    :float4 => value is :float(digits) and digits.to_f32() is not none
    :float8 => value is :float(digits) and digits.to_float() is not none
  }
}

type Width = Int where 8 <= it <= 64

spec fn is_signed(value: Value, bits: Width) -> Bool {
  value is :integer(number) and -(1 << (bits - 1)) <= number < (1 << (bits - 1))
}

spec fn is_unsigned(value: Value, bits: Width) -> Bool {
  value is :integer(number) and 0 <= number < (1 << bits)
}

// Whether every value in it, however deep, is one that its own item's type admits.
pub spec fn Item.is_in_range(self) -> Bool {
  match self {
    :list(children) => every child in children { child.is_in_range() }
    :values(format, values) => every value in values { format.admits(value) }
    :malformed(_) => true
  }
}

pub fn Format.from_tag(tag: Str) -> Format? {
  for format in Format.all {
    if format.tag.equals_no_case_ascii(tag) { return format }
  }

  none
}

// Whether this is a type of integer, and the number is in its range.
pub fn Format.holds(self, number: i128) -> Bool {
  claim result == (self != :binary and @admits(:integer(number)))

  match self {
    :int1 => -0x80 <= number <= 0x7f
    :int2 => -0x8000 <= number <= 0x7fff
    :int4 => -0x8000_0000 <= number <= 0x7fff_ffff
    :int8 => Int.min_value() <= number <= Int.max_value()
    :uint1 => 0 <= number <= 0xff
    :uint2 => 0 <= number <= 0xffff
    :uint4 => 0 <= number <= 0xffff_ffff
    :uint8 => 0 <= number <= 0xffff_ffff_ffff_ffff
    :ascii | :binary | :boolean | :float4 | :float8 => false
  }
}

pub fn Format.is_integer(self) -> Bool { @holds(0) }

// Reads one unquoted word as a value of this type. In a string, that's a character's code.
pub fn Format.parse(self, word: Str) -> Value? {
  claim if result is some(value) { @admits(value) }

  // An integer that's in range is never refused or altered, and a float keeps its digits.
  claim if parse_integer(word) is some(number) and @admits(:integer(number)) {
    result == :integer(number)
  }

  claim if result is some(:float(digits)) { digits == word }

  // A BOOLEAN that's written as an integer has to be a byte, and is true unless it's 0.
  claim if self == :boolean and parse_integer(word.lower_ascii()) is some(number) {
    if 0 <= number <= 255 { result == :boolean(number != 0) } else { result is none }
  }

  match self {
    :ascii => {
      code = try u8.of(try parse_integer(word))
      if code < 0x80 { :text("{Char(code)}") } else { none }
    }
    :binary => :integer(try u8.of(try parse_integer(word)))
    :boolean => :boolean(try parse_boolean(word.lower_ascii()))
    :float4 => float_value(word, try word.to_f32())
    :float8 => float_value(word, try word.to_float())
    :int1 | :int2 | :int4 | :int8 | :uint1 | :uint2 | :uint4 | :uint8 => {
      number = try parse_integer(word)
      if @holds(number) { :integer(number) } else { none }
    }
  }
}

// Reads a decimal number, or a hexadecimal one after 0x.
pub fn parse_integer(word: Str) -> i128? {
  digits = word.strip_prefix("0x") else return i128.parse(word) catch _ { none }
  if digits.is_empty() { return none }
  var number: i128 = 0
  for digit in digits.bytes {
    number = try (try number.checked_mul(16)).checked_add(try digit.to_digit(16))
  }

  number
}

fn parse_boolean(word: Str) -> Bool? {
  if parse_integer(word) is some(number) { return (try u8.of(number)) != 0 }
  match word {
    "true" | "t" => true
    "false" | "f" => false
    else => none
  }
}

// Returns none for a number so small that its type could only hold it as zero.
fn float_value(word: Str, nearest: F64) -> Value? {
  if nearest == 0.0 and word.lower_ascii().cut('e').0.bytes.any(byte => byte is '1'..='9') {
    return none
  }

  :float(word)
}

// Says what an item is, for a message about why it was rejected.
pub fn Item.describe(self) -> Text {
  match self {
    :list(children) => "a list of {children.size}"
    :values(format, values) => values.size.with_noun("{format.tag} value", "{format.tag} values")
    :malformed(description) => description
  }
}

pub spec fn Value.is_spelled(self, written: Str) -> Bool {
  match self {
    :integer(number) => written.bytes == signed_decimal(number)
    :float(text) | :text(text) => written == text
    :boolean(truth) => written == if truth { "true" } else { "false" }
  }
}

pub Value is Shown {
  fn text(self) -> Text {
    claim @is_spelled(result)

    match self {
      :integer(number) => "{number}"
      :float(text) | :text(text) => text
      :boolean(truth) => "{truth}"
    }
  }
}
