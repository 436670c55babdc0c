// Reads and writes SML, the text form of SECS-II messages:
//
//     S2F37 W #7 <L [2] <BOOLEAN true> <L [1] <U4 500>>> .
//
// The W, the transaction number and the counts in brackets are optional.
import scan
import ./items { Format, Item, Value }

pub data Message {
  stream: u8,
  function: u8,
  wants_reply: Bool = false,
  transaction: u32? = none,  // A reply has the same number as its request.
  body: Item? = none,
}

pub spec fn Message.is_in_range(self) -> Bool { @body?.is_in_range() else true }

// The failure for text that doesn't have the structure of a message. A wrong count or value only
// makes its own item :malformed, so that one bad reading doesn't hide the rest of a log.
pub data SyntaxError { line: Int, reason: Text }

const word_bytes = ascii_set_where(c => c > ' ' and c is not '<' | '>' | '[' | '"' | '\'' | '/')
const name_bytes = ascii_set_where(c => c is 'a'..='z' | 'A'..='Z' | '0'..='9')
const line_ends = ascii_set("\r\n")

pub type Reader {
  input: scan.Scanner,
  pub readonly line: Int = 1,  // The line on which the latest message starts.
  start: Size = 0,             // The offset at which it starts.
}

pub fn Reader.new(text: Str) -> Reader { Reader { input: scan.new(text.trim_prefix("\u{feff}")) } }

// Returns the next message, or none at the end of the text.
pub fn Reader.next(edit self) -> Message? {
  // Whatever the text, no value is read that's outside its type's range.
  claim if succeeds and result is some(message) { message.is_in_range() }

  {
    _ = try skip_gap(edit @input)
    @line += @input.text_since(@start).count("\n")
    @start = @input.offset()
    parse_message(edit @input)
  } catch failure {
    match failure {
      scan.ParseError(error) => fail SyntaxError { line: error.line, reason: error.message }
      TooDeep(_) => fail SyntaxError { line: @line, reason: "lists are nested too deeply" }
    }
  }
}

// Skips spaces and comments, and returns the next byte. The scanner isn't told of comments, since
// it would run one on past a lone CR or a lost */, and hide the messages after it.
fn skip_gap(edit input: scan.Scanner) -> u8? {
  loop {
    next = try input.skip_to_token()
    if next != '/' { return next }
    start = input.offset()
    if input.eat("//") {
      _ = input.eat_until_one_of(line_ends)
    } else if input.eat("/*") {
      finish_comment(edit input, start)
    } else {
      return next
    }
  }
}

// Comments don't nest, so a /* inside one is taken to mean that its */ was lost.
fn finish_comment(edit input: scan.Scanner, start: Size) {
  inside = input.offset()
  _ = input.eat_until_text("*/")
  is_closed = input.eat("*/")

  // The */ is searched too, since a /* may share its star.
  if input.text_since(inside).contains("/*") {
    fail input.error_at(start, "a comment isn't closed before the next /*")
  }

  if not is_closed { fail input.error_at(start, "a comment isn't closed") }
}

fn eat_mark(edit input: scan.Scanner, mark: Str) -> Bool {
  _ = skip_gap(edit input)
  input.eat(mark)
}

fn eat_name(edit input: scan.Scanner) -> Str {
  _ = skip_gap(edit input)
  input.eat_while(name_bytes)
}

// Reads an unquoted value. A slash is a part of it, as in N/A, unless it starts a comment.
fn eat_word(edit input: scan.Scanner) -> Str {
  start = input.offset()
  loop {
    input.skip_while(word_bytes)
    is_at_comment = input.rest.starts_with("//") or input.rest.starts_with("/*")
    if is_at_comment or not input.eat("/") { return input.text_since(start) }
  }
}

fn parse_message(edit input: scan.Scanner) -> Message {
  claim if succeeds { result.is_in_range() }

  (stream, function) = parse_name(eat_name(edit input).upper_ascii())
    else fail input.error("expected a message, such as S6F11")
  _ = skip_gap(edit input)
  var message = Message { stream, function, wants_reply: input.eat_keyword("W", name_bytes) }
  if eat_mark(edit input, "#") {
    message.transaction = parse_transaction(eat_name(edit input))
      else fail input.error("expected a transaction number from 0 to 4294967295")
  }

  if skip_gap(edit input) == '<' { message.body = parse_item(edit input) }
  if not eat_mark(edit input, ".") { fail input.error("expected a . to end the message") }
  message
}

fn parse_name(name: Str) -> (u8, u8)? {
  (stream, some(function)) = (try name.strip_prefix("S")).cut('F') else return none
  (try u8.of(try stream.parse_digits(10)), try u8.of(try function.parse_digits(10)))
}

fn parse_transaction(word: Str) -> u32? { u32.of(try items.parse_integer(word)) }

fn parse_item(edit input: scan.Scanner) -> Item {
  max_depth 1000  // This only protects the stack. Real messages nest a few levels.
  claim if succeeds { result.is_in_range() }

  if not eat_mark(edit input, "<") { fail input.error("expected < or >") }
  tag = eat_name(edit input)
  count = parse_count(edit input)
  if not tag.equals_no_case_ascii("L") { return values_item(tag, count, parse_tokens(edit input)) }

  var children = List<Item>()
  while not eat_mark(edit input, ">") { children.push(parse_item(edit input)) }
  miscounted(tag, count, children.size) else :list(children)
}

fn parse_count(edit input: scan.Scanner) -> Int? {
  if not eat_mark(edit input, "[") { return none }
  count = eat_name(edit input).parse_digits(10) else fail input.error("expected a count")
  _ = skip_gap(edit input)
  input.expect_token("]")
  count
}

type Token = word(Text) | quoted(Text)

// Reads up to and including the > that closes an item. SML's strings have no escapes.
fn parse_tokens(edit input: scan.Scanner) -> List<Token> {
  var tokens = List<Token>()
  while not eat_mark(edit input, ">") {
    if input.eat("\"") {
      tokens.push(parse_quoted(edit input, "\""))
    } else if input.eat("'") {
      tokens.push(parse_quoted(edit input, "'"))
    } else {
      word = eat_word(edit input)
      if word.is_empty() { fail input.error("expected a value or >") }
      tokens.push(:word(word))
    }
  }

  tokens
}

// A string has to end on its own line, or a lost quote could swallow whole messages.
fn parse_quoted(edit input: scan.Scanner, quote: Str) -> Token {
  start = input.offset()
  text: Text = input.eat_until_text(quote)
  if text.find_in(line_ends) is not none or not input.eat(quote) {
    fail input.error_at(start, "a quote isn't closed")
  }

  :quoted(text)
}

fn values_item(tag: Str, count: Int?, tokens: [Token]) -> Item {
  claim result.is_in_range()

  format = Format.from_tag(tag) else return :malformed("an item of the unknown type \"{tag}\"")
  var values = List<Value>()
  for token in tokens {
    values.push(match token {
      :word(word) => format.parse(word) else return :malformed("{word}, which {tag} can't hold")
      :quoted(text) if format == :ascii and text.is_ascii() => :text(text)
      :quoted(_) => return :malformed("a string that {tag} can't hold")
    })
  }

  if format != :ascii {
    return miscounted(tag, count, values.size) else :values(format, values)
  }

  text = values.map(piece => "{piece}").join("")
  miscounted(tag, count, text.size) else :values(:ascii, [:text(text)])
}

fn miscounted(tag: Str, declared: Int?, actual: Int) -> Item? {
  count = try declared
  if count == actual {
    none
  } else {
    :malformed("an item marked {tag} [{count}] that holds {actual}")
  }
}

pub fn Message.name(self) -> Text { "S{@stream}F{@function}" }

pub fn write(message: Message) -> Text {
  var text = message.name()
  if message.wants_reply { text += " W" }
  if message.transaction is some(number) { text += " #{number}" }
  if message.body is some(body) { text += "\n{write_item(body, "")}" }
  text + "\n.\n"
}

// A list goes on one line unless it holds another list.
fn write_item(item: Item, indent: Str) -> Text {
  match item {
    :list(children) => {
      deeper = "{indent}  "
      gap = if children.any(child => child is :list(_)) { "\n{deeper}" } else { " " }
      "<L [{children.size}]{children.map(child => gap + write_item(child, deeper)).join("")}>"
    }
    :values(format, values) => "<{format.tag}{values.map(write_value).join("")}>"
    :malformed(_) => panic("only the reader makes malformed items, and they're never sent")
  }
}

fn write_value(value: Value) -> Text {
  :text(text) = value else return " {value}"
  if text.bytes.all(byte => byte is ' '..='~' and byte != '"') { return " \"{text}\"" }
  text.bytes.map(byte => " 0x{byte.hex(2)}").join("")
}
