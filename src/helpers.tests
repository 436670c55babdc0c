// What several modules' tests share.
import ./sml { Message }

pub fn message(text: Str) -> Message {
  var reader = sml.Reader.new(text)
  reader.next() else panic("the test gives a message")
}
