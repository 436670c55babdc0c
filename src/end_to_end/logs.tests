// Pieces of conversations, for the tests in this folder.
import ../helpers { define, event, link }

pub const new_report = "11: 2001 2002 2003"

pub const reversed_report = "11: 2003 2002 2001"

pub fn answered(sent: Str, code: Int) -> Text {
  "{sent.trim()} S2F{helpers.message(sent).function + 1} <B {code}> .\n"
}

// A conversation in which the chamber accepts all of these, with a line for each.
pub fn accepted(requests: [Text]) -> Text { requests.map(sent => answered(sent, 0)).join("") }

// The chamber accepts the example request's reports and links, on lines 1 and 2.
pub fn subscription() -> Text {
  accepted([define("10: 1001 1002, {new_report}"), link("500: 10 11")])
}

// The subscription, and then these lines.
pub fn log_of(lines: [Text]) -> Text { subscription() + lines.join("") }

pub fn layer_event(run: Str, layer: Int, values: Str = "<F4 1> <F4 2> <F4 3>") -> Text {
  event(500, [(10, "<A '{run}'> <U2 {layer}>"), (11, values)])
}

// An event with a layer's temperature, pressure and thickness.
pub fn measured(run: Str, layer: Int, values: Str) -> Text {
  layer_event(run, layer, values.words().map(word => "<F4 {word}>").join(" "))
}

pub fn good_run(run: Str) -> Text {
  measured(run, 1, "250.0 0.002 14.0") + measured(run, 2, "250.0 0.002 33.0")
}

pub fn remote_command(number: Str = "") -> Text { "S2F41 W {number} <L <A 'START'> <L>> .\n" }
