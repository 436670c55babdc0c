// The layouts of the SECS-II messages that set up and carry event reports.
import ./items { Format, Item }
import ./setup { Change, Definition, EventId, Link, ReportId, VariableId }
import ./sml { Message }

// The requests in stream 2 that change a setup. Each is answered by the next function.
pub table Kind | function: u8 {
  define       | 33
  link         | 35
  enable       | 37
}

pub fn request_kind(message: Message) -> Kind? {
  Kind.all.first_where(kind => message.stream == 2 and message.function == kind.function)
}

// Returns none if the body doesn't have that request's layout.
pub fn read_change(kind: Kind, body: Item?) -> Change? {
  // It's read as the change that it spells out, entry for entry, whenever there is one.
  claim if result is some(change) { asks_for(kind, body, change) }
  claim every change: Change {
    if asks_for(kind, body, change) { result is not none }
  }

  some(:list([first, :list(entries)])) = body else return none
  match kind {
    :define => :define(try read_each(entries, read_definition))
    :link => :link(try read_each(entries, read_link))
    :enable => {
      :values(:boolean, [:boolean(is_enabled)]) = first else return none
      :enable(is_enabled, try read_each(entries, entry => EventId(try read_id(entry))))
    }
  }
}

spec fn asks_for(kind: Kind, body: Item?, change: Change) -> Bool {
  some(:list([first, :list(entries)])) = body else return false
  match change {
    :define(definitions) => kind.function == 33
      and entries.size == definitions.size
      and every at, entry in entries { spells_definition(entry, definitions[at]) }
    :link(links) => kind.function == 35
      and entries.size == links.size
      and every at, entry in entries { spells_link(entry, links[at]) }
    :enable(is_enabled, events) => kind.function == 37
      and first is :values(:boolean, [:boolean(flag)])
      and flag == is_enabled
      and entries.size == events.size
      and every at, entry in entries { id_in(entry) == u64(events[at]) }
  }
}

spec fn spells_definition(item: Item, definition: Definition) -> Bool {
  item is :list([report, :list(variables)])
    and id_in(report) == u64(definition.report)
    and variables.size == definition.variables.size
    and every at, variable in variables { id_in(variable) == u64(definition.variables[at]) }
}

spec fn spells_link(item: Item, link: Link) -> Bool {
  item is :list([event, :list(reports)])
    and id_in(event) == u64(link.event)
    and reports.size == link.reports.size
    and every at, report in reports { id_in(report) == u64(link.reports[at]) }
}

fn read_definition(item: Item) -> Definition? {
  claim if result is some(definition) { spells_definition(item, definition) }
  claim every definition: Definition {
    if spells_definition(item, definition) { result is not none }
  }

  :list([report, :list(variables)]) = item else return none
  Definition {
    report: ReportId(try read_id(report)),
    variables: try read_each(variables, variable => VariableId(try read_id(variable))),
  }
}

fn read_link(item: Item) -> Link? {
  claim if result is some(link) { spells_link(item, link) }
  claim every link: Link {
    if spells_link(item, link) { result is not none }
  }

  :list([event, :list(reports)]) = item else return none
  Link {
    event: EventId(try read_id(event)),
    reports: try read_each(reports, report => ReportId(try read_id(report))),
  }
}

// An id may have any integer type, since a chamber needn't echo the one that the host used.
fn read_id(item: Item) -> u64? {
  claim result == id_in(item)

  :values(format, [:integer(number)]) = item else return none
  if format.holds(number) { u64.of(number) } else { none }
}

pub spec fn id_in(item: Item) -> u64? {
  :values(format, [:integer(number)]) = item else return none
  if format != :binary and format.admits(:integer(number)) { u64.of(number) } else { none }
}

// Returns none unless every entry can be read.
fn read_each<T>(entries: [Item], read_entry: fn(Item) -> T?) -> List<T>? {
  var all = List<T>()
  for entry in entries { all.push(try read_entry(entry)) }
  all
}

// The integer type in which the chamber expects each kind of id.
pub data IdFormats { message: Format, event: Format, report: Format, variable: Format }

pub data IdTooLarge { id: u64, format: Format }

pub fn write_change(change: Change, formats: IdFormats, transaction: u32) -> Message {
  // The message asks for just that change, and for a reply with that number.
  claim if succeeds {
    request_kind(result) is some(sent) and asks_for(sent, result.body, change)
  }

  claim if succeeds { result.wants_reply and result.transaction == transaction }

  data_id = id_item(formats.message, 0)  // Only a multi-block inquiry gives this a meaning.
  (kind, first, entries): (Kind, Item, List<Item>) = match change {
    :define(definitions) =>
      (:define, data_id, definitions.map(entry => definition_item(entry, formats)))
    :link(links) => (:link, data_id, links.map(entry => link_item(entry, formats)))
    :enable(is_enabled, events) => (
      :enable,
      :values(:boolean, [:boolean(is_enabled)]),
      events.map(event => id_item(formats.event, u64(event))),
    )
  }

  Message {
    stream: 2,
    function: kind.function,
    wants_reply: true,
    transaction,
    body: :list([first, :list(entries)]),
  }
}

fn definition_item(definition: Definition, formats: IdFormats) -> Item {
  claim if succeeds { spells_definition(result, definition) }

  variables = definition.variables.map(variable => id_item(formats.variable, u64(variable)))
  :list([id_item(formats.report, u64(definition.report)), :list(variables)])
}

fn link_item(link: Link, formats: IdFormats) -> Item {
  claim if succeeds { spells_link(result, link) }

  reports = link.reports.map(report => id_item(formats.report, u64(report)))
  :list([id_item(formats.event, u64(link.event)), :list(reports)])
}

fn id_item(format: Format, id: u64) -> Item {
  if not format.holds(id) { fail IdTooLarge { id, format } }
  :values(format, [:integer(id)])
}

pub type Answer = accepted | refused(code: i128) | aborted | unreadable

// An abort (S2F0) has no kind, since it can end any request.
pub data Reply { kind: Kind?, transaction: u32?, answer: Answer }

pub fn read_reply(message: Message) -> Reply? {
  if message.stream != 2 { return none }
  transaction = message.transaction
  if message.function == 0 { return Reply { kind: none, transaction, answer: :aborted } }
  kind = try Kind.all.first_where(each => each.function == message.function - 1)
  answer: Answer = match message.body {
    some(:values(:binary, [:integer(code)])) => if code == 0 { :accepted } else { :refused(code) }
    else => :unreadable
  }

  Reply { kind, transaction, answer }
}

// These are the standard's DRACK, LRACK and ERACK codes.
pub table refusal_reason(kind: Kind, code: i128) -> Str {
  :define or :link | 1 => "not enough space"
  :define or :link | 2 => "invalid format"
  :define          | 3 => "a report is already defined"
  :define          | 4 => "a variable doesn't exist"
  :link            | 3 => "an event is already linked"
  :link            | 4 => "an event doesn't exist"
  :link            | 5 => "a report doesn't exist"
  :enable          | 1 => "an event doesn't exist"
  _                | _ => "no standard meaning"
}

// An event report is unwrapped a level at a time, so that damage to one report spares the others.
// An annotated one (S6F13) has no `contents`, since only its id is read.
pub data Event { id: EventId, contents: Item? }
pub data Report { id: ReportId, values: List<Item> }

// The failure for a part of an event report that can't be used.
pub data Rejected { reason: Text }

pub fn is_event(message: Message) -> Bool { message.stream == 6 and message.function is 11 | 13 }

pub spec fn event_in(message: Message) -> Event? {
  some(:list([_, event, contents])) = message.body else return none
  Event {
    id: EventId(try id_in(event)),
    contents: if message.function == 13 { none } else { contents },
  }
}

pub fn read_event(message: Message) -> Event {
  claim if succeeds { event_in(message) == result } else { event_in(message) is none }

  body = message.body else fail Rejected { reason: "it has no body" }
  if body is :list([_, event, contents]) and read_id(event) is some(id) {
    return Event { id: EventId(id), contents: if message.function == 13 { none } else { contents } }
  }

  fail unexpected(body, "a data id, an event id and reports")
}

pub fn Event.reports(self) -> List<Item> {
  contents = @contents else fail Rejected { reason: "an S6F13's reports aren't read" }
  :list(reports) = contents else fail unexpected(contents, "a list of reports")
  reports
}

pub fn read_report(item: Item) -> Report {
  :list([report, contents]) = item else fail unexpected(item, "a report's id and values")
  id = read_id(report) else fail unexpected(report, "a report's id")
  :list(values) = contents else fail unexpected(contents, "a list of report {id}'s values")
  Report { id: ReportId(id), values }
}

pub fn unexpected(item: Item, expected: Str) -> Rejected {
  Rejected { reason: "expected {expected}, but got {item.describe()}" }
}
