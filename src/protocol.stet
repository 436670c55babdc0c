// The layouts of the SECS-II messages that set up and carry event reports.
import ./items { Item }
import ./setup { Change, Definition, EventId, Link, ReportId, VariableId }
import ./sml { Message }

// The requests in stream 2 that change a setup. Each is answered by the next function.
pub table Kind | function: u8 {
  define       | 33
  link         | 35
  enable       | 37
}

pub fn request_kind(message: Message) -> Kind? {
  Kind.all.first_where(kind => message.stream == 2 and message.function == kind.function)
}

// Returns none if the body doesn't have that request's layout.
pub fn read_change(kind: Kind, body: Item?) -> Change? {
  some(:list([first, :list(entries)])) = body else return none
  match kind {
    :define => :define(try read_each(entries, read_definition))
    :link => :link(try read_each(entries, read_link))
    :enable => {
      :values(:boolean, [:boolean(is_enabled)]) = first else return none
      :enable(is_enabled, try read_each(entries, entry => EventId(try read_id(entry))))
    }
  }
}

fn read_definition(item: Item) -> Definition? {
  :list([report, :list(variables)]) = item else return none
  Definition {
    report: ReportId(try read_id(report)),
    variables: try read_each(variables, variable => VariableId(try read_id(variable))),
  }
}

fn read_link(item: Item) -> Link? {
  :list([event, :list(reports)]) = item else return none
  Link {
    event: EventId(try read_id(event)),
    reports: try read_each(reports, report => ReportId(try read_id(report))),
  }
}

// An id may have any integer type, since a chamber needn't echo the one that the host used.
fn read_id(item: Item) -> u64? {
  :values(format, [:integer(number)]) = item else return none
  if format.holds(number) { u64.of(number) } else { none }
}

// Returns none unless every entry can be read.
fn read_each<T>(entries: [Item], read_entry: fn(Item) -> T?) -> List<T>? {
  var all = List<T>()
  for entry in entries { all.push(try read_entry(entry)) }
  all
}
