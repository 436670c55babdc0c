// The measurements that the user wants, and the reports and events that should carry them.
import json { Json }
import ./items { Format }
import ./protocol { IdFormats }
import ./setup { EventId, ReportId, VariableId }

pub data Variable { name: Text, id: VariableId, format: Format, unit: Text? = none }

// An empty definition would delete its report.
pub type Variables = List<VariableId> where it.size > 0

pub type Request {
  pub readonly run: Variable,
  pub readonly layer: Variable,
  pub readonly variables: Map<VariableId, Variable>,  // This includes the run and the layer.
  pub readonly reports: Map<ReportId, Variables>,
  pub readonly links: Map<EventId, List<ReportId>>,
  pub readonly id_formats: IdFormats,
}
  // Every report that's to be linked has a definition.
  claim every _, linked in @links {
    every report in linked { @reports.has(report) }
  }
  // An empty list of reports would unlink its event.
  claim every _, linked in @links { not linked.is_empty() }
  // An id stands for just one variable.
  claim every id, variable in @variables { variable.id == id }
  claim @run.id != @layer.id

pub data InvalidRequest { reason: Text }

pub fn Request.measurements(self) -> List<Variable> {
  // Every variable but the run and the layer has a column.
  claim every id, variable in @variables {
    result.has(variable) == (id != @run.id and id != @layer.id)
  }

  @variables.values().filter(variable => variable.id != @run.id and variable.id != @layer.id)
}

// Whether the variable is in a report that's listed for the event.
pub spec fn Request.asks(self, event: EventId, variable: VariableId) -> Bool {
  @links.get(event) is some(linked) and any report in linked {
    @reports.get(report) is some(variables) and variables.has(variable)
  }
}

// Returns those of a report's variables that aren't asked of the event.
pub fn Request.unasked(
  self,
  event: EventId,
  report: ReportId,
  variables: [VariableId],
) -> List<VariableId> {
  claim every id in variables { result.has(id) != @asks(event, id) }

  linked = @links.get(event) else return variables

  // Most reports are just as requested, which saves a search for each of their variables.
  if linked.has(report) and @reports[report] == variables { return [] }
  variables.filter(id => not linked.any(other => @reports[other].has(id)))
}

// These are the file's own layout, before its names are resolved.
data File {
  variables: List<VariableEntry>,
  reports: List<ReportEntry>,
  id_types: IdTypes = IdTypes {},
}

data VariableEntry { name: Text, id: u64, tag: Text, unit: Text? }
data ReportEntry { id: u64, variables: List<Text>, events: List<u64> }

data IdTypes {
  message: Text = "U4",
  event: Text = "U4",
  report: Text = "U4",
  variable: Text = "U4",
}

File is Json
VariableEntry is Json { tag as "type" }
IdTypes is Json { message as "data" }

pub fn parse(source: [u8]) -> Request {
  file = json.decode_strict<File>(source) catch error { fail invalid("{error}") }
  named = read_variables(file.variables)
  var reports = Map<ReportId, Variables>(), links = Map<EventId, List<ReportId>>()
  for entry in file.reports {
    report = ReportId(entry.id)
    if reports.has(report) { fail invalid("report {entry.id} is listed twice") }
    if entry.events.is_empty() { fail invalid("report {entry.id} has no events") }
    reports[report] = report_variables(entry, named)
    for event in entry.events { links.get_or_insert(EventId(event), []).push_unique(report) }
  }

  request = Request {
    run: find_variable(named, "run"),
    layer: find_variable(named, "layer"),
    variables: Map.of(named.values(), variable => (variable.id, variable)),
    reports,
    links,
    id_formats: read_id_formats(file.id_types),
  }

  check_fills_table(request)
  request
}

fn invalid(reason: Str) -> InvalidRequest { InvalidRequest { reason } }

fn read_variables(entries: [VariableEntry]) -> Map<Text, Variable> {
  claim if succeeds { has_distinct_ids(result) }

  var named = Map<Text, Variable>(), ids = Set<u64>()
  for entry in entries {
    invariant has_distinct_ids(named)
    invariant every _, variable in named { ids.has(u64(variable.id)) }

    name = entry.name
    if name.is_blank() { fail invalid("variable {entry.id} has no name") }
    if named.has(name) { fail invalid("two variables are named \"{name}\"") }
    if not ids.add(entry.id) { fail invalid("two variables have the id {entry.id}") }
    format =
      Format.from_tag(entry.tag) else fail invalid("{name} has the unknown type \"{entry.tag}\"")
    named[name] = Variable { name, id: VariableId(entry.id), format, unit: entry.unit }
  }

  named
}

spec fn has_distinct_ids(named: Map<Text, Variable>) -> Bool {
  every name, variable in named {
    every other_name, other in named { name == other_name or variable.id != other.id }
  }
}

fn find_variable(named: Map<Text, Variable>, name: Str) -> Variable {
  named.get(name) else fail invalid("no variable is named \"{name}\"")
}

fn report_variables(entry: ReportEntry, named: Map<Text, Variable>) -> Variables {
  ids = entry.variables.map(name => find_variable(named, name).id)
  if Set.of(ids).size < ids.size { fail invalid("report {entry.id} has a variable twice") }
  if ids.is_empty() { fail invalid("report {entry.id} has no variables") }
  ids
}

fn read_id_formats(tags: IdTypes) -> IdFormats {
  IdFormats {
    message: id_format(tags.message),
    event: id_format(tags.event),
    report: id_format(tags.report),
    variable: id_format(tags.variable),
  }
}

fn id_format(tag: Str) -> Format {
  if Format.from_tag(tag) is some(format) and format.is_integer() { return format }
  fail invalid("an id's type has to be an integer, and \"{tag}\" isn't")
}

// Refuses a request whose reports couldn't be made into a table of layers.
fn check_fills_table(request: Request) {
  if not request.layer.format.is_integer() { fail invalid("layer has to be an integer") }
  if request.run.format != :ascii and not request.run.format.is_integer() {
    fail invalid("run has to be text or an integer")
  }

  if request.measurements().is_empty() { fail invalid("there are no measurements") }
  for id, variable in request.variables {
    if not request.reports.any((_, variables) => variables.has(id)) {
      fail invalid("{variable.name} isn't in any report")
    }
  }

  for event, reports in request.links {
    for key in [request.run, request.layer] {
      if not reports.any(report => request.reports[report].has(key.id)) {
        fail invalid("no report of event {event} says which {key.name} it's about")
      }
    }
  }
}
