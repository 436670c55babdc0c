// Valid requests for generated tests, over so few ids that they often overlap with a chamber's.
import ./request { Request }

pub type ReportNumber = Int where 10 <= it <= 12
pub type EventNumber = Int where 500 <= it <= 502

pub table Quantity | id: u64 | tag: Str {
  run              | 1001    | "A"
  layer            | 1002    | "U2"
  temperature      | 2001    | "F4"
  pressure         | 2002    | "F4"
  thickness        | 2003    | "F4"
}

pub type Quantities = List<Quantity> where it.size > 0
pub type Events = List<EventNumber> where 1 <= it.size <= 3

// One entry of a request's `reports`.
pub data Wish { report: ReportNumber, quantities: Quantities, events: Events }

pub fn Wish.json(self) -> Text {
  names = @quantities.map(quantity => "\"{quantity}\"").join(", ")
  "\{\"id\": {@report}, \"variables\": [{names}], \"events\": {@events}}"
}

pub type Wishes = List<Wish> where 1 <= it.size <= 4

// Mends what a request would be refused for: repeats, no measurement, and no run or layer.
pub fn mended(drawn: Wishes) -> List<Wish> {
  var wishes = Map.of(drawn, wish => (wish.report, wish)).values()
  for edit wish in wishes { wish.quantities = Set.of(wish.quantities).keys() }
  if wishes.all(wish => wish.quantities.all(quantity => quantity is :run | :layer)) {
    wishes[0].quantities.push(:temperature)
  }

  for at in 0..wishes.size {
    for key in [Quantity.run, :layer] {
      informed = wishes.filter(wish => wish.quantities.has(key)).flat_map(wish => wish.events)
      if not wishes[at].events.all(event => informed.has(event)) { wishes[at].quantities.push(key) }
    }
  }

  wishes
}

pub fn request_for(drawn: Wishes) -> Request {
  wishes = mended(drawn)
  variables = Quantity.all
    .filter(quantity => wishes.any(wish => wish.quantities.has(quantity)))
    .map(used => "\{\"name\": \"{used}\", \"id\": {used.id}, \"type\": \"{used.tag}\"}")
  reports = wishes.map(wish => wish.json())
  request.parse("\{\"variables\": [{variables.join(", ")}], \"reports\": [{reports.join(", ")}]}")
}
