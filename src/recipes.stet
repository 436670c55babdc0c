// The layers that each kind of run should have, and the limits on their measurements.
import decimal { Unbounded }
import json { Json }
import ./items { Format }
import ./request { Variable }
import ./setup { VariableId }

pub data Bound { written: Text, number: Unbounded }

// The lowest and the highest value that's allowed.
pub data Pair { low: Bound?, high: Bound? }

pub type Limits = Map<VariableId, Pair>
pub data Recipe { name: Text, common: Limits, layers: List<Limits> }

pub type Recipes { by_prefix: Map<List<u8>, Recipe> = Map(), longest_prefix: Size = 0 }
  claim every prefix, _ in @by_prefix { prefix.size <= @longest_prefix }

pub data InvalidRecipes { reason: Text }

// Returns the recipe with the longest prefix that the run's name starts with.
pub fn Recipes.for_run(self, name: Str) -> read Recipe? {
  claim (result is not none) == any prefix, _ in @by_prefix { name.bytes.starts_with(prefix) }
  claim every prefix, recipe in @by_prefix {
    is_longest = every other, _ in @by_prefix {
      other.size <= prefix.size or not name.bytes.starts_with(other)
    }

    if name.bytes.starts_with(prefix) and is_longest {
      result is some(chosen) and identical(chosen, recipe)
    }
  }

  for size in reverse 0..min(name.size, @longest_prefix) + 1 {
    invariant every prefix, _ in @by_prefix {
      prefix.size < size or not name.bytes.starts_with(prefix)
    }

    if @by_prefix.get(name.bytes[..size]) is some(recipe) { return recipe }
  }

  none
}

// These are the file's own layout, before its names are resolved.
data File { recipes: List<RecipeEntry> }

data RecipeEntry {
  name: Text,
  prefix: Text,
  limits: LimitsEntry = Map(),
  layers: List<LimitsEntry>,
}

type LimitsEntry = Map<Text, PairEntry>
type PairEntry = (json.Number?, json.Number?)

File is Json

pub fn parse(source: [u8], columns: [Variable]) -> Recipes {
  // The error's own text is for logs, and leaves out the name of an unknown field.
  file = json.decode_strict<File>(source) catch error { fail invalid(error.path, "{error.reason}") }
  if file.recipes.is_empty() { fail invalid("", "there are no recipes") }

  var recipes = Recipes {}
  for entry in file.recipes {
    if recipes.by_prefix.has(entry.prefix.bytes) {
      fail invalid("", "two recipes have the prefix \"{entry.prefix}\"")
    }

    recipes.longest_prefix = max(recipes.longest_prefix, entry.prefix.size)
    recipes.by_prefix[copy entry.prefix.bytes] = read_recipe(entry, columns)
  }

  recipes
}

fn invalid(place: Str, fault: Str) -> InvalidRecipes {
  InvalidRecipes { reason: if place.is_empty() { fault } else { "{place}: {fault}" } }
}

fn read_recipe(entry: RecipeEntry, columns: [Variable]) -> Recipe {
  place = "recipe \"{entry.name}\""
  if entry.layers.is_empty() { fail invalid(place, "there are no layers") }
  common = read_limits(entry.limits, columns, place)
  var layers = List<Limits>()
  for at, own in entry.layers {
    layers.push(read_limits(own, columns, "{place}, layer {at + 1}"))
  }

  Recipe { name: entry.name, common, layers }
}

fn read_limits(entry: LimitsEntry, columns: [Variable], place: Str) -> Limits {
  var limits: Limits = Map()
  for name, pair in entry {
    column = columns.first_where(each => each.name == name)
      else fail invalid(place, "no column is named \"{name}\"")
    if not column.format.is_integer() and column.format is not :float4 | :float8 {
      fail invalid(place, "{name} can't have limits, since its type is {column.format.tag}")
    }

    limits[column.id] = read_pair(pair, "{place}, {name}")
  }

  limits
}

fn read_pair(entry: PairEntry, place: Str) -> Pair {
  pair = Pair { low: read_bound(entry.0, place), high: read_bound(entry.1, place) }
  if pair.low is some(low) and pair.high is some(high) and low.number.compare(high.number) > 0 {
    fail invalid(place, "the low {low.written} is above the high {high.written}")
  }

  pair
}

fn read_bound(entry: json.Number?, place: Str) -> Bound? {
  written = (try entry).source
  if Format.float8.parse(written) is none { fail invalid(place, "F8 can't hold {written}") }
  Bound { written, number: Unbounded.read(written) else panic("an F8 is a decimal") }
}
