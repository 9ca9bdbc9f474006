// What a building can tell about its past, and its beams about theirs.
import ../rules/stock { Beam, Building, BuildingId, Kind, Stock }
import ../rules/voyage { Voyage }
import ./places { capitalized, listed }

// A story names this many of a building's older selves, and counts the rest.
const most_named = 4

const numbers: List<Text> = [
  "no", "one", "two", "three", "four", "five", "six", "seven", "eight", "nine", "ten", "eleven",
  "twelve",
]

fn spelled(count: Int) -> Text {
  if count < numbers.size { numbers[count] } else { "{count}" }
}

// The story of a building that's standing, in its own words, as a list of sentences.
pub fn story_of(voyage: Voyage, id: BuildingId) -> List<Text> {
  stock = voyage.village.stock
  building = stock.buildings[id]
  sentences = [
    some(origin(building)),
    last_lives(stock, building),
    older_lives(stock, building),
    predecessor(stock, id),
    residents(voyage, id),
    births(voyage, id),
  ]
  sentences.filter_map(sentence => sentence)
}

fn origin(building: Building) -> Text {
  if building.raised < 0 {
    return "I was made on Earth, and I’ve never been anything else."
  }

  "I was {verb_for(building.kind)} in year {building.raised}."
}

pub table verb_for(kind: Kind) -> Str {
  :orchard => "planted"
  :lane    => "laid"
  else     => "raised"
}

fn last_use(beam: Beam) -> BuildingId? { beam.uses.get(beam.uses.size - 2) }

// Lanes have no names, so they're spoken of together.
fn source_name(stock: Stock, id: BuildingId) -> Text {
  if stock.buildings[id].kind == :lane { "the old lanes" } else { places.name_of(stock, id) }
}

fn last_lives(stock: Stock, building: Building) -> Text? {
  var sources = Map<Text, Int>()
  for id in building.beams.filter_map(last_use) {
    sources.get_or_insert(source_name(stock, id), 0) += 1
  }

  shares = sources.map((name, count) => (name, count)).sorted_by(share => -share.1)
  (name, count) = try shares.first()
  if building.beams.size == 1 { return "My one beam came from {name}." }
  if shares.size == 1 { return "All {spelled(count)} of my beams came from {name}." }
  first = "{capitalized(spelled(count))} of my beams came from {name}"
  listed([first] + shares[1..].map(share => "{spelled(share.1)} from {share.0}")) + "."
}

fn older_lives(stock: Stock, building: Building) -> Text? {
  older = building.beams.flat_map(beam => beam.uses[..max(beam.uses.size - 2, 0)])
  names = Set.of(older.sorted().map(id => source_name(stock, id))).keys()
  if names.is_empty() { return none }
  if names.size <= most_named + 1 { return "Before that, I was part of {listed(names)}." }
  rest = "{spelled(names.size - most_named)} other places"
  "Before that, I was part of {listed(names[..most_named] + [rest])}."
}

fn predecessor(stock: Stock, id: BuildingId) -> Text? {
  plot = stock.buildings[id].plot
  former = try stock.buildings[..id].find_last_where(other => other.plot == plot)
  kind = stock.buildings[former].kind
  name = match kind {
    :home | :school | :orchard => places.name_of(stock, former)
    else => "a {kind.label.lower_ascii()}"
  }

  "Where I stand, there was once {name}."
}

fn residents(voyage: Voyage, id: BuildingId) -> Text? {
  tenancies = voyage.chronicle.filter_map(entry => match entry.event {
    :took_home(tenancy) | :moved(tenancy, _, _) if tenancy.home == id => some(tenancy)
    :moved(_, from, other) if from == id => other
    else => none
  })

  var names = List<Text>()
  for at, tenancy in tenancies {
    is_back = tenancies[..at].any(earlier => earlier.family == tenancy.family)
    names.push(if is_back { "{tenancy.name} again" } else { tenancy.name })
  }

  if names.is_empty() { none } else { "I’ve been home to {names.join(", then ")}." }
}

fn births(voyage: Voyage, id: BuildingId) -> Text? {
  count = voyage.chronicle.count(entry => entry.event is :born(_, home) and home == id)
  if count == 0 { return none }
  children = if count == 1 { "child was" } else { "children were" }
  "{capitalized(spelled(count))} {children} born under my roof."
}

// Some beams that have been in all the same buildings.
pub data Bundle { numbers: List<Int>, uses: List<BuildingId> }

// Those with the longest histories come first.
pub fn bundles_of(beams: [Beam]) -> List<Bundle> {
  var by_history = Map<List<BuildingId>, List<Int>>()
  for beam in beams {
    by_history.get_or_insert(beam.uses, []).push(beam.number + 1)
  }

  bundles = by_history.map((uses, found) => Bundle { numbers: found.sorted(), uses })
  bundles.sorted_by(bundle => -bundle.uses.size)
}

pub fn Bundle.label(self) -> Text {
  "{if @numbers.size == 1 { "Beam" } else { "Beams" }} {listed(@numbers.map(number => "{number}"))}"
}

// Such as "launch–12" or "40–now".
pub fn years_of(building: Building) -> Text {
  from = if building.raised < 0 { "launch" } else { "{building.raised}" }
  until = building.lowered else return "{from}–now"
  "{from}–{until}"
}
