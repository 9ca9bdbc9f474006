// The chronicle, put into words.
import ../rules/stock { BuildingId }
import ../rules/village { Tenancy, Village }
import ../rules/voyage { Event, Voyage }
import ./places
import ./stories

pub data Annal { key year: Int, lines: List<Text> }

// The years from `first` on in which anything happened, with the latest first.
pub fn annals(voyage: Voyage, first: Int) -> List<Annal> {
  var events = Map<Int, List<Event>>()
  for entry in voyage.chronicle {
    if entry.year >= first { events.get_or_insert(entry.year, []).push(entry.event) }
  }

  events.map((year, found) => Annal { year, lines: lines_for(voyage.village, found) }).reversed()
}

// Work on the lanes is added up, since a line for each plot would bury the rest.
fn lines_for(village: Village, events: [Event]) -> List<Text> {
  var lines = List<Text>(), laid = 0, lifted = 0
  for event in events {
    match event {
      :raised(id) if is_lane(village, id) => laid += 1
      :lowered(id) if is_lane(village, id) => lifted += 1
      else => lines.push(describe(village, event))
    }
  }

  if lifted > 0 { lines.push("{stretches(lifted)} taken up.") }
  if laid > 0 { lines.push("{stretches(laid)} laid.") }
  lines
}

fn is_lane(village: Village, id: BuildingId) -> Bool { village.stock.buildings[id].kind == :lane }

fn stretches(count: Int) -> Text {
  count.with_noun("stretch of lane was", "stretches of lane were")
}

fn describe(village: Village, event: Event) -> Text {
  (census, stock) = (village.census, village.stock)
  match event {
    :paired(family) => "{census.couple_name(family)} paired off."
    :took_home(it) =>
      "{places.title_of(stock, it.home)} took in {census.couple_name(it.family)}’s family."
    :moved(mover, from, other) => describe_move(village, mover, from, other)
    :born(child, _) => {
      parents = census.people[child].parents.map(family => " to {census.couple_name(family)}")
      "{census.people[child].name} was born{parents else ""}."
    }
    :died(id) => "{census.people[id].name} died, aged {census.people[id].lifespan}."
    :raised(id) => "{places.title_of(stock, id)} was {stories.verb_for(stock.buildings[id].kind)}."
    :lowered(id) => "{places.title_of(stock, id)} was taken down."
  }
}

fn describe_move(village: Village, mover: Tenancy, from: BuildingId, other: Tenancy?) -> Text {
  (census, stock) = (village.census, village.stock)
  way = "from {places.located(stock, from)}, to {places.located(stock, mover.home)}"
  swap = other.map(it => ", swapping with {census.couple_name(it.family)}’s family")
  "{census.couple_name(mover.family)}’s family moved {way}{swap else ""}."
}
