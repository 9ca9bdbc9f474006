// Moving house, put into words.
import ../rules/census { FamilyId }
import ../rules/moving { Move, Objection }
import ../rules/offers { Offer }
import ../rules/preview { Diversion }
import ../rules/ring { Plot }
import ../rules/stock { BuildingId }
import ../rules/village { Village }
import ../rules/wishes { Wish }
import ./places
import ./wants

pub fn refusal(village: Village, from: Plot, to: Plot, objection: Objection) -> Text {
  census = village.census
  match objection {
    :nobody_there => "Nobody lives at {ring.address(from)}."
    :not_another_home if from == to => "They live at {ring.address(to)} already. Pick another home."
    :not_another_home => "{ring.address(to)} isn’t a home."
    :too_soon(stays) => stays
      .map(stay => "{census.household_name(stay.family)} won’t move before year {stay.until}.")
      .join(" ")
    :spoils(change) => {
      name = census.people[change.person].name
      "{name} would be {change.after} minutes from {name}’s parents, and {change.limit} is the limit."
    }
    :mends_nothing => "That would mend no walk to parents, so they won’t move."
  }
}

// What the marks on the land mean, once a home has been picked.
pub fn marked(destinations: [Plot]) -> Text {
  if destinations.is_empty() {
    return "No move would be agreed to. Pick any home to hear why."
  }

  "The marked homes would be agreed to: {places.listed(destinations.map(ring.address))}."
}

pub fn question(village: Village, move: Move) -> Text {
  name = village.census.household_name(move.family)
  other = move.other else return "Move {name}?"
  "Swap {name} with {village.census.household_name(other)}?"
}

// A line for each family that moves, such as "Ada & Bo from C6 to J3".
pub fn journeys(village: Village, move: Move) -> List<Text> {
  there = journey(village, move.family, move.from, move.to)
  other = move.other else return [there]
  [there, journey(village, other, move.to, move.from)]
}

fn journey(village: Village, family: FamilyId, from: BuildingId, to: BuildingId) -> Text {
  name = village.census.household_name(family)
  "{name} from {address_of(village, from)} to {address_of(village, to)}"
}

fn address_of(village: Village, home: BuildingId) -> Text { ring.address(village.plot_of(home)) }

pub fn merits(offer: Offer) -> Text {
  "Mends {offer.walks_mended.with_noun("walk", "walks")}, with contentment at {offer.contentment}%"
}

// A wish that a move would meet, or would leave unmet.
pub fn foretell(wish: Wish) -> Text {
  match wish {
    :home => wants.describe(wish)
    :parents(partner, errand) => "Would be {errand.minutes} minutes from {partner}’s parents"
    :school(:given(errand)) => "Would gain a place at school, {errand.minutes} minutes away"
    :school(_) => "Would lose their place at school"
    :orchard(:given(errand)) => "Would gain an orchard, {errand.minutes} minutes away"
    :orchard(_) => "Would lose their orchard"
    :room(_) if wish.is_met() => "Would have room to breathe"
    :room(neighbors) => "Would be hemmed in by {neighbors} neighbors"
    :roots(years) => "Would miss their old home for {years.with_noun("year", "years")}"
  }
}

pub fn diversion(village: Village, diverted: Diversion) -> Text {
  name = village.census.household_name(diverted.family)
  (from, to) = (address_of(village, diverted.from), address_of(village, diverted.to))
  "Next year, {name} would take {to} instead of {from}."
}
