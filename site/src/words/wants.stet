// Wishes and families, put into words.
import ../rules/census { FamilyId }
import ../rules/outlook { Prospect }
import ../rules/ring
import ../rules/stock { BuildingId }
import ../rules/village { Village }
import ../rules/walks
import ../rules/wishes { Errand, Household, Place, Wish }
import ./places

// The same sign marks a wish in the panels and over the house.
pub fn sign_of(wish: Wish) -> Text {
  match wish {
    :home => "🏠"
    :parents(_, errand) => if errand.is_short() { "❤️" } else { "💔" }
    :school(_) => "🎓"
    :orchard(_) => "🍎"
    :room(_) => "👥"
    :roots(_) => "📦"
  }
}

pub fn describe(wish: Wish) -> Text {
  match wish {
    :home => "No home of their own"
    :parents(partner, errand) => describe_errand(errand, "{partner}’s parents")
    :school(place) => describe_place(place, "school", "There’s no school")
    :orchard(place) => describe_place(place, "an orchard", "There’s no orchard in fruit")
    :room(neighbors) => if wish.is_met() {
      "Room to breathe"
    } else {
      "Hemmed in by {neighbors} neighbors, and {wishes.most_neighbors} is enough"
    }
    :roots(years) => "Will miss their old home for {years.with_noun("more year", "more years")}"
  }
}

fn describe_errand(errand: Errand, goal: Str) -> Text {
  walk = "{errand.minutes} min to {goal}"
  if errand.is_short() { walk } else { "{walk}, {errand.minutes - errand.limit} too many" }
}

fn describe_place(place: Place, goal: Str, if_missing: Str) -> Text {
  match place {
    :given(errand) | :too_far(errand) => describe_errand(errand, goal)
    :full(errand) => "{errand.minutes} min to {goal}, but it has no more to give"
    :missing => if_missing
  }
}

// Such as "Ada 34, Bo 33, Kit 6".
pub fn members(village: Village, family: FamilyId) -> Text {
  village.census.members(family).map(it => "{it.name} {it.age(village.year)}").join(", ")
}

pub fn why_waiting(village: Village, family: FamilyId) -> Text {
  if village.awaits_first_turn(family) { return "Just paired off" }
  if village.uprooted.get(family) is some(year) { return "Lost their home in year {year}" }
  "Waiting since year {village.census.families[family].paired}"
}

pub fn forecast(village: Village, prospect: Prospect) -> Text {
  home = prospect.home else return "There’s no vacant home for them."
  "Next year they’ll take {places.located(village.stock, home)}."
}

// Who else Move in now would move in.
pub fn who_is_ahead(village: Village, prospect: Prospect) -> Text? {
  ahead = village.ahead_of(prospect.family)
  if prospect.home is none or ahead.is_empty() { return none }
  names = places.listed(ahead.map(family => village.census.household_name(family)))
  "{names} would move in too, since they’re ahead in line."
}

// Why no plot is numbered for a family that has parents to visit.
pub fn why_no_site(village: Village, prospect: Prospect) -> Text? {
  match prospect.siting {
    :possible | :no_parents => none
    :behind(family) => {
      name = village.census.household_name(family)
      verb = if name.contains(" & ") { "choose" } else { "chooses" }
      "{name} {verb} first, and would take the best site."
    }
    :prefers(home) => "They’d still choose {ring.address(village.plot_of(home))} over a new home."
    :no_open_plot => "There’s no open plot to build on."
  }
}

// What a building is doing for the village.
pub fn purpose(village: Village, households: [Household], id: BuildingId) -> Text {
  building = village.stock.buildings[id]
  served = wishes.families_served(households, building.plot)
  match building.kind {
    :home => if village.is_vacant(id) { "Vacant" } else { "Lived in" }
    :school => "Teaches {served} of the {wishes.families_per_school} families that it could"
    :orchard if not wishes.is_working(building, village.year) =>
      "First fruit in year {building.raised + wishes.years_to_fruit}"
    :orchard => "Feeds {served} of the {wishes.families_per_orchard} families that it could"
    :lane => "Takes {walks.lane_minutes} minutes to cross"
    :gantry | :cargo | :mast => "Idle since the launch, with {building.kind.beams} beams to give"
  }
}
