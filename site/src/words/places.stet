// What buildings and plots are called.
import ../rules/names
import ../rules/ring { Plot }
import ../rules/stock { BuildingId, Stock }
import ../rules/village { Village }

// The name as it goes in the middle of a sentence. No two homes, schools or orchards share one.
pub fn name_of(stock: Stock, id: BuildingId) -> Text {
  building = stock.buildings[id]
  earlier = stock.buildings[..id].count(other => other.kind == building.kind)
  match building.kind {
    :home => {
      round = earlier / names.homes.size
      ending = names.home_endings[(earlier + round) % names.home_endings.size]
      numbered(
        "{names.homes[earlier % names.homes.size]} {ending}",
        round / names.home_endings.size,
      )
    }
    :school => from_list(names.schools, earlier, "School")
    :orchard => from_list(names.orchards, earlier, "Orchard")
    else => "the {building.kind.label.lower_ascii()} at {ring.address(building.plot)}"
  }
}

fn from_list(words: [Text], index: Int, ending: Str) -> Text {
  numbered("{words[index % words.size]} {ending}", index / words.size)
}

fn numbered(name: Str, repeats: Int) -> Text {
  if repeats == 0 { name } else { "{name} {repeats + 1}" }
}

pub fn title_of(stock: Stock, id: BuildingId) -> Text { capitalized(name_of(stock, id)) }

// Such as "Plum Cottage, at C6".
pub fn located(stock: Stock, id: BuildingId) -> Text {
  "{name_of(stock, id)}, at {ring.address(stock.buildings[id].plot)}"
}

pub fn capitalized(text: Str) -> Text {
  first = text.first_bytes(1)
  first.upper_ascii() + (text.strip_prefix(first) else "")
}

// Joins some items as a sentence would: "a, b and c".
pub fn listed(items: [Text]) -> Text {
  last = items.last() else return ""
  if items.size == 1 { last } else { "{items[..items.size - 1].join(", ")} and {last}" }
}

// A line such as "C6 · Plum Cottage · Ada & Bo".
pub fn caption(village: Village, plot: Plot) -> Text {
  address = ring.address(plot)
  id = village.stock.standing_on(plot) else return "{address} · Open field"
  title = title_of(village.stock, id)
  match village.stock.buildings[id].kind {
    :home => {
      family = village.family_in(id) else return "{address} · {title} · Vacant"
      "{address} · {title} · {village.census.household_name(family)}"
    }
    :school | :orchard => "{address} · {title}"
    else => "{address} · {village.stock.buildings[id].kind.label}"
  }
}
