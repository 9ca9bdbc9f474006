// The ship's beams, counted and listed.
import fields

import ../rules/stock { Beam, Kind, Stock }
import ./places

// `kind` is none for the spare pile.
pub data Share { key label: Text, kind: Kind?, beams: Int }

// Where the beams are. These are counted from the buildings, and not worked out from the total.
pub fn shares_of(stock: Stock) -> List<Share> {
  [
    share(stock, "Homes", [:home]),
    share(stock, "Schools", [:school]),
    share(stock, "Orchards", [:orchard]),
    share(stock, "Lanes", [:lane]),
    share(stock, "Launch gear", [:gantry, :cargo, :mast]),
    Share { label: "Spare", kind: none, beams: stock.spare.size },
  ]
}

fn share(stock: Stock, label: Str, kinds: [Kind]) -> Share {
  beams = stock.buildings.filter(it => kinds.has(it.kind)).sum(it => it.beams.size)
  Share { label, kind: kinds[0], beams }
}

pub data Line { number: Int, now: Text, lives: Int, history: Text }
pub Line is fields.Fields

pub fn lines_of(stock: Stock) -> List<Line> {
  stock.all_beams().map(beam => Line {
    number: beam.number + 1,
    now: whereabouts(stock, beam),
    lives: beam.uses.size,
    history: beam.uses.map(id => places.title_of(stock, id)).join(" → "),
  })
}

fn whereabouts(stock: Stock, beam: Beam) -> Text {
  if beam.uses.last() is some(id) and stock.buildings[id].is_standing() {
    places.title_of(stock, id)
  } else {
    "Spare"
  }
}
