// The panels beside the village.
import widgets/tabs

import ./arrival { Arrival }
import ./chronicle { Chronicle }
import ./families { Families }
import ./game
import ./material { Material }
import ./place { PlacePanel }

pub table Panel | label: Str {
  arrival       | "Arrival"
  families      | "Families"
  place         | "Place"
  chronicle     | "Chronicle"
  beams         | "Beams"
}

var chosen = Panel.families

// Once the ship has arrived, its report takes the place of the families' wishes.
live first = if game.has_arrived { Panel.arrival } else { Panel.families }
pub live shown = if @chosen is :families | :arrival { @first } else { @chosen }

pub fn show(panel: Panel) { @chosen = panel }

pub view Side() {
  <aside class="side">
    <tabs.Tabs
      id="side"
      aria-label="Panels"
      items={[@first, :place, :chronicle, :beams]}
      selected={@shown}
      on.select={show(value)}
    >
      view label(panel) { {panel.label} }
    </tabs.Tabs>
    <tabs.Panel id="side" class="panel" key={@shown}>
      match @shown {
        :arrival => <Arrival/>
        :families => <Families/>
        :place => <PlacePanel/>
        :beams => <Material/>
        :chronicle => <Chronicle/>
      }
    </tabs.Panel>
  </aside>
}
