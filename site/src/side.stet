// The panels beside the village.
import widgets/tabs

import ./chronicle { Chronicle }
import ./families { Families }
import ./material { Material }
import ./place { PlacePanel }

pub table Panel | label: Str {
  families      | "Families"
  place         | "Place"
  chronicle     | "Chronicle"
  beams         | "Beams"
}

var shown = Panel.families

pub fn show(panel: Panel) { @shown = panel }

pub view Side() {
  <aside class="side">
    <tabs.Tabs
      id="side"
      aria-label="Panels"
      items={Panel.all}
      selected={@shown}
      on.select={show(value)}
    >
      view label(panel) { {panel.label} }
    </tabs.Tabs>
    <tabs.Panel id="side" class="panel" key={@shown}>
      match @shown {
        :families => <Families/>
        :place => <PlacePanel/>
        :beams => <Material/>
        :chronicle => <Chronicle/>
      }
    </tabs.Panel>
  </aside>
}
