// Beams' full histories, as bars and as lists.
import ./game
import ./rules/stock { Beam, Building }
import ./scene/colors
import ./words/places
import ./words/stories { Bundle }

// The bars begin a little before the launch, and end a little after now, so that every use shows.
const margin = 4

pub view Timelines(beams: List<Beam>) {
  for i, bundle in stories.bundles_of(beams) key i { <Timeline bundle={bundle}/> }
}

fn percent_at(year: Int) -> F64 {
  100.0 * F64(max(year, -margin) + margin) / F64(game.village.year + 2 * margin)
}

fn percent_long(building: Building) -> F64 {
  percent_at(building.lowered else (game.village.year + margin)) - percent_at(building.raised)
}

view Timeline(bundle: Bundle) {
  <div class="timeline">
    <h3>{bundle.label()}</h3>
    <div class="bar" aria-hidden="true">
      for id in bundle.uses {
        building = game.village.stock.buildings.get(id) else continue
        <span
          style.left="{percent_at(building.raised)}%"
          style.width="{percent_long(building)}%"
          style.background-color={colors.of_kind(building.kind)}
        ></span>
      }
    </div>
    <ol>
      for id in bundle.uses {
        building = game.village.stock.buildings.get(id) else continue
        <li>
          <i style.background-color={colors.of_kind(building.kind)}></i>
          "{places.title_of(game.village.stock, id)} "
          <small>{stories.years_of(building)}</small>
        </li>
      }
    </ol>
  </div>
}
