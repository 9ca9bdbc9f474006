// The panel about the selected plot.
import ./arrival { TourButtons }
import ./game
import ./hand
import ./move_finder { MoveFinder }
import ./rules/ring { Plot }
import ./rules/stock { BuildingId }
import ./rules/walks
import ./timelines { Timelines }
import ./wish_list { WishList }
import ./words/places
import ./words/stories
import ./words/wants

pub view PlacePanel() {
  if hand.selected is some(plot) {
    <TourButtons plot={plot}/>
    <PlotPanel plot={plot}/>
  } else {
    <p class="empty">"Choose Look, and click on anything in the village to hear about it."</p>
  }
}

view PlotPanel(plot: Plot) {
  if game.village.stock.standing_on(plot) is some(id) {
    <BuildingPanel id={id} key={id}/>
  } else {
    <hgroup><h2 class="title">"Open field"</h2><p>{ring.address(plot)}</p></hgroup>
    <p>
      "It takes {walks.field_minutes} minutes to cross. A lane would take {walks.lane_minutes}."
    </p>
  }
}

view BuildingPanel(id: BuildingId) {
  building = game.village.stock.buildings.get(id) else return

  <hgroup>
    <h2 class="title">{places.title_of(game.village.stock, id)}</h2>
    <p>"{ring.address(building.plot)} · {wants.purpose(game.village, game.households, id)}"</p>
  </hgroup>
  <blockquote class="story">{stories.story_of(game.current, id).join(" ")}</blockquote>
  for household in game.households.filter(it => it.home == id) {
    <section id="residents">
      <h2>"Who lives here"</h2>
      <p>{wants.members(game.village, household.family)}</p>
      <WishList wishes={household.wishes} words={wants.describe}/>
      <MoveFinder household={household}/>
    </section>
  }
  <Visitors plot={building.plot}/>
  <section id="timbers">
    <h2>"What its beams remember"</h2>
    <Timelines beams={building.beams}/>
  </section>
}

view Visitors(plot: Plot) {
  live visitors = game.households.filter(household => not household.wishes_for(plot).is_empty())

  if not @visitors.is_empty() {
    <section id="visitors">
      <h2>"Who walks here"</h2>
      for household in @visitors {
        <strong>{game.village.census.household_name(household.family)}</strong>
        <WishList wishes={household.wishes_for(plot)} words={wants.describe}/>
        <MoveFinder household={household}/>
      }
    </section>
  }
}
