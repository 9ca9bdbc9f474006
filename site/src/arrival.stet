// The end of the voyage: how it went, a look back over it, and a tour of the houses.
import icons { Icon }

import ./chart { Chart }
import ./game
import ./hand
import ./rules/ring { Plot }
import ./rules/voyage { arrival_year }
import ./side

var year_on_slider = arrival_year

// The earlier year that the picture shows, while the player is looking back.
pub live year_recalled: Int? = if side.shown == :arrival and @year_on_slider < arrival_year {
  @year_on_slider
} else {
  none
}

// The houses in the order that they're met on a walk round the ship.
live tour = game.village.stock.buildings
  .filter(building => building.kind == :home and building.is_standing())
  .map(building => building.plot)
  .sorted_by(plot => (ring.column_of(plot), ring.row_of(plot)))

table verdict(score: Int) -> Str {
  93..=100 => "They’re in no hurry to land. Nobody can imagine a better place than this."
  85..=92  => "They step out arm in arm, and lay out their first town to match the ship."
  70..=84  => "It was a decent place to live, though everyone has a story about a long walk."
  else     => "They’re glad to get out. The village never quite kept up with them."
}

pub view Arrival() {
  task start_at_the_end { @year_on_slider = arrival_year }

  live score = game.current.overall_score() else 0
  live buildings = game.village.stock.buildings

  <hgroup>
    <h2 class="title">"Landfall"</h2>
    <p id="verdict">{verdict(@score)}</p>
  </hgroup>
  if @tour.first() is some(first) {
    <button
      class="primary"
      on.click={
        hand.inspect(first)
        Window.focus("next-house")
      }
    >
      "Hear what each house used to be"
    </button>
  }
  <dl id="totals">
    <div><dt>"Average contentment"</dt><dd>"{@score}%"</dd></div>
    <div>
      <dt>"Born on the way"</dt><dd>"{game.village.census.people.count(it => it.born > 0)}"</dd>
    </div>
    <div><dt>"Things built"</dt><dd>"{@buildings.count(it => it.raised >= 0)}"</dd></div>
    <div>
      <dt>"Beams used again"</dt>
      <dd>"{game.village.stock.all_beams().count(beam => beam.uses.size > 1)}"</dd>
    </div>
  </dl>
  <section>
    <h2>"Look back"</h2>
    <Chart scores={game.current.scores} marked={@year_recalled}/>
    <input
      type="range"
      aria-label="Year to look back at"
      min="0"
      max={arrival_year}
      value={edit @year_on_slider}
    />
    <p class="muted">"Slide to see the village as it stood in any year."</p>
  </section>
}

// Steps from one house to the next, once the ship has arrived.
pub view TourButtons(plot: Plot) {
  if game.has_arrived and @tour.find(plot) is some(stop) {
    <nav class="tour" aria-label="Tour">
      <button class="icon" aria-label="Previous house" on.click={go_to_stop(stop - 1)}>
        <Icon name={icons.chevron_left}/>
      </button>
      <span>"House {stop + 1} of {@tour.size}"</span>
      <button
        class="icon primary"
        id="next-house"
        aria-label="Next house"
        on.click={go_to_stop(stop + 1)}
      >
        <Icon name={icons.chevron_right}/>
      </button>
    </nav>
  }
}

fn go_to_stop(stop: Int) { hand.inspect(@tour[stop.floor_mod(@tour.size)]) }
