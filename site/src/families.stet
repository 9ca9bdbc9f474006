// The panel that lists who needs a home and who wishes for something.
import ./advising
import ./clock
import ./game
import ./hand
import ./help { Welcome }
import ./move_finder { MoveFinder }
import ./rules/census { FamilyId }
import ./rules/outlook { Prospect }
import ./rules/ring
import ./rules/wishes { Household }
import ./wish_list { WishList }
import ./words/wants

pub view Families() {
  live housed = game.households.filter(household => household.home is not none)
  live wishing = @housed.filter(household => not household.unmet().is_empty())
  live content = @housed.filter(household => household.unmet().is_empty())

  <Welcome/>
  if not game.prospects.is_empty() {
    <section id="waiting">
      <h2>"Looking for a home"</h2>
      for prospect in game.prospects { <Seeker prospect={prospect}/> }
    </section>
  }
  <HouseholdList id="wishing" title="Wishing for something" households={@wishing}/>
  <HouseholdList id="settled" title="Happy as they are" households={@content}/>
  <label class="option">
    <input
      type="checkbox"
      role="switch"
      checked={clock.stops_for_couples}
      on.change={clock.set_stops_for_couples(checked)}
    />
    "Pause when a new couple has no home near their parents"
  </label>
}

fn move_in_now(family: FamilyId) {
  clock.pause()
  game.move_in_now(family) catch _ {
    panic("their card names a home, and the ship hasn't arrived")
  }
}

view Seeker(prospect: Prospect) {
  live name = game.village.census.household_name(prospect.family)

  <article class="seeker" class.good={prospect.is_good()}>
    <header>
      <h3>{@name}</h3>
      <small>{wants.why_waiting(game.village, prospect.family)}</small>
    </header>
    <p>{wants.forecast(game.village, prospect)}</p>
    <WishList wishes={prospect.visits} words={wants.describe}/>
    if wants.who_is_ahead(game.village, prospect) is some(notice) {
      <small class="ahead">{notice}</small>
    }
    <div class="row">
      if prospect.home is not none {
        <button
          class="small"
          aria-label="Move in now, {@name}"
          on.click={move_in_now(prospect.family)}
        >
          "Move in now"
        </button>
      }
      if not prospect.is_good() {
        if wants.why_no_site(game.village, prospect) is some(reason) {
          <p class="no-site">{reason}</p>
        } else {
          <button
            class="small"
            aria-label="Find a site for {@name}"
            on.click={advising.find_a_site(prospect.family)}
          >
            "Find a site"
          </button>
        }
      }
    </div>
  </article>
}

view HouseholdList(title: Str, households: List<Household>, ...section) {
  if not households.is_empty() {
    <section ...>
      <h2>"{title} " <small>"{households.size}"</small></h2>
      for household in households {
        plot = game.village.plot_of(household.home else continue)
        <div class="household">
          <button class="plain" on.click={hand.inspect(plot)}>
            <strong>{game.village.census.household_name(household.family)}</strong>
            <small>{ring.address(plot)}</small>
          </button>
          <WishList wishes={household.unmet()} words={wants.describe}/>
        </div>
        <MoveFinder household={household}/>
      }
    </section>
  }
}
