// Find a move, which is offered beside a family whose walk to parents is too long.
import ./clock
import ./game
import ./question
import ./rules/census { FamilyId }
import ./rules/offers
import ./rules/wishes { Household }
import ./words/moves

const moves_shown = 3

pub view MoveFinder(household: Household) {
  // This is `game.changes` when the player asked, so that any change puts the offers away.
  var asked_at: Int? = none
  live is_open = @asked_at == game.changes

  if not game.has_arrived and household.unmet().any(wish => wish is :parents(_, _)) {
    <div class="move-finder">
      <button
        class="small"
        aria-label="Find a move for {game.village.census.household_name(household.family)}"
        aria-expanded={@is_open}
        on.click={
          clock.pause()
          @asked_at = if @is_open { none } else { game.changes }
        }
      >
        "Find a move"
      </button>
      if @is_open { <Offers family={household.family}/> }
    </div>
  }
}

// Taking the focus scrolls these into sight.
view Offers(family: FamilyId) {
  live best = offers.best_moves(game.village, family, moves_shown)

  for i, offer in @best key i {
    <button class="offer" autofocus={i == 0} on.click={question.propose(offer.from, offer.to)}>
      <span>{moves.journeys(game.village, offer.move).join(", and ")}</span>
      <small>{moves.merits(offer)}</small>
    </button>
  }
  if @best.is_empty() {
    <p class="no-move" tabindex="-1" autofocus>"No move would help yet."</p>
  }
}
