// The question that's asked before any move.
import widgets/dialog
import widgets/toasts

import ./clock
import ./game
import ./rules/preview { Preview, preview_of }
import ./rules/ring { Plot }
import ./rules/village { Village }
import ./wish_list { WishList }
import ./words/moves

// It keeps the village that it's about, since another tab may replace that while it's open.
data Proposal { from: Plot, to: Plot, village: Village, preview: Preview, replacements: Int }

var proposal: Proposal? = none

// Asks about a move, or else says why it's refused.
pub fn propose(from: Plot, to: Plot) {
  clock.pause()
  preview = preview_of(game.village, from, to) catch objection {
    return toasts.show(moves.refusal(game.village, from, to, objection), kind: :warning)
  }

  @proposal = Proposal { from, to, village: game.village, preview, replacements: game.replacements }
}

fn accept() {
  asked = @proposal.take() else return
  if not game.yes_still_counts(asked.replacements) { return }
  game.give([:move(asked.from, asked.to)]) catch _ { panic("it was agreed, in this same village") }
}

pub view Question() {
  if @proposal is some(proposal) {
    <dialog.AlertDialog class="question" aria-labelledby="question" on.close={@proposal = none}>
      // This has the focus, so that the keys scroll it, and a second Enter doesn't answer.
      <div class="account" role="group" aria-label="What would change" tabindex="0" autofocus>
        <Account village={proposal.village} preview={proposal.preview}/>
      </div>
      <footer>
        <button on.click={@proposal = none}>"Cancel"</button>
        <button class="primary" on.click={accept()}>"Move them"</button>
      </footer>
    </dialog.AlertDialog>
  }
}

view Account(village: Village, preview: Preview) {
  <h2 id="question">{moves.question(village, preview.move)}</h2>
  for journey in moves.journeys(village, preview.move) { <p class="journey">{journey}</p> }
  <div class="affected">
    for household in preview.affected {
      <section>
        <h3>{village.census.household_name(household.family)}</h3>
        <WishList wishes={household.wishes} words={moves.foretell}/>
      </section>
    }
  </div>
  <p class="contentment">
    "Contentment would go from {preview.contentment_before}% to {preview.contentment_after}%."
  </p>
  for diverted in preview.diversions {
    <p class="diversion">{moves.diversion(village, diverted)}</p>
  }
}
