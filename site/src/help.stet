// The rules, and a word of advice for the first year.
import widgets/dialog
import widgets/shortcuts

import ./clock
import ./commands
import ./game
import ./rules/census
import ./rules/moving
import ./rules/stock { Kind }
import ./rules/walks
import ./rules/wishes

var is_open = false

pub fn open() {
  clock.pause()
  @is_open = true
}

live next_step: Text = if game.prospects.is_empty() {
  "Everyone has a home. Press Play, and keep the village fitting as its families change."
} else if game.prospects.all(prospect => prospect.is_good()) {
  "That will suit them. Press Play, and keep the village fitting as its families change."
} else if game.spare_beams < Kind.home.beams {
  shortage = if game.spare_beams == 0 {
    "Every beam is in use."
  } else {
    "A home takes {Kind.home.beams} beams, and you have {game.spare_beams}."
  }

  "{shortage} Choose Take down, and click on some of the blue launch gear."
} else if game.prospects.any(prospect => game.village.has_just_paired(prospect.family)) {
  "Now choose Home, and build on a numbered plot between the new couple’s parents."
} else {
  "Now choose Home, and build for those who have lost theirs."
}

pub view Welcome() {
  if game.village.year == 0 {
    <section class="welcome">
      <h2 class="title">"Two hundred years to go"</h2>
      <p>
        "The ship has {stock.beam_count} beams, and will never have another. Whatever you build has "
        "to come from something that you take down."
      </p>
      <p id="next-step" role="status">{@next_step}</p>
    </section>
  }
}

pub view Help() {
  if @is_open {
    <dialog.Dialog class="help" aria-label="How to play" on.close={@is_open = false}>
      <header>
        <h2>"How to play"</h2>
        <button on.click={@is_open = false}>"Close"</button>
      </header>
      <div class="pages">
        <div><Rules/></div>
        <div>
          <h3>"Keys"</h3>
          <p>"On the land, the arrows move from plot to plot, and Enter uses the tool."</p>
          <shortcuts.Sheet commands={commands.all}/>
        </div>
      </div>
    </dialog.Dialog>
  }
}

view Rules() {
  <h3>"Building"</h3>
  <p>
    "Taking something down gives back all of its beams, which float in the sky until they’re used "
    "again. Drag to lay a lane. It takes {walks.lane_minutes} minutes to cross a plot by lane, and "
    "{walks.field_minutes} without one. Walks go round the ship in either direction."
  </p>
  <h3>"Moving in"</h3>
  <p>
    "When the year turns, each family without a home takes the vacant one with the shortest "
    "combined walk to their parents. The couple who paired off first choose first. They stay for "
    "life, unless you move them or take the house down. Advice for a waiting family looks a year "
    "ahead, to the ages that their parents will have when they move in."
  </p>
  <p>
    "Move in now, on a waiting family’s card, puts them in the home that it names at once. Any "
    "families ahead of them move in first, each to the home on its own card. Their wishes count "
    "from then on, and one Undo takes it all back, until the year turns. It isn’t a move, so it "
    "gives them no old home to miss, and no years to wait."
  </p>
  <h3>"Moving house"</h3>
  <p>
    "With Move, pick a family’s home, and those that they’d agree to are marked. Pick one of those "
    "to see what would change, or press Escape to let go. If it’s lived in, the two families swap. "
    "Find a move, beside a family that’s too far from their parents, offers the best three."
  </p>
  <p>
    "A move takes no beams, but it has to mend someone’s walk to their parents, and make nobody’s "
    "too long. A family won’t move for {moving.years_between_moves} years after moving, or after "
    "losing its home."
  </p>
  <h3>"What families wish for"</h3>
  <ul>
    <li>
      "💔 Parents within {wishes.to_parents} minutes, or {wishes.to_old_parents} once one of them "
      "is {census.old_age}."
    </li>
    <li>
      "🎓 A school within {wishes.to_school} minutes, for children from {census.school_age} to "
      "{census.grown_age - 1}. Each takes {wishes.families_per_school} families."
    </li>
    <li>
      "🍎 An orchard within {wishes.to_orchard} minutes. Each feeds {wishes.families_per_orchard} "
      "families, after growing for {wishes.years_to_fruit} years."
    </li>
    <li>"👥 No more than {wishes.most_neighbors} families on the eight plots round them."</li>
    <li>
      "📦 To stay put. They miss a lost home for {wishes.years_to_settle} years, and one that they "
      "moved from for {wishes.years_to_settle_after_moving}."
    </li>
  </ul>
  <p>
    "A sign over a house is a wish that isn’t met. Contentment is the average share of its wishes "
    "that a family has, and a family that’s left without a home has none. A new couple who "
    "haven’t yet had a home are left out in the year that they pair off."
  </p>
}
