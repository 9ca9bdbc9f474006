// The player's tools, and what each does to the plots that it's used on. Using one stops the clock,
// so that there's time to finish a job or to undo it.
import widgets/toasts

import ./clock
import ./game
import ./question
import ./rules/moving
import ./rules/ring { Plot }
import ./rules/stock { Kind, Refusal }
import ./rules/voyage { Forbidden, Order }
import ./words/moves
import ./words/places

pub table Tool | label: Str  | builds: Kind? {
  look         | "Look"      | none
  home         | "Home"      | :home
  school       | "School"    | :school
  orchard      | "Orchard"   | :orchard
  lane         | "Lane"      | :lane
  take_down    | "Take down" | none
  move         | "Move"      | none
}

var chosen = Tool.look

// Nothing is built, taken down or moved after the arrival.
pub live held = if game.has_arrived { Tool.look } else { @chosen }

// The home that Move has picked, and `game.changes` at the time. Any change lets go of it, since
// someone else may live there by then.
var grip: (Plot, Int)? = none

pub live picked: Plot? = if @grip is some((plot, game_changes)) and game_changes == game.changes {
  plot
} else {
  none
}

pub fn pick_up(tool: Tool) {
  @chosen = tool
  let_go()
}

pub fn let_go() { @grip = none }

pub fn use_on(plot: Plot) {
  if @held.builds is some(kind) { build(kind, [plot]) }
  if @held == :take_down { take_down(plot) }
  if @held == :move { pick(plot) }
}

pub fn open_plots(plots: [Plot]) -> List<Plot> {
  plots.filter(plot => game.scenery.lots[plot] is none)
}

// Builds on whichever of the plots are open, so a lane can be drawn past a house.
pub fn build(kind: Kind, plots: [Plot]) {
  clock.pause()
  open = open_plots(plots)
  if open.is_empty() and game.scenery.lots[plots[0]] is some(there) {
    return warn("{places.title_of(game.village.stock, there.id)} is in the way.")
  }

  game.give(open.map(plot => Order.raise(kind, plot))) catch refusal {
    needed = (kind.beams * open.size).with_noun("beam", "beams")
    warn(match refusal {
      Refusal(:too_few_beams) =>
        "That takes {needed}, and you have {game.spare_beams} spare. Take something down first."
      Forbidden(:has_arrived) => "The ship has arrived, so the village stays as it is."
      else => panic("a tool only builds what it may, on open plots")
    })
  }
}

pub action take_down(plot: Plot) {
  skip if running

  clock.pause()
  there = game.scenery.lots[plot] else return warn("There’s nothing there to take down.")
  if game.village.family_in(there.id) is some(family) {
    title = "Take down {places.name_of(game.village.stock, there.id)}?"
    household = game.village.census.household_name(family)
    detail =
      "It’s home to {household}, who will have to choose another, and will miss it for years."
    if not await game.confirm(title, detail, "Take it down") { return }
  }

  game.give([:take_down(plot)]) catch _ { panic("it's standing, and the ship hasn't arrived") }
}

// The first plot is a family's home, and the second is where they'd go.
fn pick(plot: Plot) {
  clock.pause()
  if @picked is some(from) { return question.propose(from, plot) }
  if moving.family_on(game.village, plot) is none {
    return warn(moves.refusal(game.village, plot, plot, :nobody_there))
  }

  @grip = (plot, game.changes)
}

fn warn(text: Str) { toasts.show(text, kind: :warning) }
