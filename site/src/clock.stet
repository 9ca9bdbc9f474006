// The passing of the years.
import ./game
import ./side

pub var is_playing = false
pub var is_fast = false
pub var stops_for_couples = true

live year_length = if @is_fast { 600ms } else { 2400ms }

pub fn toggle() { @is_playing = not @is_playing and not game.has_arrived }

pub fn pause() { @is_playing = false }

pub fn toggle_speed() { @is_fast = not @is_fast }

pub fn set_stops_for_couples(stops: Bool) { @stops_for_couples = stops }

pub fn next_year() {
  game.turn_the_year()
  if game.has_arrived or (@stops_for_couples and is_new_couple_stuck()) {
    pause()
    side.show(:families)
  }
}

fn is_new_couple_stuck() -> Bool {
  game.prospects.any(it => game.village.has_just_paired(it.family) and not it.is_good())
}

task pass_the_years {
  run while @is_playing
  restart on @year_length

  loop {
    await sleep(@year_length)
    if Window.is_visible() { next_year() } else { pause() }
  }
}

// If two tabs both ran the clock, each would keep overwriting the other's voyage.
task stop_for_another_voyage {
  restart on game.replacements

  pause()
}
