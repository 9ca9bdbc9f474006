// The bar along the top, with the voyage's figures and its clock.
import icons { Icon }

import ./clock
import ./game
import ./hand
import ./help
import ./rules/stock
import ./rules/voyage { arrival_year }
import ./rules/wishes

action start_over() {
  skip if running

  clock.pause()
  title = "Begin a new voyage?"
  detail = "This village and its history will be lost."
  if await game.confirm(title, detail, "Begin again") {
    game.start_over()
    hand.start_over()
  }
}

pub view Bridge() {
  <header class="bridge">
    <h1>"Village Around the Sky"</h1>
    <dl>
      <Figure id="year" label="Year" unit=" of {arrival_year}" value={game.village.year}/>
      <Figure id="people" label="People" unit="" value={game.village.census.living().size}/>
      <Figure
        id="content"
        label="Contentment"
        unit="%"
        value={wishes.contentment(game.households)}
      />
      <Figure
        id="spare"
        label="Spare beams"
        unit=" of {stock.beam_count}"
        value={game.spare_beams}
      />
    </dl>
    <div class="controls">
      if not game.has_arrived { <ClockButtons/> }
      <button
        class="ghost icon"
        aria-label="How to play"
        data-tip="How to play"
        on.click={help.open()}
      >
        <Icon name={icons.circle_question_mark}/>
      </button>
      <button
        class="ghost"
        class.icon={not game.has_arrived}
        aria-label="New voyage"
        data-tip="New voyage"
        on.click={start_over()}
      >
        <Icon name={icons.rotate_ccw}/>
        if game.has_arrived { "New voyage" }
      </button>
    </div>
    <div class="progress" style.width="{F64(game.village.year) * 100.0 / F64(arrival_year)}%"></div>
  </header>
}

view Figure(label: Str, value: Int, unit: Str, ...dd) {
  <div><dt>{label}</dt><dd ...>"{value}"<small>{unit}</small></dd></div>
}

view ClockButtons() {
  <button class="primary play" on.click={clock.toggle()}>
    if clock.is_playing {
      <Icon name={icons.pause}/>"Pause"
    } else {
      <Icon name={icons.play}/>"Play"
    }
  </button>
  <button class="ghost" aria-pressed={clock.is_fast} on.click={clock.toggle_speed()}>
    <Icon name={icons.fast_forward}/><span>"Fast"</span>
  </button>
  <button class="ghost" on.click={clock.next_year()}>
    <Icon name={icons.step_forward}/><span>"Next year"</span>
  </button>
}
