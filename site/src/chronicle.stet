// The panel that tells what has happened, year by year.
import ./chart { Chart }
import ./game
import ./words/news

const years_at_a_time = 30

pub view Chronicle() {
  var years_shown = years_at_a_time
  live first_year = game.village.year - @years_shown

  if game.current.scores.size > 1 { <Chart scores={game.current.scores}/> }
  for annal in news.annals(game.current, @first_year) {
    <section class="annal">
      <h2>"Year {annal.year}"</h2>
      for i, line in annal.lines key i { <p>{line}</p> }
    </section>
  }
  if @first_year > 0 {
    <button on.click={@years_shown += years_at_a_time}>"Earlier years"</button>
  }
}
