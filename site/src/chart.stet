// The village's contentment over the years.
import ./rules/voyage { arrival_year }

// One unit across is a year, and one unit down is a point of contentment short of 100.
fn points_of(scores: [Int]) -> Text {
  List.filled_by(scores.size, year => "{year},{100 - scores[year]}").join(" ")
}

pub view Chart(scores: List<Int>, marked: Int? = none) {
  <figure class="chart">
    <svg
      viewBox="0 0 {arrival_year} 100"
      preserveAspectRatio="none"
      role="img"
      aria-label="Contentment, year by year"
    >
      <path
        class="grid"
        d="M 0 0 H {arrival_year} M 0 50 H {arrival_year} M 0 100 H {arrival_year}"
      />
      <polygon points="0,100 {points_of(scores)} {scores.size - 1},100"/>
      <polyline points={points_of(scores)}/>
      if marked is some(year) { <path class="mark" d="M {year} 0 V 100"/> }
    </svg>
    <figcaption>
      <span>"Launch"</span>
      <span>"Contentment, 0 to 100%"</span>
      <span>"Arrival"</span>
    </figcaption>
  </figure>
}
