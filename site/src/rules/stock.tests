test "a beam remembers each building that it has been in" {
  var stock = Stock()
  school = stock.raise(:school, 5, 0)
  expect stock.take_down(5, 30) == school
  home = stock.raise(:home, 9, 31)
  expect stock.buildings[home].beams.count(beam => beam.uses == [school, home]) == 6
  expect stock.spare.count(beam => beam.uses == [school]) == 6
  expect stock.buildings[school].lowered == 30
}

test "nothing is built without beams, or on top of something else" {
  var stock = Stock()
  for plot in 0..20 { _ = stock.raise(:school, plot, 0) }
  expect stock.spare.is_empty()
  expect stock.raise(:lane, 20, 0) fails Refusal.too_few_beams
  _ = stock.take_down(0, 1)
  expect stock.raise(:lane, 1, 1) fails Refusal.plot_is_taken
  expect stock.take_down(0, 1) fails Refusal.nothing_there
}

// With so few plots, random jobs often fall on the same one.
type NearPlot = Int where 0 <= it < 4
type Job = raise(Kind, NearPlot) | take_down(NearPlot)

test "each beam's history matches a diary that's kept by watching it" (jobs: List<Job>) {
  var stock = Stock(), diaries = List.filled(beam_count, List<BuildingId>())
  for year, job in jobs {
    match job {
      :raise(kind, plot) => {
        id = stock.raise(kind, plot, year) catch _ { continue }
        for beam in stock.buildings[id].beams { diaries[beam.number].push(id) }
      }
      :take_down(plot) => _ = stock.take_down(plot, year) catch _ { continue }
    }

    expect stock.all_beams().map(beam => beam.uses) == diaries
  }
}
