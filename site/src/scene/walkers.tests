import ../rules/samples { couple, house, left_parents }

test "someone visiting across the seam stays between the two houses, and goes all the way" {
  var village = samples.three_families()
  house(edit village, left_parents, "W2")
  house(edit village, couple, "B2")
  [walker] = walkers_for(village, wishes.survey(village)) else panic("there's just one errand")

  figures = List.filled_by(400, tenths => walker.figure_at(F64(tenths) / 10.0)).filter_map(it => it)
  offsets = figures.map(figure => camera.short_way(figure.around))
  expect figures.all(figure => figure.along == 1.5) and figures.size < 400
  expect offsets.all(offset => -2.0 <= offset <= 1.0)
  expect offsets.any(offset => offset < -1.9) and offsets.any(offset => offset > 0.9)
}
