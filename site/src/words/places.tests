expect listed([]) == "" and listed(["a"]) == "a" and listed(["a", "b", "c"]) == "a, b and c"
expect capitalized("the lane") == "The lane" and capitalized("") == ""

test "however often the village is rebuilt, no name is used twice" {
  kind = each(stock.Kind.home, stock.Kind.school, stock.Kind.orchard)
  var stock = Stock(), seen = Set<Text>()
  for year in 0..450 {
    id = stock.raise(kind, 0, year)
    seen.add(name_of(stock, id))
    _ = stock.take_down(0, year)
  }

  expect seen.size == 450
}
