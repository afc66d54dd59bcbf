test "a new pair undoes the pairs that are in its way" {
  var matching = Matching.new(4)
  matching.add(Link { earlier: 0, later: 2 })
  matching.add(Link { earlier: 1, later: 3 })
  expect matching.last_trips() == [2, 3]

  matching.add(Link { earlier: 0, later: 3 })
  expect matching.next == [3, none, none, none]
  expect matching.previous == [none, none, none, 0]
}
