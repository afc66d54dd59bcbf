import ./matching { Link }
import ./model

test "a bus can be saved by making another give way, and then no more can" {
  (timetable, travel) = model.greedy_trap()
  network = Network.of(timetable, travel)
  var matching = Matching.new(4)
  matching.add(Link { earlier: 0, later: 2 })
  expect search(network, matching) == Search { depths: [none, none, 0, 1], can_save_bus: true }

  matching.add(Link { earlier: 1, later: 2 })
  matching.add(Link { earlier: 0, later: 3 })
  expect not search(network, matching).can_save_bus
}
