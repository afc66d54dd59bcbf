import ../samples { trip }
import ../timetable { Depot }

test "a place that no trip uses is unknown, wherever it's named" {
  timetable = Timetable.of([trip("1", "A", 0, "B")])
  var travel = Travel { layovers: Map.of_pairs([("b", 60), ("A", 60)]) }
  travel.deadheads["B"] = Map.of_pairs([("A", 60), ("D", 60), ("b", 60)])
  travel.deadheads["C"] = Map.of_pairs([("A", 60)])
  expect unknown_places(timetable, travel) == ["C", "D", "b"]

  travel.depot = Depot { place: "b" }
  expect unknown_places(timetable, travel) == ["C", "D"]
}
