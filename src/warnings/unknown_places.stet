// Finds the places that have a layover or a deadhead, but where no trip starts or ends, apart from
// the depot. One may be misspelled, which would cost a bus or cut a layover short.
import ../timetable { Timetable, Travel }

pub fn unknown_places(timetable: Timetable, travel: Travel) -> List<Text> {
  var named = Set.of(travel.layovers.keys())
  for from, times in travel.deadheads {
    named.add(from)
    named.extend(times.keys())
  }

  for trip in timetable.trips {
    _ = named.swap_remove(trip.from)
    _ = named.swap_remove(trip.to)
  }

  if travel.depot is some(depot) { _ = named.swap_remove(depot.place) }
  named.keys().sorted()
}
