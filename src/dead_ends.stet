// Finds the places that nothing leads to or from. One may be mistyped, which can cost a bus.
import ./timetable { Timetable, Travel, Trip }

// Nothing leads to the place where a trip starts, or from the place where it ends.
pub table Side | direction: Str {
  start        | "to"
  end          | "from"
}

pub fn Side.place_of(self, trip: Trip) -> Str {
  match self {
    :start => trip.from
    :end => trip.to
  }
}

// Such a place, as one side of its earliest trip.
pub data DeadEnd { trip: Size, side: Side }

pub fn dead_ends(timetable: Timetable, travel: Travel) -> List<DeadEnd> {
  ways_in = places_with_way_in(timetable.trips, travel)
  ways_out = places_with_way_out(timetable.trips, travel)
  var found = List<DeadEnd>(), starts = Set<Text>(), ends = Set<Text>()
  for at, trip in timetable.trips {
    if not ways_in.has(trip.from) and starts.add(trip.from) {
      found.push(DeadEnd { trip: at, side: :start })
    }

    if not ways_out.has(trip.to) and ends.add(trip.to) {
      found.push(DeadEnd { trip: at, side: :end })
    }
  }

  found
}

fn places_with_way_in(trips: [Trip], travel: Travel) -> Set<Text> {
  var places = Set<Text>()
  for trip in trips { places.add(trip.to) }
  for from, times in travel.deadheads {
    for to, _ in times {
      if to != from { places.add(to) }
    }
  }

  places
}

fn places_with_way_out(trips: [Trip], travel: Travel) -> Set<Text> {
  var places = Set<Text>()
  for trip in trips { places.add(trip.from) }
  for from, times in travel.deadheads {
    if times.any((to, _) => to != from) { places.add(from) }
  }

  places
}
