// Finds the places that nothing leads to or from. One may be mistyped, which can cost a bus.
import ../rules { can_follow, leads_from, leads_to }
import ../timetable { Timetable, Travel, Trip }

// Nothing leads to the place where a trip starts, or from the place where it ends.
pub type Side = start | end

spec fn Side.place_of(self, trip: Trip) -> Str {
  match self {
    :start => trip.from
    :end => trip.to
  }
}

// Such a place, as one side of its earliest trip.
pub data DeadEnd { trip: Size, side: Side }

// This side of the trip is such a place, and no trip before it in the timetable has it there.
spec fn is_dead_end(trips: [Trip], travel: Travel, at: Int, side: Side) -> Bool {
  trip = trips.get(at) else return false
  match side {
    :start => not leads_to(trips, travel, trip.from)
      and every i in 0..at { trips[i].from != trip.from }
    :end => not leads_from(trips, travel, trip.to) and every i in 0..at { trips[i].to != trip.to }
  }
}

// These are all the dead ends of the first `count` trips, and nothing else.
spec fn are_dead_ends(found: [DeadEnd], trips: [Trip], travel: Travel, count: Int) -> Bool {
  (every one in found {
    one.trip < count and is_dead_end(trips, travel, one.trip, one.side)
  })
    and every at in 0..count {
      every side: Side {
        if is_dead_end(trips, travel, at, side) {
          any one in found { one.trip == at and one.side == side }
        }
      }
    }
}

spec fn comes_before(a: DeadEnd, b: DeadEnd) -> Bool {
  a.trip < b.trip or (a.trip == b.trip and a.side is :start and b.side is :end)
}

pub fn dead_ends(timetable: Timetable, travel: Travel) -> List<DeadEnd> {
  spec trips = timetable.trips
  claim are_dead_ends(result, trips, travel, trips.size)

  // They come once each, in the order of their trips, with a start before its end.
  claim every j in 0..result.size {
    every i in 0..j { comes_before(result[i], result[j]) }
  }

  // There's no false alarm: no connection that a bus could make leads to or from such a place.
  claim every earlier in trips {
    every later in trips {
      if can_follow(travel, earlier, later) {
        every one in result {
          place = one.side.place_of(trips[one.trip])
          earlier.to != place and later.from != place
        }
      }
    }
  }

  ways_in = places_with_way_in(timetable.trips, travel)
  ways_out = places_with_way_out(timetable.trips, travel)
  var found = List<DeadEnd>(), starts = Set<Text>(), ends = Set<Text>()
  for at, trip in timetable.trips {
    invariant are_dead_ends(found, trips, travel, at)
    invariant every place: Text {
      starts.has(place) == (not ways_in.has(place) and any i in 0..at { trips[i].from == place })
    }

    invariant every place: Text {
      ends.has(place) == (not ways_out.has(place) and any i in 0..at { trips[i].to == place })
    }

    if not ways_in.has(trip.from) and starts.add(trip.from) {
      found.push(DeadEnd { trip: at, side: :start })
    }

    if not ways_out.has(trip.to) and ends.add(trip.to) {
      found.push(DeadEnd { trip: at, side: :end })
    }
  }

  found
}

fn places_with_way_in(trips: [Trip], travel: Travel) -> Set<Text> {
  claim every place: Text { result.has(place) == leads_to(trips, travel, place) }

  var places = Set.of(trips.map(trip => trip.to))
  for from, times in travel.deadheads {
    invariant every place in places { leads_to(trips, travel, place) }
    invariant every trip in trips { places.has(trip.to) }
    invariant every done, drives in travel.deadheads {
      _rest.has(done) or every to, _ in drives { to == done or places.has(to) }
    }

    spec before = places
    for to, _ in times {
      invariant every place: Text {
        places.has(place)
          == (before.has(place) or (place != from and times.has(place) and not _rest.has(place)))
      }

      if to != from { places.add(to) }
    }
  }

  places
}

fn places_with_way_out(trips: [Trip], travel: Travel) -> Set<Text> {
  claim every place: Text { result.has(place) == leads_from(trips, travel, place) }

  var places = Set.of(trips.map(trip => trip.from))
  for from, times in travel.deadheads {
    invariant every place in places { leads_from(trips, travel, place) }
    invariant every trip in trips { places.has(trip.from) }
    invariant every done, drives in travel.deadheads {
      _rest.has(done) or places.has(done) or every to, _ in drives { to == done }
    }

    if times.any((to, _) => to != from) { places.add(from) }
  }

  places
}
