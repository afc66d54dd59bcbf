// What each connection saves, compared with giving each trip a bus of its own from the depot. It
// always saves a bus. A direct one also saves a pull-in and a pull-out, less its own empty run.
import ./assignment { Choices, Span }
import ./clock { Seconds }
import ./depot { pull_in_time, pull_out_time }
import ./network { Network, first_departure }
import ./rules { has_depot_drives, needed_pull_in, needed_pull_out }
import ./timetable { Timetable, Travel, Trip }

pub data DepotDrives {
  pull_out_times: List<Seconds>,  // for each trip, the drive from the depot
  pull_in_times: List<Seconds>,   // and the one back
  worth_of_bus: Int,              // more than all of those, so that no bus is added to save driving
}

pub fn DepotDrives.of(timetable: Timetable, travel: Travel) -> DepotDrives {
  proved require travel.depot is not none and has_depot_drives(timetable.trips, travel)
  claim result.are_for(timetable, travel)

  var drives = DepotDrives { pull_out_times: [], pull_in_times: [], worth_of_bus: 1 }
  for trip in timetable.trips {
    (some(out), some(back)) = (pull_out_time(travel, trip), pull_in_time(travel, trip))
      else panic("the depot has every drive")
    drives.pull_out_times.push(out)
    drives.pull_in_times.push(back)
    drives.worth_of_bus += Int(out) + back
  }

  drives
}

pub spec fn DepotDrives.are_for(self, timetable: Timetable, travel: Travel) -> Bool {
  trips = timetable.trips
  travel.depot is not none
    and @pull_out_times.size == trips.size
    and @pull_in_times.size == trips.size
    and (every at, trip in trips {
      needed_pull_out(travel, trip) == @pull_out_times[at]
        and needed_pull_in(travel, trip) == @pull_in_times[at]
    })
    and @worth_of_bus > range_list(0, trips.size).sum(at => round_trip(at, trips, travel))
}

// The empty time of a trip that has a bus to itself.
pub spec fn round_trip(at: Int, trips: [Trip], travel: Travel) -> Int {
  trip = trips.get(at) else return 0
  (needed_pull_out(travel, trip) else 0) + (needed_pull_in(travel, trip) else 0)
}

// The slots have every trip in the order that it would pull out, and then each place's departures.
// The trips that can follow another through the depot are a span of those, and so are the ones that
// its bus would go to directly at each place.
pub fn savings(timetable: Timetable, travel: Travel, drives: DepotDrives) -> Choices {
  (trips, worth) = (timetable.trips[..], drives.worth_of_bus)
  leaves = List.filled_by(trips.size, trip => Int(trips[trip].start) - drives.pull_out_times[trip])
  var slots = List<Size>.filled_by(trips.size, trip => trip)
  slots.sort_by_int(trip => leaves[trip])

  network = Network.of(timetable, travel)
  var first_slots = List<Size>()
  for departures in network.departures {
    first_slots.push(slots.size)
    for departure in departures { slots.push(departure.trip) }
  }

  var all_spans = List<List<Span>>()
  for earlier, trip in trips {
    (layover, back) = (travel.layover(trip.to), drives.pull_in_times[earlier])
    ready = Int(trip.end) + layover
    var spans = List<Span>()
    for route in network.routes[network.arrivals[earlier].place] {
      (departures, offset) = (network.departures[route.place][..], first_slots[route.place])
      (direct, through) =
        (route.gap - layover, Int(back) + drives.pull_out_times[departures[0].trip])
      if through <= direct { continue }

      // The bus goes directly until the wait is too long, and there's also time to pull in and out.
      first = first_departure(departures, ready + direct)
      end = if travel.depot?.park_after is some(limit) {
        first_departure(departures, ready + max(direct + limit + 1, through))
      } else {
        departures.size
      }

      if first < end {
        spans.push(Span {
          first: offset + first,
          end: offset + end,
          gain: worth + through - direct,
        })
      }
    }

    first = slots[..trips.size].partition_point(later => leaves[later] < ready + back)
    spans.push(Span { first, end: trips.size, gain: worth })
    all_spans.push(spans)
  }

  Choices { slots, spans: all_spans }
}
