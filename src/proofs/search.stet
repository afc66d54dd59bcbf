// How far a search has got.
part of search

// Each place's departures from its count on have been reached.
spec fn are_counts(unreached: [Int], depths: [Size?], network: Network) -> Bool {
  unreached.size == network.departures.size and every place, departures in network.departures {
    0 <= unreached[place] <= departures.size
      and every i in unreached[place]..departures.size { is_reached(depths, departures[i].trip) }
  }
}

// The trips that have been reached are those from before, and these.
spec fn has_added(before: [Size?], after: [Size?], trips: [Size]) -> Bool {
  after.size == before.size and every trip in 0..after.size {
    is_reached(after, trip) == (is_reached(before, trip) or trips.has(trip))
  }
}

// The departures from this time on have been reached.
spec fn is_covered(depths: [Size?], departures: [Departure], time: Int) -> Bool {
  every departure in departures {
    if departure.start >= time { is_reached(depths, departure.trip) }
  }
}

// Each trip that ends at a place, at that place's time or later, has been explored.
spec fn are_explored_from(earliest: [Int], depths: [Size?], network: Network) -> Bool {
  earliest.size == network.routes.size and every trip, arrival in network.arrivals {
    if arrival.end >= earliest[arrival.place] { is_explored(depths, network, trip) }
  }
}
