// A bipartite matching between trips and their successors. Each pair saves one bus.
import ./network { Network }

pub data Link { earlier: Size, later: Size }

// For each trip, the one that its bus runs next, and the one that it ran before.
pub type Matching { pub readonly next: List<Size?>, pub readonly previous: List<Size?> }
  claim @next.size == @previous.size
  claim every trip, next in @next {
    if next is some(later) {
      later < @previous.size and @previous[later] is some(back) and back == trip
    }
  }
  claim every trip, previous in @previous {
    if previous is some(earlier) {
      earlier < @next.size and @next[earlier] is some(back) and back == trip
    }
  }

// It's a matching of this network's trips, and each pair is a connection.
pub spec fn Matching.fits(self, network: Network) -> Bool {
  @next.size == network.arrivals.size and every trip, next in @next {
    if next is some(later) { network.connects(trip, later) }
  }
}

// It's a matching of the same trips, and each new pair is a connection in this network.
pub spec fn Matching.follows_from(self, before: Matching, network: Network) -> Bool {
  @next.size == before.next.size and every trip, next in @next {
    if next is some(later) { next == before.next[trip] or network.connects(trip, later) }
  }
}

// Gives each trip a bus of its own.
pub fn Matching.new(trip_count: Size) -> Matching {
  Matching { next: List.filled(trip_count, none), previous: List.filled(trip_count, none) }
}

// Pairs two trips, and undoes any pairs that are in the way.
pub fn Matching.add(edit self, link: Link) {
  claim @next.size == old @next.size
  claim every trip, next in @next {
    if trip == link.earlier {
      next == link.later
    } else {
      next is none or next == (old @next)[trip]
    }
  }

  if @next[link.earlier] is some(later) { @previous[later] = none }
  if @previous[link.later] is some(earlier) { @next[earlier] = none }
  @next[link.earlier] = link.later
  @previous[link.later] = link.earlier
}

// The trips that end a block.
pub fn Matching.last_trips(self) -> List<Size> {
  claim every trip, next in @next {
    if next is none { result.has(trip) }
  }

  var trips = List<Size>()
  for trip, next in @next {
    if next is none { trips.push(trip) }
  }

  trips
}
