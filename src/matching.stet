// A bipartite matching between trips and their successors. Each pair saves one bus.

pub data Link { earlier: Size, later: Size }

// For each trip, the one that its bus runs next, and the one that it ran before.
pub type Matching { pub readonly next: List<Size?>, pub readonly previous: List<Size?> }

// Gives each trip a bus of its own.
pub fn Matching.new(trip_count: Size) -> Matching {
  Matching { next: List.filled(trip_count, none), previous: List.filled(trip_count, none) }
}

// Pairs two trips, and undoes any pairs that are in the way.
pub fn Matching.add(edit self, link: Link) {
  if @next[link.earlier] is some(later) { @previous[later] = none }
  if @previous[link.later] is some(earlier) { @next[earlier] = none }
  @next[link.earlier] = link.later
  @previous[link.later] = link.earlier
}

// The trips that end a block.
pub fn Matching.last_trips(self) -> List<Size> {
  var trips = List<Size>()
  for trip, next in @next {
    if next is none { trips.push(trip) }
  }

  trips
}
