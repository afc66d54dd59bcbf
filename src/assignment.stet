// Finds the matching whose links gain the most in all, by the Hungarian method.
//
// Each link's gain is split between the earlier trip's profit and the later trip's price, so that
// no other link would gain more than its two trips already have. Trips look for a successor one at
// a time. Each runs Dijkstra's search for the cheapest way to make other buses give way, and then
// the prices rise by just enough to keep that true.
import ./matching { Link, Matching }

// The trips in `slots[first..end]`, each of which gains the same as a successor.
pub data Span { first: Size, end: Size, gain: Int }

// The possible links, of which a large day has too many to list. A trip may be in several slots.
pub data Choices {
  slots: List<Size>,
  spans: List<List<Span>>,  // for each trip, those that can follow it
}

// A trip with no successor has no profit, and one with no predecessor has no price.
pub data Assignment { matching: Matching, profits: List<Int>, prices: List<Int> }

pub fn best_assignment(choices: Choices) -> Assignment {
  count = choices.spans.size
  var assignment = Assignment {
    matching: Matching.new(count),
    profits: List.filled(count, 0),
    prices: List.filled(count, 0),
  }

  for root in reverse 0..count {
    assignment.apply(cheapest_reassignment(choices, assignment, root), root)
  }

  assignment
}

// What taking a trip would lose in all, apart from its price, and the end of the span that it's in.
data Offer { loss: Int, end: Size }

data Step { loss: Int, trip: Size }

// The ways tried so far to give one trip a successor, by making other buses give way.
data Reassignment {
  offers: List<Offer>,  // for each slot, the best so far
  losses: List<Int>,    // for each trip, the least that taking it would lose
  takers: List<Size>,   // for each trip that was reached, the one that it would then follow
  queue: Heap<Step> = Heap(),
  visited: List<Size> = [],

  // The best way so far ends by taking the trip `last`. At first it's to leave things as they are.
  least_loss: Int = 0,
  last: Size? = none,
}

fn cheapest_reassignment(choices: Choices, assignment: Assignment, root: Size) -> Reassignment {
  var found = Reassignment {
    offers: List.filled(choices.slots.size, Offer { loss: 0, end: 0 }),
    losses: List.filled(choices.spans.size, 0),
    takers: List.filled(choices.spans.size, root),
  }

  found.make_offers(root, 0, choices, assignment)
  while found.queue.pop(is_cheaper) is some(step) and step.loss < found.least_loss {
    if step.loss > found.losses[step.trip] { continue }
    found.visited.push(step.trip)

    // The bus that has this trip now would lose its profit. It could stop there, or take another.
    earlier = assignment.matching.previous[step.trip] else panic("a free trip isn't queued")
    loss = step.loss + assignment.profits[earlier]
    if loss < found.least_loss { found.end_at(step.trip, loss) }
    found.make_offers(earlier, loss, choices, assignment)
  }

  found
}

fn is_cheaper(a: Step, b: Step) -> Bool { a.loss < b.loss }

fn Reassignment.end_at(edit self, trip: Size, loss: Int) {
  @least_loss = loss
  @last = trip
}

// Tries each successor of `earlier`, whose bus it costs `freeing` to free.
fn Reassignment.make_offers(
  edit self,
  earlier: Size,
  freeing: Int,
  choices: Choices,
  assignment: Assignment,
) {
  for span in choices.spans[earlier] {
    offer = Offer { loss: freeing - span.gain, end: span.end }
    var slot = span.first
    while slot < span.end and offer.loss < @least_loss {
      // An offer that's as good was made to the rest of its span too, so few slots are visited.
      if @offers[slot].loss <= offer.loss {
        slot = @offers[slot].end
        continue
      }

      @offers[slot] = offer
      trip = choices.slots[slot]
      slot += 1
      loss = offer.loss + assignment.prices[trip]
      if loss >= @losses[trip] or loss >= @least_loss { continue }
      @losses[trip] = loss
      @takers[trip] = earlier
      if assignment.matching.previous[trip] is none {
        @end_at(trip, loss)
      } else {
        @queue.push(Step { loss, trip }, is_cheaper)
      }
    }
  }
}

// Raises the prices of the trips that were in demand, and makes the links that the search found.
fn Assignment.apply(edit self, found: Reassignment, root: Size) {
  @profits[root] = -found.least_loss
  for trip in found.visited {
    rise = found.least_loss - found.losses[trip]
    earlier = @matching.previous[trip] else panic("a free trip isn't visited")
    @prices[trip] += rise
    @profits[earlier] -= rise
  }

  var taken = found.last
  while taken is some(later) {
    earlier = found.takers[later]
    taken = @matching.next[earlier]
    @matching.add(Link { earlier, later })
  }
}
