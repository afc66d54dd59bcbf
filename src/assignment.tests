import graph
import random

fn single(trip: Size, gain: Int) -> Span { Span { first: trip, end: trip + 1, gain } }

test "a trip gives up its best successor, or goes without, if another gains more by it" {
  var choices = Choices {
    slots: [0, 1, 2, 3],
    spans: [[single(2, 9)], [single(2, 8), single(3, 1)], [], []],
  }

  expect best_assignment(choices).matching.next == [2, 3, none, none]
  choices.spans[1] = [single(2, 8)]
  expect best_assignment(choices).matching.next == [2, none, none, none]
  choices.spans[1] = [single(2, 11), single(3, 1)]
  expect best_assignment(choices).matching.next == [none, 2, none, none]
}

// The spans overlap in every way, and their gains often tie.
test "the gain is the textbook algorithm's, and the profits and prices account for it" (seed: u64) {
  var rng = random.new(seed)
  (count, most) = (1 + rng.below(30), 1 + rng.below(50))
  var choices = Choices { slots: List.filled_by(2 * count, _ => rng.below(count)), spans: [] }
  var gains = List.filled(count * count, 0)
  for earlier in 0..count {
    choices.spans.push([])
    for _ in 0..rng.below(4) {
      first = rng.below(2 * count)
      span = Span { first, end: min(first + rng.below(count), 2 * count), gain: rng.below(most) }
      choices.spans[earlier].push(span)
      for later in choices.slots[span.first..span.end] {
        gains[earlier * count + later] = max(gains[earlier * count + later], span.gain)
      }
    }
  }

  found = best_assignment(choices)
  columns = graph.min_cost_assignment(count, count, gains.map(gain => u32(most - gain)))
  var gained = 0, expected = 0
  for earlier in 0..count {
    if found.matching.next[earlier] is some(later) { gained += gains[earlier * count + later] }
    if columns[earlier] is some(later) { expected += gains[earlier * count + later] }
    for later in 0..count {
      expect found.profits[earlier] + found.prices[later] >= gains[earlier * count + later]
    }
  }

  expect gained == expected
  expect found.profits.sum() + found.prices.sum() == expected
}
