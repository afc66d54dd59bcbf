type Few = Int where 0 <= it <= 3
data Mark { depth: Few, place: Few, time: Few }

// One trip only leaves room for the first depth, and four leave room for all.
test "a time is too late exactly if one that's no later was marked, and there was room" (
  marks: List<Mark>,
) {
  trip_count = each(1, 4)
  var cutoffs = Cutoffs.new(4, trip_count)
  for mark in marks { cutoffs.mark_too_late(mark.depth, mark.place, mark.time) }
  for depth in 0..4 {
    for place in 0..4 {
      for time in 0..4 {
        is_marked =
          marks.any(mark => mark.depth == depth and mark.place == place and mark.time <= time)
        expect cutoffs.is_too_late(depth, place, time) == (is_marked and depth < trip_count)
      }
    }
  }
}
