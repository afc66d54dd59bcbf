import ./depot_model

test "the spans have just the trips that may follow, with what each would save" (seed: u64) {
  (timetable, travel) = depot_model.random_day(seed, 20)
  drives = DepotDrives.of(timetable, travel)
  choices = savings(timetable, travel, drives)
  for at, earlier in timetable.trips {
    var found = List<Int?>.filled(timetable.trips.size, none)
    for span in choices.spans[at] {
      for later in choices.slots[span.first..span.end] {
        found[later] = max(found[later] else span.gain, span.gain)
      }
    }

    for next, later in timetable.trips {
      apart = depot_model.pull_in_time(travel, earlier) + depot_model.pull_out_time(travel, later)
      made = depot_model.connection(travel, earlier, later)
      expect found[next] == made.map(way => drives.worth_of_bus + apart - way.driving)
    }
  }
}
