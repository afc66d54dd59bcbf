// The text that the scheduler reads.
import unicode
import ./clock { format_length, format_time }
import ./workday { Activity }

// The fleet comes last, where it stays on the screen.
pub fn report(workdays: [List<Activity>]) -> Text {
  var text = ""
  for index, activities in workdays {
    span =
      "{format_time(activities[0].start)} to {format_time(activities[activities.size - 1].end)}"
    text.add("Block {index + 1}: {span}, {totals([activities])}\n")
    text.add(unicode.format_table(activities.map(row), [:right, :right, :right]))
    text.add("\n")
  }

  text.add("Minimum fleet: {workdays.size.with_noun("bus", "buses")} for {totals(workdays)}\n")
  text
}

fn totals(workdays: [List<Activity>]) -> Text {
  var trips = 0, empty = 0
  for activities in workdays {
    trips += activities.count(activity => activity.kind is :trip(_))
    empty += activities.sum(activity => if activity.kind is :empty { length(activity) } else { 0 })
  }

  "{trips.with_noun("trip", "trips")}, {format_length(empty)} empty"
}

fn length(activity: Activity) -> Int { Int(activity.end) - activity.start }

fn row(activity: Activity) -> List<Text> {
  route = "{activity.from} -> {activity.to}"
  (what, place): (Text, Text) = match activity.kind {
    :trip(id) => ("trip {id}", route)
    :layover => ("layover", "at {activity.from}")
    :empty => ("empty run", route)
    :wait => ("wait", "at {activity.from}")
  }

  [
    "  {format_time(activity.start)}",
    format_time(activity.end),
    format_length(length(activity)),
    what,
    place,
  ]
}
