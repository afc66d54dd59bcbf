// The text that the scheduler reads.
import unicode
import ./clock { Notation, format_length, printed_time_in }
import ./workday { Activity }

// The fleet comes last, where it stays on the screen.
pub fn report(workdays: [List<Activity>], notation: Notation) -> Text {
  // Each workday is there once, in order, and the fleet is the number of them.
  claim result
    == range_list(0, workdays.size).flat_map(at => block_text(at + 1, workdays[at], notation).bytes)
      + fleet_line(workdays).bytes

  var text = ""
  for index, activities in workdays { text.add(block_text(index + 1, activities, notation)) }

  text.add(fleet_line(workdays))
  text
}

fn block_text(number: Int, activities: [Activity], notation: Notation) -> Text {
  // The heading's times mean the block's own, and so do those in each row of its table.
  claim any start: Text {
    any end: Text {
      printed_time_in(start, notation) == activities[0].start
        and printed_time_in(end, notation) == activities[activities.size - 1].end
        and result.starts_with("Block {number}: {start} to {end}, ")
    }
  }

  claim any unicode.format_table(rows, _) returned table {
    result.ends_with(" empty\n{table}\n")
      and rows.size == activities.size
      and every at, activity in activities { has_times(rows[at], activity, notation) }
  }

  start = notation.format(activities[0].start)
  end = notation.format(activities[activities.size - 1].end)
  cells = activities.map(activity => row(activity, notation))
  table = unicode.format_table(cells, [:right, :right, :right])
  "Block {number}: {start} to {end}, {totals([activities])}\n{table}\n"
}

spec fn has_times(cells: [Text], activity: Activity, notation: Notation) -> Bool {
  cells.size >= 2
    and cells[0].starts_with("  ")
    and printed_time_in(cells[0].bytes[2..], notation) == activity.start
    and printed_time_in(cells[1], notation) == activity.end
}

fn fleet_line(workdays: [List<Activity>]) -> Text {
  claim result.bytes.starts_with(
    "Minimum fleet: ".bytes + decimal_with_commas(workdays.size) + " bus".bytes
  )

  "Minimum fleet: {workdays.size.with_noun("bus", "buses")} for {totals(workdays)}\n"
}

fn totals(workdays: [List<Activity>]) -> Text {
  var trips = 0, empty = 0
  for activities in workdays {
    trips += activities.count(activity => activity.kind is :trip(_))
    empty += activities.sum(activity => activity.empty_time())
  }

  "{trips.with_noun("trip", "trips")}, {format_length(empty)} empty"
}

fn length(activity: Activity) -> Int { Int(activity.end) - activity.start }

fn row(activity: Activity, notation: Notation) -> List<Text> {
  claim has_times(result, activity, notation)

  route = "{activity.from} -> {activity.to}"
  (what, place): (Text, Text) = match activity.kind {
    :trip(id) => ("trip {id}", route)
    :layover => ("layover", "at {activity.from}")
    :empty => ("empty run", route)
    :wait => ("wait", "at {activity.from}")
    :pull_in => ("pull-in", route)
    :parked => ("parked", "at {activity.from}")
    :pull_out => ("pull-out", route)
  }

  [
    "  {notation.format(activity.start)}",
    notation.format(activity.end),
    format_length(length(activity)),
    what,
    place,
  ]
}
