test "a time is read with or without its seconds" {
  expect parse_time("0:00") == 0
  expect parse_time("6:05") == 21_900
  expect parse_time("06:05:09") == 21_909
}

test "a time after midnight stays late in the day" {
  expect parse_time("24:00") == 86_400
  expect parse_time("25:10") == 90_600
  expect parse_time("100:00") == 360_000
  expect format_time(90_600) == "25:10"
}

test "a time before 0:00 gets a minus sign, and none is too early or too late to write" {
  expect format_time(0) == "00:00"
  expect format_time(-1) == "-00:00:01"
  expect format_time(-600) == "-00:10"
  expect format_time(-90_630) == "-25:10:30"
  expect format_time(-max_seconds) == "-1193046:28:15"
  expect format_time(2 * max_seconds) == "2386092:56:30"
}

test "the twelve-hour clock runs from 12 to 11, twice" {
  expect format_twelve_hour(0) == "12:00 am"
  expect format_twelve_hour(600) == "12:10 am"
  expect format_twelve_hour(21_900) == "6:05 am"
  expect format_twelve_hour(43_199) == "11:59:59 am"
  expect format_twelve_hour(43_200) == "12:00 pm"
  expect format_twelve_hour(45_000) == "12:30 pm"
  expect format_twelve_hour(59_700) == "4:35 pm"
  expect format_twelve_hour(78_901) == "9:55:01 pm"
  expect format_twelve_hour(86_399) == "11:59:59 pm"
}

test "on the twelve-hour clock, a time from 24:00 on or before 0:00 says its day" {
  expect format_twelve_hour(86_400) == "12:00 am (+1 day)"
  expect format_twelve_hour(90_600) == "1:10 am (+1 day)"
  expect format_twelve_hour(172_799) == "11:59:59 pm (+1 day)"
  expect format_twelve_hour(172_800) == "12:00 am (+2 days)"
  expect format_twelve_hour(2 * max_seconds) == "12:56:30 pm (+99420 days)"
  expect format_twelve_hour(-1) == "11:59:59 pm (-1 day)"
  expect format_twelve_hour(-600) == "11:50 pm (-1 day)"
  expect format_twelve_hour(-86_400) == "12:00 am (-1 day)"
  expect format_twelve_hour(-86_401) == "11:59:59 pm (-2 days)"
  expect format_twelve_hour(-max_seconds) == "5:31:45 pm (-49711 days)"
}

test "anything else isn't a time" {
  text = each(
    "",
    "6",
    "6:5",
    "6:60",
    "6:005",
    ":05",
    "6:05:",
    "6:05:60",
    "6:05:00:00",
    "-1:00",
    "+6:05",
    "6:05pm",
    "4:35 pm",
    "6.05",
    "1193047:00",
    "99999999999999999999:00",
  )
  expect parse_time(text) is none
}

test "a time reads back as it was written" (time: Seconds) {
  expect parse_time(format_time(time)) == time
}

test "minutes are whole, and never negative" {
  expect parse_minutes("0") == 0
  expect parse_minutes("90") == 5400
  expect parse_minutes(each("", "-5", "1.5", "5m", "71582789", "9223372036854775807")) is none
}

test "a length is written in minutes" {
  expect format_length(0) == "0 min"
  expect format_length(150) == "2 min 30 s"
  expect format_length(90_000) == "1,500 min"
}
