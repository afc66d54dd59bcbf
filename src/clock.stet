// Times in a service day, and lengths of time. Only the twelve-hour clock knows that a day has 24
// hours, and it says which day it means, so nothing wraps around at midnight.

// A length of time, or a time counted from the midnight that begins the service day. The limit is
// 136 years, which keeps every sum in range.
pub type Seconds = Int where 0 <= it <= max_seconds

// A time in a bus's day. A drive from or to the depot can take it outside the trips' range.
pub type Time = Int where -max_seconds <= it <= 2 * max_seconds

// How the report writes its times: as 16:35, or as 4:35 pm.
pub type Notation = service_day | twelve_hour

const max_seconds = 0xffff_ffff
pub const max_minutes = max_seconds / 60
const seconds_per_day = 24 * 3600

// What a time in a file means, as the claims state it. Any other text isn't a time.
pub spec fn time_in(text: [u8]) -> Int? {
  if seconds_in(text) is some(time) and time < 1 << 32 { time } else { none }
}

// What a time in the report means.
pub spec fn printed_time_in(text: [u8], notation: Notation) -> Int? {
  match notation {
    :service_day => service_day_time_in(text)
    :twelve_hour => twelve_hour_time_in(text)
  }
}

// A time with a minus sign is that long before 0:00.
spec fn service_day_time_in(text: [u8]) -> Int? {
  if text.size > 0 and text[0] == '-' { -(try seconds_in(text[1..])) } else { seconds_in(text) }
}

// What a time on the twelve-hour clock means, as in "4:35 pm" or "1:10 am (+1 day)". One that names
// no day is from 0:00 to 23:59:59.
spec fn twelve_hour_time_in(text: [u8]) -> Int? {
  words = text.parts(' ')
  if words.size != 2 and words.size != 4 { return none }
  dial = try seconds_in(words[0])
  if dial < 3600 or dial >= 13 * 3600 { return none }
  if words[1] != "am" and words[1] != "pm" { return none }
  hours = if words[1] == "pm" { 12 } else { 0 }
  days = if words.size == 4 { try days_in(words[2], words[3]) } else { 0 }
  (days * 24 + hours) * 3600 + dial % (12 * 3600)
}

// What the two words of "(+2 days)" or "(-1 day)" mean.
spec fn days_in(count: [u8], unit: [u8]) -> Int? {
  if count.size < 2 or count[0] != '(' or (unit != "day)" and unit != "days)") { return none }
  days = try count[2..].parse_digits(10)
  if count[1] == '+' { days } else if count[1] == '-' { -days } else { none }
}

// What H:MM or H:MM:SS means.
spec fn seconds_in(text: [u8]) -> Int? {
  parts = text.parts(':')
  if parts.size < 2 or parts.size > 3 { return none }
  hours = try parts[0].parse_digits(10)
  minutes = try sixtieths_in(parts[1])
  seconds = if parts.size == 3 { try sixtieths_in(parts[2]) } else { 0 }
  (hours * 60 + minutes) * 60 + seconds
}

spec fn sixtieths_in(text: [u8]) -> Int? {
  if text.size == 2 and text.parse_digits(10) is some(n) and n < 60 { n } else { none }
}

// What a whole number of minutes means, in seconds.
pub spec fn minutes_in(text: [u8]) -> Int? {
  if text.parse_digits(10) is some(minutes) and minutes * 60 < 1 << 32 {
    minutes * 60
  } else {
    none
  }
}

// Reads H:MM or H:MM:SS, where the hours may be 24 or more.
pub fn parse_time(text: Str) -> Seconds? {
  // The time is the one that's written, so 25:10 can't become 01:10.
  claim result == time_in(text)

  (hours, some(rest)) = text.cut(':') else return none
  (minutes, seconds) = rest.cut(':')
  time_of(
    try parse_number(hours),
    try parse_sixtieths(minutes),
    try parse_sixtieths(seconds else "00"),
  )
}

// Reads a whole number of minutes.
pub fn parse_minutes(text: Str) -> Seconds? {
  claim result == minutes_in(text)

  Seconds.of(try parse_number(text) * 60)
}

fn time_of(hours: Seconds, minutes: Sixtieths, seconds: Sixtieths) -> Seconds? {
  Seconds.of(hours * 3600 + minutes * 60 + seconds)
}

type Sixtieths = Int where 0 <= it < 60

fn parse_sixtieths(text: Str) -> Sixtieths? {
  if text.size != 2 { return none }
  Sixtieths.of(try parse_number(text))
}

fn parse_number(text: Str) -> Seconds? { Seconds.of(try text.parse_digits(10)) }

pub fn Notation.format(self, time: Time) -> Text {
  claim printed_time_in(result, self) == time

  match self {
    :service_day => format_time(time)
    :twelve_hour => format_twelve_hour(time)
  }
}

// Ten minutes before 0:00 is -00:10.
fn format_time(time: Time) -> Text {
  // The text means this very time, so 25:10 can't be written as 01:10.
  claim service_day_time_in(result) == time

  if time < 0 { "-{format_unsigned(-time)}" } else { format_unsigned(time) }
}

// 16:35 is "4:35 pm". A time from 24:00 on, or before 0:00, also says its day.
fn format_twelve_hour(time: Time) -> Text {
  // The text means this very time, so 25:10 can't be written as 01:10 is.
  claim twelve_hour_time_in(result) == time

  (days, time_of_day) = (time.floor_div(seconds_per_day), time.floor_mod(seconds_per_day))
  hour = time_of_day / 3600
  dial_hour = if hour % 12 == 0 { 12 } else { hour % 12 }
  dial = format_unsigned(dial_hour * 3600 + time_of_day % 3600, hour_digits: 1)
  text = if hour < 12 { "{dial} am" } else { "{dial} pm" }
  if days == 0 { return text }

  sign = if days > 0 { "+" } else { "-" }
  unit = if days.abs() == 1 { "day" } else { "days" }
  "{text} ({sign}{days.abs()} {unit})"
}

// Writes HH:MM or H:MM, and adds :SS if the seconds aren't 0.
fn format_unsigned(time: Size, hour_digits: Size = 2) -> Text {
  claim seconds_in(result) == time

  text = "{(time / 3600).zero_pad(hour_digits)}:{(time / 60 % 60).zero_pad(2)}"
  if time % 60 == 0 { text } else { "{text}:{(time % 60).zero_pad(2)}" }
}

// Writes a number of seconds as minutes, as in "75 min" or "2 min 30 s".
pub fn format_length(seconds: Int) -> Text {
  text = "{(seconds / 60).with_commas()} min"
  if seconds % 60 == 0 { text } else { "{text} {seconds % 60} s" }
}
