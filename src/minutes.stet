// Time in a season, in whole minutes.

// A moment, counted from the midnight that begins day 1.
pub type Minute = Size

// How long something lasts.
pub type Length = Size

pub const per_hour = 60
pub const per_day = 24 * per_hour

// Reads a number of days, hours or minutes. At 32 bits, no sum of times can overflow a Minute.
fn parse_time_part(digits: Str) -> u32? { u32.of(try digits.parse_digits(10)) }

// Reads a day from 1 on, and a time of day such as 06:30.
pub fn parse(day_word: Str, time_word: Str) -> Minute? {
  (hour_digits, some(minute_digits)) = time_word.cut(':') else return none
  day = Int(try parse_time_part(day_word))
  hour = Int(try parse_time_part(hour_digits))
  minute = Int(try parse_time_part(minute_digits))
  if day == 0 or hour > 23 or minute > 59 or minute_digits.size != 2 { return none }
  (day - 1) * per_day + hour * per_hour + minute
}

// Reads a length of at least a minute, such as 20m, 3h or 2d.
pub fn parse_length(word: Str) -> Length? {
  for (suffix, unit) in [("m", 1), ("h", per_hour), ("d", per_day)] {
    digits = word.strip_suffix(suffix) else continue
    count = Int(try parse_time_part(digits))
    if count > 0 { return count * unit }
  }

  none
}

// Returns a day and a time, as in "3 06:30".
pub fn text(at: Minute) -> Text {
  "{at / per_day + 1} {(at % per_day / per_hour).zero_pad(2)}:{(at % per_hour).zero_pad(2)}"
}

// Returns a length, as in "1d 4h 5m".
pub fn length_text(length: Length) -> Text {
  var parts = List<Text>()
  if length >= per_day { parts.push("{length / per_day}d") }
  if length >= per_hour { parts.push("{length % per_day / per_hour}h") }
  parts.push("{length % per_hour}m")
  parts.join(" ")
}
