// Times of day, in whole minutes.

// Minutes after midnight. Hours go up to 47, so that "25:30" is half past one on the same night.
pub type Time = distinct Int where 0 <= it < 48 * 60

// Writes minutes after midnight as HH:MM.
pub fn format(minutes: Int) -> Text { "{(minutes / 60).zero_pad(2)}:{(minutes % 60).zero_pad(2)}" }

pub fn parse(text: Str) -> Time? {
  (hour_digits, some(minute_digits)) = text.cut(':') else return none
  if hour_digits.size > 2 or minute_digits.size != 2 { return none }
  hour = try hour_digits.parse_digits(10)
  minute = try minute_digits.parse_digits(10)
  if hour >= 48 or minute >= 60 { return none }
  Time(Int(hour) * 60 + Int(minute))
}

pub Time is Shown {
  fn text(self) -> Text { format(Int(self)) }
}

pub Time is FromText {
  misfit = "must be a time from 00:00 to 47:59"

  fn read(text: Str) -> Time? { parse(text) }
}

test "every time reads back as it was written" {
  for minutes in 0..48 * 60 { expect parse(format(minutes)) == Time(minutes) }
  expect parse("9:05") == Time(545) and format(545) == "09:05"
}

test "anything else isn't a time" {
  expect parse(each("", "12", "12:5", "12:60", "48:00", "-1:00", ":30", "012:00", "12:00:00"))
    is none
}
