// Times in one night. It runs from noon to noon, so 01:00 comes after 23:00.

pub const hours = 24

// Minutes since noon.
pub type Minute = Int where 0 <= it < 60 * hours

pub data Time { minute: Minute }

pub Time is Shown {
  fn text(self) -> Text {
    "{((@minute / 60 + 12) % 24).zero_pad(2)}:{(@minute % 60).zero_pad(2)}"
  }
}

pub Time is FromText {
  misfit = "must be a time from 00:00 to 23:59"

  fn read(text: Str) -> Time? {
    (hour_text, some(minute_text)) = text.cut(':') else return none
    if hour_text.size > 2 or minute_text.size != 2 { return none }
    hour = try hour_text.parse_digits(10)
    minute = try minute_text.parse_digits(10)
    if hour > 23 or minute > 59 { return none }
    Time { minute: (hour + 12) % 24 * 60 + minute }
  }
}

pub fn clock(minute: Minute) -> Text {
  claim result == clock_face(minute)

  Time { minute }.text()
}

// What a 24-hour clock shows that many minutes after noon.
pub spec fn clock_face(minute: Int) -> [u8] {
  since_midnight = (minute + 12 * 60).floor_mod(24 * 60)
  two_digits(since_midnight / 60) + [':'] + two_digits(since_midnight % 60)
}

spec fn two_digits(n: Int) -> [u8] { [u8.wrap('0' + n / 10), u8.wrap('0' + n % 10)] }

// So the plan's times, and the forecast's, are on the same clock as those that are printed.
pub proof fn a_time_is_read_as_it_is_shown(text: Str, minute: Minute) {
  require text == clock_face(minute)
  claim Time.read(text) == Time { minute }
}

expect Time.read("12:00") == Time { minute: 0 }
expect Time.read("23:59") == Time { minute: 719 }
expect Time.read("0:00") == Time { minute: 720 }
expect Time.read("11:59") == Time { minute: 1439 }
expect clock(785) == "01:05"

test "other text isn't a time" {
  expect Time.read(each("", "21", "24:00", "21:60", "21:5", "-1:00", "021:00", ":00")) is none
}

test "every time reads back" {
  for minute in 0..60 * hours { expect Time.read(clock(minute)) == Time { minute } }
}
