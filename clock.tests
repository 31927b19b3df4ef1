test "a time is read to the minute" {
  expect Time.read("1970-01-02T01:30") == Time { minute: 1530 }
  expect Time.read("1970-01-02 01:30") == Time { minute: 1530 }
  expect Time.read("1969-12-31T23:59") == Time { minute: -1 }
  expect Time.read("2028-02-28T24:00") == Time.read("2028-02-29T00:00")
}

test "a time that isn't a minute on the ship's clock is refused" {
  text = each(
    "",
    "2027-03-01",
    "2027-02-29T10:00",
    "2027-03-01T24:01",
    "2027-03-01T10:00:30",
    "2027-03-01T10:00Z",
    "2027-03-01T10:00+02:00",
    "0000-01-01T00:00",
    "9999-12-31T24:00",
  )
  expect Time.read(text) is none
}

test "a time is written as it's read" {
  text = each("0001-01-01T00:00", "1969-12-31T23:59", "2027-03-01T09:05", "9999-12-31T23:59")
  expect "{try Time.read(text)}" == text
}

test "every minute of the day is read and written" {
  for hour in 0..24 {
    for minute in 0..60 {
      clock = "{hour.zero_pad(2)}:{minute.zero_pad(2)}"
      time = Time { minute: 1440 + 60 * hour + minute }
      expect Time.read("1970-01-02T{clock}") == time and "{time}" == "1970-01-02T{clock}"
    }
  }
}

test "each day begins 24 hours after the last, across months and leap years" {
  var minute = 0
  for year in 1970..=2101 {
    february = if year % 4 == 0 and year != 2100 { 29 } else { 28 }
    for month, days in [31, february, 31, 30, 31, 30, 31, 31, 30, 31, 30, 31] {
      for day in 1..=days {
        text = "{year}-{(month + 1).zero_pad(2)}-{day.zero_pad(2)}T00:00"
        expect Time.read(text) == Time { minute } and "{Time { minute }}" == text
        minute += 1440
      }
    }
  }
}

test "a length is in hours and minutes" {
  expect Length.read("1h30m") == Length { minutes: 90 }
  expect Length.read("1.5h") == Length { minutes: 90 }
  expect [0, 45, 605, 4620].map(minutes => "{Length { minutes }}") == ["0h", "45m", "10h05m", "77h"]
}

test "a length needs a unit, and whole minutes" {
  expect Length.read(each("", "10", "90s", "-1h", "99999999999999999999h")) is none
}

test "a length reads back" (minutes: u32) {
  expect Length.read("{Length { minutes }}") == Length { minutes }
}
