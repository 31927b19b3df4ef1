// Reads and writes times and lengths. The ship keeps one clock, with no time zone.

pub module

import time
import ./span { Minute, minutes_per_day, minutes_per_hour }

// A date and a time, written as 2027-03-01T14:30.
pub data Time { minute: Minute }

pub Time is Shown {
  fn text(self) -> Text {
    date = time.Date.from_day_number(@minute.floor_div(minutes_per_day))
    "{date}T{DayTime { minute: @minute.floor_mod(minutes_per_day) }}"
  }
}

pub Time is FromText {
  misfit = "must be a time such as 2027-03-01T14:30"

  fn read(text: Str) -> Time? {
    (day_part, time_part) = text.cut(if text.has('T') { 'T' } else { ' ' })
    date = try time.Date.parse(day_part)

    // A window can begin a week before the time that's read, and has to be printable too.
    if date.year == 0 { return none }
    minute = midnight(date) + (try DayTime.read(try time_part)).minute
    if minute >= end_of_calendar { none } else { Time { minute } }
  }
}

const end_of_calendar = midnight(time.Date { year: 9999, month: 12, day: 31 }) + minutes_per_day

pub fn midnight(date: time.Date) -> Minute { date.day_number() * minutes_per_day }

type MinuteOfDay = Int where 0 <= it <= minutes_per_day

// A time of day from 00:00 to 24:00, which is how a watch bill writes the midnight that ends a day.
pub data DayTime { minute: MinuteOfDay }

pub DayTime is Shown {
  fn text(self) -> Text {
    "{(@minute / minutes_per_hour).zero_pad(2)}:{(@minute % minutes_per_hour).zero_pad(2)}"
  }
}

pub DayTime is FromText {
  misfit = "must be a time of day such as 08:00"

  fn read(text: Str) -> DayTime? {
    if text == "24:00" { return DayTime { minute: minutes_per_day } }
    parsed = try time.TimeOfDay.parse(text)
    if parsed.second != 0 or parsed.ms != 0 { return none }
    DayTime { minute: parsed.hour * minutes_per_hour + parsed.minute }
  }
}

// A whole number of minutes, written as 10h, 45m or 1h30m.
pub data Length { minutes: Size }

pub Length is Shown {
  fn text(self) -> Text {
    hours = @minutes / minutes_per_hour
    minutes = @minutes % minutes_per_hour
    if minutes == 0 { return "{hours}h" }
    if hours == 0 { "{minutes}m" } else { "{hours}h{minutes.zero_pad(2)}m" }
  }
}

pub Length is FromText {
  misfit = "must be a length in whole minutes, such as 10h, 45m or 1h30m"

  fn read(text: Str) -> Length? {
    duration = try time.parse_duration(text)
    if duration.micros() % 1m.micros() != 0 { return none }
    Length { minutes: try Size.of(duration.micros() / 1m.micros()) }
  }
}
