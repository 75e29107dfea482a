// The instants of a year of 365 days, a quarter of an hour apart, in local solar time. The arrow
// keys visit these same instants that the yearly figures add up.

pub const steps_per_hour = 4
pub const steps_per_day = 24 * steps_per_hour
pub const days_per_year = 365
pub const steps_per_year = days_per_year * steps_per_day

// Steps since the midnight that begins 1 January.
pub type Instant = Int where 0 <= it < steps_per_year

// January is 0.
pub type Month = Int where 0 <= it < 12

pub const month_names: [Str; 12] = [
  "Jan", "Feb", "Mar", "Apr", "May", "Jun", "Jul", "Aug", "Sep", "Oct", "Nov", "Dec",
]

// Month 12 stands for the end of the year.
table days_before(month: Int) -> Int {
  0    => 0
  1    => 31
  2    => 59
  3    => 90
  4    => 120
  5    => 151
  6    => 181
  7    => 212
  8    => 243
  9    => 273
  10   => 304
  11   => 334
  else => days_per_year
}

pub fn month_start(month: Int) -> Int { days_before(month) * steps_per_day }

pub fn at(month: Month, day_of_month: Int, hour: Int, minute: Int = 0) -> Instant {
  day = days_before(month) + day_of_month - 1
  day * steps_per_day + hour * steps_per_hour + minute * steps_per_hour / 60
}

// 1 January is day 0.
pub fn day_of(when: Instant) -> Int { when / steps_per_day }

pub fn hour_of(when: Instant) -> F64 { F64(when % steps_per_day) / F64(steps_per_hour) }

pub fn month_of(when: Instant) -> Month {
  claim month_start(result) <= when < month_start(result + 1)

  for month in 0..11 {
    if when < month_start(month + 1) { return month }
  }

  11
}

fn day_of_month(when: Instant) -> Int { day_of(when) - days_before(month_of(when)) + 1 }

// Goes round the clock without changing the date.
pub fn plus_steps(when: Instant, steps: Int) -> Instant {
  day_of(when) * steps_per_day + (when + steps).floor_mod(steps_per_day)
}

pub fn plus_days(when: Instant, days: Int) -> Instant {
  (when + days * steps_per_day).floor_mod(steps_per_year)
}

// Keeps the day of the month, or takes the last day of a month that's too short for it.
pub fn plus_months(when: Instant, months: Int) -> Instant {
  month = (month_of(when) + months).floor_mod(12)
  day = min(days_before(month) + day_of_month(when), days_before(month + 1)) - 1
  day * steps_per_day + when % steps_per_day
}

pub fn describe(when: Instant) -> Text {
  minutes = when % steps_per_day * 60 / steps_per_hour
  date = "{day_of_month(when)} {month_names[month_of(when)]}"
  "{date} {(minutes / 60).zero_pad(2)}:{(minutes % 60).zero_pad(2)}"
}
