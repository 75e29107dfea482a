import time

test "every day has the date that a real calendar gives it" {
  new_year = time.Date.of(2027, 1, 1) else panic("that's a date")
  for day in 0..days_per_year {
    date = new_year.plus_days(day) else panic("that's a date")
    expect describe(day * steps_per_day) == "{date.day} {month_names[date.month - 1]} 00:00"
  }
}

test "the clock wraps within the day, and the date within the year" {
  expect describe(plus_steps(at(11, 21, 23, 45), 1)) == "21 Dec 00:00"
  expect describe(plus_steps(at(0, 1, 0), -1)) == "1 Jan 23:45"
  expect describe(plus_days(at(11, 28, 9, 30), 7)) == "4 Jan 09:30"
  expect describe(plus_days(at(0, 1, 9), -1)) == "31 Dec 09:00"
}

test "a step of a month keeps the day where it can" {
  expect describe(plus_months(at(11, 21, 12), 1)) == "21 Jan 12:00"
  expect describe(plus_months(at(0, 21, 12), -1)) == "21 Dec 12:00"
  expect describe(plus_months(at(0, 31, 12), 1)) == "28 Feb 12:00"
}

test "steps of a quarter hour and a day reach every instant that the year adds up" {
  var when = at(11, 21, 12), visited = Set<Instant>()
  for _ in 0..365 {
    for _ in 0..96 {
      visited.add(when)
      when = plus_steps(when, 1)
    }

    when = plus_days(when, 1)
  }

  expect visited.size == steps_per_year
}
