// The rules count in whole days from January 1, 1970. Nothing has a time of day or a time zone.
import time

const first = time.Date { year: 1880, month: 1, day: 1 }.day_number()

// No film is older than this, so an earlier year is a slip, such as 0027 for 2027.
pub type Day = time.DayNumber where it >= first, "must be a day from 1880 on"

pub fn of(date: time.Date) -> Day? { Day.of(date.day_number()) }

pub fn date(day: time.DayNumber) -> time.Date { time.Date.from_day_number(day) }

expect of(time.Date { year: 1970, month: 1, day: 11 }) == 10
expect of(time.Date { year: 27, month: 5, day: 1 }) is none
