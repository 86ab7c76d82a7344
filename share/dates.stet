// Ordinary dates, as the diary uses them.
import time { Date }

// The range catches a mistyped year, and leaves room to count forward and back from any such date.
pub type DiaryDate = Date where 1900 <= it.year <= 2199, "Enter a date from 1900 to 2199."

// How far Needed and the diary's outlook go, counting today. It's one of the temple's months, so
// that the office sees each monthly prayer coming. Claims spell the number out.
pub const days_in_needed = 30

// The date whose prayers are being said. Mumbai is five and a half hours ahead of UTC all year, and
// the temple's day begins at dawn, so the small hours still belong to the day before.
pub fn today(now: Moment) -> Date {
  // A day begins at 06:00 in Mumbai, which is 00:30 UTC.
  claim if 1900 <= time.date(now).year <= 2199 { 30m <= now - result.start_of_day() < 24h + 30m }

  (ahead_of_utc, dawn) = (330m, 6h)
  time.date(now + ahead_of_utc - dawn)
}

pub fn plus_days(date: Date, days: Int) -> Date {
  claim time.days_between(date, result) == days and (result < date) == (days < 0)

  date.plus_days(days) else panic("the diary's dates are far from the years 0 and 9999")
}

pub fn days_from(first: Date, count: Int) -> List<Date> {
  claim result.size == max(0, count)
  claim every i, date in result { time.days_between(first, date) == i }
  claim every date: Date {
    result.has(date) == (0 <= time.days_between(first, date) < count)
  }

  first.through(plus_days(first, count - 1))
}

// As in "Mon 1 Mar". Dates are written the same way on every device, so that a family and the
// office can read them to each other.
pub fn short(date: Date) -> Text {
  "{weekday(date).first_bytes(3)} {date.day} {month(date).first_bytes(3)}"
}

// As in "Mon 1 Mar 2027".
pub fn with_year(date: Date) -> Text { "{short(date)} {date.year}" }

// As in "Monday 1 March 2027".
pub fn long(date: Date) -> Text { "{weekday(date)} {date.day} {month_and_year(date)}" }

pub fn month_and_year(date: Date) -> Text { "{month(date)} {date.year}" }

pub const weekdays: [Str; 7] = [
  "Monday", "Tuesday", "Wednesday", "Thursday", "Friday", "Saturday", "Sunday",
]

pub fn weekday(date: Date) -> Str { weekdays[date.weekday() - 1] }

pub fn month(date: Date) -> Str { time.month_names[date.month - 1] }
