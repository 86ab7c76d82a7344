// The temple's year, and how it lines up with ordinary dates. All of the arithmetic counts whole
// days from a new year, so a 29 February is just one more day.
import time { Date }
import ./dates
import ./temple_names { Gatha, Mah, Roj }

// Twelve months of thirty days, and five Gatha days. Claims spell the number out, so that they
// would notice if this were wrong.
pub const days_in_year = 365

pub data MonthDay { mah: Mah, roj: Roj }

// A day of the temple's year.
pub type Day = in_month(MonthDay) | gatha(Gatha)

// How many days of the year come before a day.
type Position = Int where 0 <= it < 365

pub fn Day.position(self) -> Position {
  match self {
    :in_month(day) => Int(day.mah) * 30 + Int(day.roj)
    :gatha(gatha) => 360 + Int(gatha)
  }
}

fn day_at(position: Position) -> Day {
  claim result.position() == position

  if position >= 360 { return :gatha(Gatha.all[position - 360]) }
  :in_month(MonthDay { mah: Mah.all[position / 30], roj: Roj.all[position % 30] })
}

// The temple's day on an ordinary date. `new_year` can be that of any year, earlier or later.
pub fn day_on(new_year: Date, date: Date) -> Day {
  claim result.position() == time.days_between(new_year, date).floor_mod(365)

  day_at(time.days_between(new_year, date).floor_mod(days_in_year))
}

// The ordinary date on which the temple's year that has `date` in it began.
pub fn start_of_year(new_year: Date, date: Date) -> Date {
  dates.plus_days(date, -day_on(new_year, date).position())
}

// The day without its month.
pub fn Day.name(self) -> Text {
  match self {
    :in_month(day) => day.roj.label
    :gatha(gatha) => gatha.label
  }
}

pub fn Day.label(self) -> Text {
  match self {
    :in_month(day) => "Roj {day.roj.label}, Mah {day.mah.label}"
    :gatha(gatha) => "{gatha.label} Gatha"
  }
}

// ## What's proved
// These say what the brief does, without the arithmetic above. The first two fix the day of every
// date between them.

pub proof fn the_year_begins_on_the_date_that_was_entered(new_year: Date) {
  claim day_on(new_year, new_year) == :in_month(MonthDay { mah: :fravardin, roj: :hormazd })
}

pub proof fn no_day_is_skipped_or_repeated(new_year: Date, date: Date, next_date: Date) {
  claim if time.days_between(date, next_date) == 1 {
    follows(day_on(new_year, date), day_on(new_year, next_date))
  }
}

spec fn follows(day: Day, next: Day) -> Bool {
  match (day, next) {
    (:in_month(a), :in_month(b)) => (b.mah == a.mah and Int(b.roj) == Int(a.roj) + 1)
      or (a.roj is :aneran and b.roj is :hormazd and Int(b.mah) == Int(a.mah) + 1)
    (:in_month(a), :gatha(b)) => a.mah is :aspandard and a.roj is :aneran and b is :ahunavad
    (:gatha(a), :gatha(b)) => Int(b) == Int(a) + 1
    (:gatha(a), :in_month(b)) => a is :vahishtoisht and b.mah is :fravardin and b.roj is :hormazd
  }
}

pub proof fn the_year_always_has_365_days(new_year: Date, first: Date, second: Date) {
  claim (day_on(new_year, first) == day_on(new_year, second))
    == (time.days_between(first, second) % 365 == 0)
}
