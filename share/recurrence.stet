// How often a prayer comes round, by the temple's calendar.
import time { Date }
import ./dates
import ./temple_names { Gatha, Roj }
import ./temple_year { Day, MonthDay }
import ./versions { Version }

pub type Recurrence = monthly(Roj) | yearly(MonthDay) | on_gatha(Gatha)

pub fn Recurrence.falls_on(self, day: Day) -> Bool {
  claim match self {
    :monthly(roj) => result == (day.position() < 360 and day.position() % 30 == Int(roj))
    :yearly(chosen) => result == (day.position() == Int(chosen.mah) * 30 + Int(chosen.roj))
    :on_gatha(gatha) => result == (day.position() == 360 + Int(gatha))
  }

  match self {
    :monthly(roj) => day is :in_month(it) and it.roj == roj
    :yearly(chosen) => day == :in_month(chosen)
    :on_gatha(gatha) => day == :gatha(gatha)
  }
}

// A prayer on a Gatha day is yearly.
pub type Frequency = monthly | yearly

// The prayer that falls on `day`. It's none if that's a Gatha day and the prayer is monthly.
pub fn Frequency.on(self, day: Day) -> Recurrence? {
  claim (result is none) == (self is :monthly and day.position() >= 360)
  claim if result is some(it) {
    it.falls_on(day) and (it is :monthly(_)) == (self is :monthly)
  }

  match (self, day) {
    (:monthly, :in_month(it)) => :monthly(it.roj)
    (:monthly, :gatha(_)) => none
    (:yearly, :in_month(it)) => :yearly(it)
    (:yearly, :gatha(it)) => :on_gatha(it)
  }
}

// The first `count` dates on or after `from`.
pub fn Recurrence.next_dates(self, version: Version, from: Date, count: Int) -> List<Date> {
  var found = List<Date>(), date = from
  while found.size < count {
    if @falls_on(version.day_on(date)) { found.push(date) }
    date = dates.plus_days(date, 1)
  }

  found
}

pub fn Recurrence.label(self) -> Text {
  match self {
    :monthly(roj) => "Every month on Roj {roj.label}"
    :yearly(day) => "Every year on {Day.in_month(day).label()}"
    :on_gatha(gatha) => "Every year on {Day.gatha(gatha).label()}"
  }
}
