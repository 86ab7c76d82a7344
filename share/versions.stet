// A version of the calendar as the page has it, with its corrections. The page and the server both
// get a date's new year from here, so they agree about the dates before a correction too.
import time { Date }
import ./dates { DiaryDate }
import ./temple_year { Day }

// A new year that was later corrected. It still applies to the dates before `until`.
pub data Superseded { new_year: DiaryDate, until: Date }

// The new year that a date is counted from. `superseded` has the oldest first.
pub fn new_year_on(date: Date, latest: DiaryDate, superseded: [Superseded]) -> DiaryDate {
  superseded.first_where(it => date < it.until)?.new_year else latest
}

pub data Version {
  key id: Text,
  name: Text,
  new_year: DiaryDate,
  superseded: List<Superseded> = [],
}

pub fn Version.day_on(self, date: Date) -> Day {
  temple_year.day_on(new_year_on(date, @new_year, @superseded), date)
}

// The day that a date would have had, if the latest new year had been entered from the start.
pub fn Version.day_in_hindsight(self, date: Date) -> Day { temple_year.day_on(@new_year, date) }
