import ./dates { date }

fn counted_from(new_year: dates.DiaryDate) -> Version { Version { id: "", name: "", new_year } }

fn next(recurrence: Recurrence, from: Str, count: Int) -> List<Text> {
  recurrence.next_dates(counted_from(date("2026-08-15")), date(from), count).map(it => "{it}")
}

test "a monthly prayer comes every thirty days, and steps over the Gatha days" {
  expect next(:monthly(:bahman), "2027-06-12", 4)
    == ["2027-06-12", "2027-07-12", "2027-08-16", "2027-09-15"]
}

test "a yearly prayer comes a date earlier once a leap day has passed" {
  expect next(:yearly(MonthDay { mah: :meher, roj: :behram }), "2027-01-01", 3)
    == ["2027-03-02", "2028-03-01", "2029-03-01"]
  expect next(:on_gatha(:vahishtoisht), "2027-01-01", 2) == ["2027-08-14", "2028-08-13"]
}

test "any 365 days have a monthly prayer twelve times, and a yearly one once" (
  recurrence: Recurrence,
  new_year: dates.DiaryDate,
  from: dates.DiaryDate,
) {
  in_a_year = recurrence.next_dates(counted_from(new_year), from, 13)
    .count(it => time.days_between(from, it) < 365)
  expect in_a_year == (if recurrence is :monthly(_) { 12 } else { 1 })
}
