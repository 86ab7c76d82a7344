pub fn date(text: Str) -> Date { Date.parse(text) else panic("that isn't a date") }

fn today_at(text: Str) -> Text { "{today(time.parse(text) else never)}" }

test "the diary turns to a new day at dawn in Mumbai" {
  expect today_at("2027-03-01T23:59:00+05:30") == "2027-03-01"
  expect today_at("2027-03-02T05:59:59+05:30") == "2027-03-01"
  expect today_at("2027-03-02T06:00:00+05:30") == "2027-03-02"
}

expect with_year(date("2027-03-01")) == "Mon 1 Mar 2027"
expect long(date("2028-12-31")) == "Sunday 31 December 2028"
