import ./dates { date }

fn shahenshahi(text: Str) -> Text { day_on(date("2026-08-15"), date(text)).label() }

const navroz = "Roj Hormazd, Mah Fravardin"

test "Parsi New Year comes a date earlier after each leap day, as it has in Mumbai" {
  expect shahenshahi(each("2000-08-21", "2019-08-17", "2020-08-16", "2023-08-16", "2024-08-15"))
    == navroz
  expect shahenshahi(each("2027-08-15", "2028-08-14")) == navroz
}

test "29 February is a day like any other" {
  expect shahenshahi("2028-02-28") == "Roj Rashne, Mah Meher"
  expect shahenshahi("2028-02-29") == "Roj Fravardin, Mah Meher"
  expect shahenshahi("2028-03-01") == "Roj Behram, Mah Meher"
}

test "2100 has no leap day, so the new year doesn't move" {
  expect shahenshahi(each("2099-07-28", "2100-07-28")) == navroz
}

test "the five Gatha days come between the last month and the new year" {
  expect date("2026-08-09").through(date("2026-08-15")).map(it => shahenshahi("{it}")) == [
    "Roj Aneran, Mah Aspandard",
    "Ahunavad Gatha",
    "Ushtavad Gatha",
    "Spentomad Gatha",
    "Vohukhshathra Gatha",
    "Vahishtoisht Gatha",
    navroz,
  ]
}
