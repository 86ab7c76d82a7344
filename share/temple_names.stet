// The names of the temple's days, months, prayer periods and ceremonies, as Parsis in Mumbai spell
// them. The days and months are in order, which the calendar's arithmetic relies on.

// A day of the month.
pub table Roj  | label: Str {
  hormazd      | "Hormazd"
  bahman       | "Bahman"
  ardibehesht  | "Ardibehesht"
  shehrevar    | "Shehrevar"
  aspandard    | "Aspandard"
  khordad      | "Khordad"
  amardad      | "Amardad"
  dae_pa_adar  | "Dae-pa-Adar"
  adar         | "Adar"
  avan         | "Avan"
  khorshed     | "Khorshed"
  mohor        | "Mohor"
  tir          | "Tir"
  gosh         | "Gosh"
  dae_pa_meher | "Dae-pa-Meher"
  meher        | "Meher"
  srosh        | "Srosh"
  rashne       | "Rashne"
  fravardin    | "Fravardin"
  behram       | "Behram"
  ram          | "Ram"
  govad        | "Govad"
  dae_pa_din   | "Dae-pa-Din"
  din          | "Din"
  ashishvangh  | "Ashishvangh"
  ashtad       | "Ashtad"
  asman        | "Asman"
  zamyad       | "Zamyad"
  mareshpand   | "Mareshpand"
  aneran       | "Aneran"
}

// A month.
pub table Mah | label: Str {
  fravardin   | "Fravardin"
  ardibehesht | "Ardibehesht"
  khordad     | "Khordad"
  tir         | "Tir"
  amardad     | "Amardad"
  shehrevar   | "Shehrevar"
  meher       | "Meher"
  avan        | "Avan"
  adar        | "Adar"
  dae         | "Dae"
  bahman      | "Bahman"
  aspandard   | "Aspandard"
}

// One of the five days that follow the last month.
pub table Gatha | label: Str {
  ahunavad      | "Ahunavad"
  ushtavad      | "Ushtavad"
  spentomad     | "Spentomad"
  vohukhshathra | "Vohukhshathra"
  vahishtoisht  | "Vahishtoisht"
}

// One of the day's five prayer periods. The day begins at dawn.
pub table Geh  | label: Str     | hours: Str {
  havan        | "Havan"        | "Dawn to noon"
  rapithwin    | "Rapithwin"    | "Noon to mid-afternoon"
  uzirin       | "Uzirin"       | "Mid-afternoon to sunset"
  aiwisruthrem | "Aiwisruthrem" | "Sunset to midnight"
  ushahin      | "Ushahin"      | "Midnight to dawn"
}

pub table Ceremony | label: Str {
  afringan         | "Afringan"
  farokhshi        | "Farokhshi"
  baj              | "Baj"
  satum            | "Satum"
  jashan           | "Jashan"
  machi            | "Machi"
}
