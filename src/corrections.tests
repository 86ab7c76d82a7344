import test_tabs { BrowserTab, css }
import server/scenarios { day, wait }
import ../share/dates { date }
import ../share/temple_year { MonthDay }
import ./main { play }
import ./request_pages
import ./requests { Details }
import ./temple {
  BusyDay, Temple, ask, busy_day, changing, correcting, invited, joined, open_temple, signed_in,
  ticking,
}

fn correct_to(busy: BusyDay, new_year: Str, from: Str = "2026-08-15") {
  _ = busy.temple.office.send(correcting(busy.temple.shahenshahi, "Shahenshahi", from, new_year))
}

// Each earlier date of a request and its next two, with their priests.
fn diary_of(busy: BusyDay, id: Str) -> List<Text> {
  page = busy.temple.office.send(Server.request_pages.one(id))
  (page.earlier + page.upcoming[..2]).map(it => "{it.date} {it.priest?.name else "flagged"}")
}

test "a corrected new year moves that calendar's coming prayers, and not its past" with scenarios {
  play(() => {
    busy = busy_day()
    kadmi =
      ask(busy.mistry, Details { ..busy.temple.details("Soli"), calendar_id: busy.temple.kadmi })
    for on in ["2027-03-01", "2027-03-31"] { busy.temple.assign(busy.dinshaw, on, busy.kotwal) }
    busy.temple.assign(kadmi, "2027-03-31", busy.dastur)
    wait(3 * day)

    correct_to(busy, "2026-08-16")
    expect diary_of(busy, busy.dinshaw)
      == ["2027-03-01 kotwal", "2027-04-01 flagged", "2027-05-01 flagged"]
    expect diary_of(busy, busy.jal)[0] == "2027-03-01 flagged"
    expect diary_of(busy, kadmi)[1] == "2027-03-31 dastur"
  })
}

test "entering another year's new year moves nothing" with scenarios {
  play(() => {
    busy = busy_day()
    busy.temple.assign(busy.dinshaw, "2027-03-31", busy.kotwal)
    correct_to(busy, "2028-08-14")
    expect diary_of(busy, busy.dinshaw) == ["2027-03-01 flagged", "2027-03-31 kotwal"]
  })
}

test "a correction leaves today alone once its prayers have begun" with scenarios {
  play(() => {
    busy = busy_day()
    for id in [busy.dinshaw, busy.perin] { busy.temple.assign(id, "2027-03-01", busy.kotwal) }
    signed_in("kotwal").send(ticking(busy.dinshaw, "2027-03-01"))
    correct_to(busy, "2026-08-14")
    expect diary_of(busy, busy.perin) == ["2027-03-01 kotwal", "2027-03-30 flagged"]
    expect correct_to(busy, "2026-08-13") fails e and e.code == "changed_elsewhere"
  })
}

// The new year is a day later from tomorrow on, and the tick that held today back has been undone.
fn corrected_from_tomorrow() -> BusyDay {
  busy = busy_day()
  busy.temple.assign(busy.dinshaw, "2027-03-01", busy.kotwal)
  busy.temple.office.send(ticking(busy.dinshaw, "2027-03-01"))
  correct_to(busy, "2026-08-16")
  busy.temple.office.send(ticking(busy.dinshaw, "2027-03-01", is_prayed: false))
  busy
}

test "a correction holds from today, even if an earlier one was to start tomorrow" with scenarios {
  play(() => {
    busy = corrected_from_tomorrow()
    correct_to(busy, "2026-08-20", from: "2026-08-16")
    expect diary_of(busy, busy.dinshaw) == ["2027-03-06 flagged", "2027-04-05 flagged"]
  })
}

test "undoing a correction that hasn't started moves nothing into the past" with scenarios {
  play(() => {
    busy = corrected_from_tomorrow()
    asking = Server.corrections.effect(busy.temple.shahenshahi, date("2026-08-15"))
    expect busy.temple.office.send(asking)
      == Effect { days_later: -1, released: 0, missed: [], repeated: [] }
    correct_to(busy, "2026-08-15", from: "2026-08-16")
    expect diary_of(busy, busy.dinshaw) == ["2027-03-01 kotwal", "2027-03-31 flagged"]
  })
}

test "saving the same new year again doesn't bring a correction forward" with scenarios {
  play(() => {
    busy = corrected_from_tomorrow()
    correct_to(busy, each("2026-08-16", "2028-08-15"), from: "2026-08-16")
    expect diary_of(busy, busy.dinshaw) == ["2027-03-01 kotwal", "2027-03-02 flagged"]
  })
}

test "the office is told what a correction will do before it saves" with scenarios, test_tabs {
  play(() => {
    busy = busy_day()
    _ = ask(busy.mistry, busy.temple.details("Tomorrow", :monthly(:behram)))
    for on in ["2027-03-01", "2027-03-31"] { busy.temple.assign(busy.dinshaw, on, busy.kotwal) }
    tab = busy.temple.office.open_tab("/calendars")
    tab.click("Correct Shahenshahi")
    expect tab.is_visible("No prayer will move.")
    tab.type("Date of a new year", "2028-08-13")
    expect tab.has_text(
      css("dialog"),
      "will move 1 day earlier. 2 prayers will need a priest again.",
    )
    expect tab.texts(css(".missed li")) == [
      "Baj for Dinshaw, Mon 1 Mar (mistry)",
      "Baj for Jal, Mon 1 Mar (mistry)",
      "Baj for Perin, Mon 1 Mar (wadia)",
    ]

    tab.click("Save")
    expect tab.is_visible("Today is Roj Behram, Mah Meher")
  })
}

fn missed_by(busy: BusyDay, new_year: Str) -> List<Text> {
  asking = Server.corrections.effect(busy.temple.shahenshahi, date(new_year))
  busy.temple.office.send(asking).missed.map(it => "{it.date} {it.in_memory_of}")
}

test "a correction of a whole month skips a yearly prayer, and not a monthly one" with scenarios {
  play(() => {
    busy = busy_day()
    yearly = busy.temple.details("Soli", :yearly(MonthDay { mah: :meher, roj: :behram }))
    _ = ask(busy.mistry, yearly)
    busy.temple.assign(busy.dinshaw, "2027-03-01", busy.kotwal)

    expect missed_by(busy, "2026-07-16") == ["2027-03-02 Soli"]
    correct_to(busy, "2026-07-16")
    expect diary_of(busy, busy.dinshaw) == ["2027-03-01 kotwal", "2027-03-31 flagged"]
  })
}

test "taking back a mistaken correction doesn't skip the prayers that it repeated" with scenarios {
  play(() => {
    busy = busy_day()
    wait(2 * day)
    correct_to(busy, "2026-08-18")
    expect diary_of(busy, busy.jal)[..2] == ["2027-03-01 flagged", "2027-03-04 flagged"]
    expect missed_by(busy, each("2026-08-15", "2026-08-16")).is_empty()
  })
}

test "the office is told of a prayer that would move to before its request starts" with scenarios {
  play(() => {
    // Today's was prayed by the Kadmi calendar, so the Shahenshahi request starts tomorrow.
    busy = busy_day()
    kadmi = Details { ..busy.temple.details("Soli"), calendar_id: busy.temple.kadmi }
    id = ask(busy.mistry, kadmi)
    busy.temple.assign(id, "2027-03-01", busy.kotwal)
    busy.temple.office.send(ticking(id, "2027-03-01"))
    _ = busy.mistry.send(changing(id, kadmi, busy.temple.details("Soli", :monthly(:behram))))

    expect missed_by(busy, "2026-08-14")
      == ["2027-03-01 Dinshaw", "2027-03-01 Jal", "2027-03-01 Perin", "2027-03-02 Soli"]
  })
}

fn yearly_baj(temple: Temple, name: Str) -> Details {
  temple.details(name, :yearly(MonthDay { mah: :meher, roj: :fravardin }), :rapithwin)
}

// It's 2 March. Yesterday Soli's yearly Baj was prayed, and Dinshaw's monthly one had no priest.
// Homi's is for the same day as Soli's, but was only asked for today. Also returns Soli's id.
fn day_after_soli() -> (Temple, Text) {
  (temple, mistry, (kotwal, kotwal_id)) =
    (open_temple(), joined("mistry"), invited("kotwal", :priest))
  _ = ask(mistry, temple.details("Dinshaw"))
  soli = ask(mistry, yearly_baj(temple, "Soli"))
  temple.assign(soli, "2027-03-01", kotwal_id)
  kotwal.send(ticking(soli, "2027-03-01"))
  wait(day)
  _ = ask(mistry, yearly_baj(temple, "Homi"))
  (temple, soli)
}

fn preview(temple: Temple, new_year: Str) -> BrowserTab {
  tab = temple.office.open_tab("/calendars")
  tab.click("Correct Shahenshahi")
  tab.type("Date of a new year", new_year)
  tab
}

test "the office is told which prayers will come round again, and they do"
    with scenarios, test_tabs {
  play(() => {
    tab = preview(day_after_soli().0, "2026-08-17")
    expect tab.texts(css(".repeated li")) == [
      "Baj for Dinshaw (mistry): Mon 1 Mar, not ticked off, again on Wed 3 Mar",
      "Baj for Soli (mistry): Mon 1 Mar, prayed, again on Wed 3 Mar",
    ]
    expect tab.count(css(".missed li")) == 0

    tab.click("Save")
    tab.visit("/diary?date=2027-03-03")
    expect tab.texts(css(".prayer-title")) == ["Baj for Dinshaw", "Baj for Soli", "Baj for Homi"]
    expect tab.count(css(".assign.flagged")) == 3
    tab.visit("/diary?date=2027-03-01")
    expect tab.texts(css(".prayer-title")) == ["Baj for Dinshaw", "Baj for Soli"]
    expect tab.texts(css(".day .badge")) == ["Had no priest", "Prayed by kotwal"]
  })
}

test "only a date that's new to its request counts as coming round again"
    with scenarios, test_tabs {
  play(() => {
    tab = preview(day_after_soli().0, "2026-09-14")
    expect tab.texts(css(".repeated li"))
      == ["Baj for Soli (mistry): Mon 1 Mar, prayed, again on Wed 31 Mar"]

    for (new_year, said) in [
      ("2026-08-13", "2 days earlier"),
      ("2027-08-15", "No prayer will move"),
    ] {
      tab.type("Date of a new year", new_year)
      expect tab.has_text(css("dialog"), said) and not tab.has_text(css("dialog"), "round again")
      expect tab.count(css(".repeated li")) == 0
    }
  })
}

test "a prayer that comes round with new words says what it was before" with scenarios, test_tabs {
  play(() => {
    (temple, soli) = day_after_soli()
    _ = temple.office.send(changing(soli, yearly_baj(temple, "Soli"), yearly_baj(temple, "Jal")))
    expect preview(temple, "2026-09-14").texts(css(".repeated li"))
      == ["Baj for Jal (mistry): Mon 1 Mar as Baj for Soli, prayed, again on Wed 31 Mar"]
  })
}

test "after a correction, each screen still gives an earlier date the day that it had"
    with scenarios, test_tabs {
  play(() => {
    busy = busy_day()
    wait(2 * day)
    correct_to(busy, "2026-08-16")

    office = signed_in("admin").open_tab("/diary?date=2027-03-01")
    expect office.texts(css(".month small"))[..4] == ["Fravardin", "Behram", "Behram", "Ram"]
    priest = signed_in("kotwal").open_tab("/duties?date=2027-03-01")
    for tab in [office, priest] {
      expect tab.is_visible("Roj Fravardin, Mah Meher · Shahenshahi")
    }
  })
}

test "a correction that starts tomorrow leaves today's day alone on each screen"
    with scenarios, test_tabs {
  play(() => {
    busy = busy_day()
    busy.temple.assign(busy.dinshaw, "2027-03-01", busy.kotwal)
    signed_in("kotwal").send(ticking(busy.dinshaw, "2027-03-01"))
    correct_to(busy, "2026-08-04")

    expect busy.temple.office.open_tab("/calendars").is_visible("Today is Roj Fravardin, Mah Meher")
    tab = busy.mistry.open_tab("/prayers")
    expect tab.texts(css("aside li"))[2] == "Roj Fravardin, Mah Meher Shahenshahi"
    tab.visit("/requests/{busy.jal}/edit")
    expect tab.is_visible("Today is Roj Fravardin, Mah Meher")
    expect tab.texts(css(".preview li"))[..2] == ["Monday 1 March 2027", "Saturday 20 March 2027"]
  })
}

test "the day of a passing is found by the corrected new year" with scenarios, test_tabs {
  play(() => {
    busy = busy_day()
    correct_to(busy, "2026-08-16")
    tab = busy.mistry.open_tab("/requests/{busy.jal}/edit")
    tab.click("Find the day from an ordinary date")
    tab.type("Date of passing", "2026-08-16")
    expect tab.is_visible("That was Roj Hormazd, Mah Fravardin by the Shahenshahi calendar.")
  })
}

test "only a calendar that nobody has used can be removed" with scenarios, test_tabs {
  play(() => {
    tab = busy_day().temple.office.open_tab("/calendars")
    for name in ["Kadmi", "Shahenshahi"] {
      tab.click("Remove {name}")
      tab.click("Remove the calendar")
    }

    expect tab.screen()
      .contains("Families have asked for prayers by Shahenshahi, so it has to stay.")
    expect tab.texts(css(".calendar h2")) == ["Shahenshahi"]
  })
}
