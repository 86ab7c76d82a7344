import test_tabs { BrowserTab, css }
import server/scenarios { becomes_true, wait }
import ../share/dates { date }
import ./absences { Absence }
import ./main { play }
import ./people
import ./temple {
  BusyDay, add_note_to_jal, ask_for_rusi, assigned, assigning, busy_day, choosing, family_of,
  previewing, signed_in, ticking,
}

fn preview(tab: BrowserTab, first: Str, last: Str) {
  tab.type("First date", first)
  tab.type("Last date", last)
  tab.click("Preview the rota")
}

fn open_preview(busy: BusyDay, first: Str, last: Str) -> BrowserTab {
  tab = busy.temple.office.open_tab("/needed")
  preview(tab, first, last)
  tab
}

fn lines_in(tab: BrowserTab) -> List<Text> {
  tab.texts(css(".lines tbody td")).chunks(6).map(cells => cells.join("|"))
}

fn proposed_in(tab: BrowserTab) -> List<Text> { tab.texts(css(".lines tbody td:nth-child(5)")) }

fn four_requests() -> BusyDay {
  busy = busy_day()
  _ = ask_for_rusi(busy)
  busy
}

test "the office previews a rota from Needed, and saves it" with scenarios, test_tabs {
  play(() => {
    busy = four_requests()
    tab = busy.temple.office.open_tab("/needed")
    expect (tab.value("First date"), tab.value("Last date")) == ("2027-03-01", "2027-03-30")
    preview(tab, "2027-03-01", "2027-04-01")
    expect tab.texts(css(".loads tbody td")) == ["dastur", "0", "4", "kotwal", "0", "4"]
    expect assigned(busy.temple.office).is_empty()

    tab.set_network(each(:ok, :lost_reply(1)))
    tab.click("Save the rota")
    expect becomes_true(10s, () => tab.is_visible("8 prayers assigned, and 0 left flagged."))
    expect tab.is_visible("Every prayer in the next 30 days has a priest.")
    expect tab.value("Last date") == "2027-03-30"
    preview(tab, "2027-03-01", "2027-04-01")
    expect tab.is_visible("No prayer in these dates needs a priest.")
    expect tab.texts(css(".loads tbody td")) == ["dastur", "4", "4", "kotwal", "4", "4"]
    expect not tab.is_visible("Save the rota")
  })
}

test "in Needed, the rota's dates and the list each have their own heading"
    with scenarios, test_tabs {
  play(() => {
    tab = four_requests().temple.office.open_tab("/needed")
    expect tab.texts(css("main h2")) == ["Make a rota", "Prayers without a priest"]
    expect tab.count(css("section:first-of-type input[type=date]")) == 2
    expect tab.count(css("section:first-of-type table")) == 0
  })
}

test "the preview marks regular priests, says why one is missed, and picks out the flagged"
    with scenarios, test_tabs {
  play(() => {
    busy = four_requests()
    office = busy.temple.office
    office.send(choosing(family_of(busy.temple, "wadia"), busy.kotwal))
    office.send(choosing(family_of(busy.temple, "mistry"), busy.dastur))
    _ = office.send(Server.absences.add(busy.kotwal, date("2027-03-31"), none))
    tab = open_preview(busy, "2027-03-02", "2027-03-31")
    expect lines_in(tab) == [
      "Baj for Rusi|Tue 2 Mar|Havan|wadia|kotwal|Regular",
      "Baj for Dinshaw|Wed 31 Mar|Havan|mistry|dastur|Regular",
      "Baj for Jal|Wed 31 Mar|Havan|mistry|Stays flagged|dastur is busy",
      "Baj for Perin|Wed 31 Mar|Uzirin|wadia|dastur|kotwal is away",
    ]

    expect tab.texts(css(".verdict p")) == ["3 prayers will be assigned, and 1 will stay flagged."]
    tab.click("Only those left flagged")
    expect tab.texts(css(".lines .prayer-title")) == ["Baj for Jal"]
    tab.click("Save the rota")
    expect tab.is_visible("3 prayers assigned, and 1 left flagged.")

    office.send(Server.people.set_disabled(busy.kotwal, true))
    preview(tab, "2027-03-02", "2027-03-02")
    expect lines_in(tab) == ["Baj for Rusi|Tue 2 Mar|Havan|wadia|dastur|kotwal is off duty"]
  })
}

test "a preview and a refusal both give the first of off duty, away and busy that applies"
    with scenarios, test_tabs {
  play(() => {
    busy = busy_day()
    office = busy.temple.office
    office.send(choosing(family_of(busy.temple, "mistry"), busy.kotwal))
    busy.temple.assign(busy.dinshaw, "2027-03-01", busy.kotwal)
    signed_in("kotwal").send(ticking(busy.dinshaw, "2027-03-01"))
    (verdict, shown, refusal) = each(
      ("busy", "kotwal is busy", "kotwal already has a ceremony in Havan on Mon 1 Mar."),
      ("away", "kotwal is away", "kotwal is away on Mon 1 Mar."),
      ("off_duty", "kotwal is off duty", "That person isn't a serving priest."),
    )
    if verdict != "busy" {
      _ = office.send(Server.absences.add(busy.kotwal, date("2027-03-01"), none))
    }

    if verdict == "off_duty" { office.send(Server.people.set_disabled(busy.kotwal, true)) }

    tab = open_preview(busy, "2027-03-01", "2027-03-01")
    expect lines_in(tab)[0] == "Baj for Jal|Mon 1 Mar|Havan|mistry|dastur|{shown}"
    expect office.post_call(previewing("2027-03-01", "2027-03-01"))
      .contains("\"verdict\":\"{verdict}\"")
    expect office.send(assigning(busy.jal, "2027-03-01", busy.kotwal)) fails e
      and e.message == refusal
  })
}

test "a range that's refused gets its reason, and can be mended" with scenarios, test_tabs {
  play(() => {
    tab = open_preview(four_requests(), "2027-03-01", "2027-05-02")
    expect tab.is_visible("A rota can have up to 62 days, and this one has 63.")
    expect not tab.is_visible("Save the rota")
    preview(tab, "2027-03-05", "2027-03-04")
    expect tab.is_visible("A rota can't end before it begins.")
    preview(tab, "2027-03-01", "2027-05-01")
    preview(tab, "2027-03-01", "2027-03-02")
    tab.click("Save the rota")
    expect tab.is_visible("4 prayers assigned, and 0 left flagged.")
  })
}

const told_why = "Nothing was saved, since the rota now has other prayers, or other priests for them. This is the new one."

test "a preview that has changed isn't saved, whether or not the page has heard"
    with scenarios, test_tabs {
  play(() => {
    (busy, kotwal) = (four_requests(), signed_in("kotwal"))
    tab = open_preview(busy, "2027-03-01", "2027-04-01")
    has_heard = each(true, false)
    if not has_heard {
      tab.set_network(:late_request(2s))
      tab.click("Save the rota")
    }

    _ = kotwal.send(Server.absences.add(none, date("2027-03-02"), none))
    wait(20s)
    tab.set_network(:ok)
    if has_heard { tab.click("Save the rota") }
    expect tab.is_visible(told_why) and assigned(busy.temple.office).is_empty()
    expect proposed_in(tab)
      == ["dastur", "kotwal", "dastur", "dastur", "kotwal", "dastur", "kotwal", "kotwal"]

    add_note_to_jal(busy)
    wait(20s)
    tab.click("Save the rota")
    expect tab.is_visible("8 prayers assigned, and 0 left flagged.")
  })
}

test "a change that has been undone doesn't stop a rota" with scenarios, test_tabs {
  play(() => {
    (busy, kotwal, on) = (four_requests(), signed_in("kotwal"), date("2027-03-02"))
    tab = open_preview(busy, "2027-03-01", "2027-04-01")
    _ = kotwal.send(Server.absences.add(none, on, none))
    wait(20s)
    kotwal.send(Server.absences.remove(none, Absence { first: on, last: on }))
    wait(20s)
    tab.click("Save the rota")
    expect tab.is_visible("8 prayers assigned, and 0 left flagged.")
  })
}

test "a preview that's left open past dawn is refused, with the reason" with scenarios, test_tabs {
  play(() => {
    busy = four_requests()
    wait(15h + 20m)
    tab = signed_in("admin").open_tab("/needed")
    preview(tab, "2027-03-01", "2027-03-02")
    wait(10m)
    tab.click("Save the rota")
    expect tab.screen().contains("A rota can't begin before today, which is Tuesday 2 March 2027.")
    expect assigned(signed_in("admin")).is_empty()
  })
}
