import test_tabs { BrowserTab, css }
import server/scenarios { becomes_true, day, wait }
import ../share/availability { Availability }
import ../share/dates { date }
import ./absences
import ./duties
import ./main { play }
import ./people
import ./prayers
import ./roles { Role }
import ./temple { ask, busy_day, id_of, signed_in, ticking }

test "the month counts each date's prayers, and those without a priest" with scenarios, test_tabs {
  play(() => {
    busy = busy_day()
    _ = ask(busy.mistry, busy.temple.details("Soli", :monthly(:behram)))
    busy.temple.assign(busy.perin, "2027-03-31", busy.kotwal)
    tab = busy.temple.office.open_tab("/")
    expect tab.count(css(".month > a")) == 35
    expect tab.texts(css(".month .count")) == ["3 of 3", "1 of 1", "2 of 3", "1 of 1"]
    expect tab.texts(css(".month small"))[..2] == ["Fravardin", "Behram"]

    tab.click("Wed 31 Mar: 3 prayers, 2 without a priest")
    expect tab.is_visible("Roj Fravardin, Mah Avan · Shahenshahi")
    expect tab.texts(css(".period h3")) == ["Havan Dawn to noon", "Uzirin Mid-afternoon to sunset"]
    expect tab.texts(css(".day .prayer-title"))
      == ["Baj for Dinshaw", "Baj for Jal", "Baj for Perin"]
    expect tab.texts(css(".assign")) == ["Assign a priest", "Assign a priest", "kotwal"]

    tab.click("Next month")
    expect tab.is_visible("April 2027") and tab.is_visible("Thursday 1 April 2027")
    tab.click("Fri 2 Apr: 0 prayers")
    expect tab.is_visible("No prayers fall on this day.")
  })
}

test "an administrator is offered only free priests, and the family sees the choice"
    with scenarios, test_tabs {
  play(() => {
    busy = busy_day()
    (tab, family) = (busy.temple.office.open_tab("/diary"), busy.mistry.open_tab("/prayers"))
    tab.click("Assign a priest to Baj for Dinshaw on Mon 1 Mar")
    tab.click("Assign dastur")
    expect becomes_true(15s, () => family.texts(css(".upcoming .badge"))[0] == "dastur")

    tab.click("Assign a priest to Baj for Jal on Mon 1 Mar")
    expect tab.texts(css(".candidates small")) == ["0 ceremonies that day", "1 ceremony that day"]
    expect tab.texts(css(".candidates :is(button, .badge)")) == ["Assign", "Busy in this period"]
    tab.click("Assign kotwal")
    tab.click("Change dastur for Baj for Dinshaw on Mon 1 Mar")
    tab.click("Take dastur off")
    expect tab.texts(css(".assign")) == ["Assign a priest", "kotwal", "Assign a priest"]
  })
}

test "priests are offered by whether they're free, then by their day's load, and then by name"
    with scenarios, test_tabs {
  play(() => {
    busy = busy_day()
    office = busy.temple.office
    for name in ["Antia", "bharucha", "Zaiwalla"] {
      office.send(Server.people.invite(name, "{name.lower_ascii()}@example.com", :priest))
    }

    _ = office.send(Server.absences.add(id_of(office, "antia"), date("2027-03-01"), none))
    busy.temple.assign(busy.dinshaw, "2027-03-01", busy.kotwal)
    busy.temple.assign(busy.perin, "2027-03-01", busy.dastur)
    tab = office.open_tab("/diary")
    tab.click("Assign a priest to Baj for Jal on Mon 1 Mar")
    expect tab.texts(css(".candidates li > div")) == [
      "Zaiwalla 0 ceremonies that day", "bharucha 0 ceremonies that day",
      "dastur 1 ceremony that day", "kotwal 1 ceremony that day", "Antia 0 ceremonies that day",
    ]
    expect tab.texts(css(".candidates :is(button, .badge)"))
      == ["Assign", "Assign", "Assign", "Busy in this period", "Away"]

    name = each("Zaiwalla", "bharucha", "dastur")
    tab.click("Assign {name}")
    expect tab.texts(css(".assign")) == ["kotwal", name, "dastur"]
  })
}

test "an administrator whose choice is overtaken is told why" with scenarios, test_tabs {
  play(() => {
    busy = busy_day()
    tab = busy.temple.office.open_tab("/diary")
    tab.click("Assign a priest to Baj for Dinshaw on Mon 1 Mar")
    tab.set_network(:late_request(2s))
    tab.click("Assign kotwal")
    busy.temple.assign(busy.jal, "2027-03-01", busy.kotwal)
    refusal = "kotwal already has a ceremony in Havan on Mon 1 Mar."
    expect becomes_true(10s, () => tab.screen().contains(refusal))
  })
}

test "a day that has passed shows what happened, and offers no change of priest"
    with scenarios, test_tabs {
  play(() => {
    busy = busy_day()
    busy.temple.assign(busy.jal, "2027-03-01", busy.kotwal)
    wait(day)
    tab = signed_in("admin").open_tab("/diary?date=2027-03-01")
    expect tab.texts(css(".day .badge")) == ["Had no priest", "kotwal", "Had no priest"]
    expect tab.count(css(".assign")) == 0
  })
}

test "a day is shared out evenly, and what nobody is free for stays flagged"
    with scenarios, test_tabs {
  play(() => {
    busy = busy_day()
    for name in ["Soli", "Roshan"] {
      _ = ask(busy.mistry, busy.temple.details(name, geh: :ushahin))
    }

    _ = ask(busy.mistry, busy.temple.details("Homi"))
    busy.temple.assign(busy.jal, "2027-03-01", busy.dastur)
    tab = busy.temple.office.open_tab("/diary")
    tab.click("Share out among free priests")
    expect tab.is_visible("4 prayers assigned. 1 couldn't be, for want of a free priest.")
    expect tab.texts(css(".assign"))
      == ["kotwal", "dastur", "Assign a priest", "dastur", "kotwal", "dastur"]
  })
}

test "a priest can have a prayer for a year, apart from where he's busy or it's taken"
    with scenarios, test_tabs {
  play(() => {
    busy = busy_day()
    busy.temple.assign(busy.jal, "2027-03-31", busy.kotwal)
    busy.temple.assign(busy.dinshaw, "2027-04-30", busy.dastur)
    tab = busy.temple.office.open_tab("/diary")
    give_dinshaws_for_a_year(tab, "kotwal")
    expect tab.is_visible("11 prayers assigned. kotwal isn't free for 1 other.")
    expect busy.mistry.open_tab("/requests/{busy.dinshaw}").texts(css(".badge"))
      == ["kotwal", "Needs a priest", "dastur"] + List.filled(9, Text("kotwal"))
  })
}

test "assigning for a year reaches the same day next year, and a family's list stops short of it"
    with scenarios, test_tabs {
  play(() => {
    busy = busy_day()
    tab = busy.temple.office.open_tab("/diary")
    give_dinshaws_for_a_year(tab, "kotwal")
    expect tab.is_visible("13 prayers assigned.")
    last = signed_in("kotwal").send(Server.duties.list(none, date("2028-02-29")))
    expect last.prayers.map(it => it.in_memory_of) == ["Dinshaw"] and last.next is none

    theirs = busy.mistry.send(Server.prayers.upcoming())
    expect theirs.size == 24 and theirs.last()?.date == date("2028-01-30")
  })
}

// `tab` is at the diary for 1 March.
fn give_dinshaws_for_a_year(tab: BrowserTab, priest: Str) {
  tab.click("Assign a priest to Baj for Dinshaw on Mon 1 Mar")
  tab.click("Also give him this prayer for the next year, wherever it has no priest and he's free")
  tab.click("Assign {priest}")
}

test "the office is told which priest isn't free for the year, and when nobody is free for a day"
    with scenarios, test_tabs {
  play(() => {
    busy = busy_day()
    office = copy busy.temple.office
    _ = office.send(Server.absences.add(busy.kotwal, date("2027-03-31"), none))
    tab = office.open_tab("/diary")
    give_dinshaws_for_a_year(tab, "kotwal")
    expect tab.is_visible("12 prayers assigned. kotwal isn't free for 1 other.")
    expect tab.is_visible("Wed 31 Mar: 3 prayers, 3 without a priest")

    _ = office.send(Server.absences.add(busy.dastur, date("2027-03-01"), none))
    tab.click("Share out among free priests")
    expect tab.is_visible("1 prayer assigned. 1 couldn't be, for want of a free priest.")
  })
}

test "the office sees what still needs a priest, soonest first, and clears it"
    with scenarios, test_tabs {
  play(() => {
    busy = busy_day()
    _ = ask(busy.mistry, busy.temple.details("Seventh day", :monthly(:ashishvangh)))
    _ = ask(busy.mistry, busy.temple.details("Eighth day", :monthly(:ashtad)))
    _ = ask(busy.mistry, busy.temple.details("Thirtieth day", :monthly(:rashne)))
    busy.temple.assign(busy.jal, "2027-03-01", busy.kotwal)
    tab = busy.temple.office.open_tab("/diary")
    expect tab.texts(css(".stats dd")) == [
      "3 prayers", "2 without a priest", "4 prayers", "3 without a priest", "6 prayers",
      "5 without a priest",
    ]

    tab.click("Needed")
    expect tab.texts(css(`td a[href^="/diary"]`))
      == ["Mon 1 Mar", "Mon 1 Mar", "Sun 7 Mar", "Mon 8 Mar", "Tue 30 Mar"]
    tab.click("Assign a priest to Baj for Perin on Mon 1 Mar")
    tab.click("Assign kotwal")
    expect tab.texts(css("td .prayer-title"))
      == ["Baj for Dinshaw", "Baj for Seventh day", "Baj for Eighth day", "Baj for Thirtieth day"]
  })
}

test "Needed and its rota end on the thirtieth day" with scenarios, test_tabs {
  play(() => {
    _ = busy_day()
    (days_later, listed, last) =
      each((0, "Mon 1 Mar", "2027-03-30"), (1, "Wed 31 Mar", "2027-03-31"))
    wait(days_later * day)
    tab = signed_in("admin").open_tab("/needed")
    expect tab.texts(css(`td a[href^="/diary"]`)) == [listed, listed, listed]
    expect tab.value("Last date") == last
  })
}

test "the office puts right the ticks of a priest who no longer serves" with scenarios, test_tabs {
  play(() => {
    (busy, kotwal) = (busy_day(), signed_in("kotwal"))
    for id in [busy.dinshaw, busy.perin] { busy.temple.assign(id, "2027-03-01", busy.kotwal) }
    kotwal.send(ticking(busy.perin, "2027-03-01"))
    wait(day)
    (office, new_role) =
      (signed_in("admin"), each(none, some(Role.family), some(Role.administrator)))
    match new_role {
      some(role) => office.send(Server.people.set_role(busy.kotwal, role))
      none => office.send(Server.people.set_disabled(busy.kotwal, true))
    }

    tab = office.open_tab("/diary?date=2027-03-01")
    tab.click("Prayed: Baj for Dinshaw")
    tab.click("Prayed: Baj for Perin")
    if new_role is some(:family) {
      expect kotwal.send(Server.duties.list(none, none)) fails e and e.kind is :forbidden
      for call in [
        ticking(busy.dinshaw, "2027-03-01", is_prayed: false),
        ticking(busy.perin, "2027-03-01"),
      ] {
        expect kotwal.send(call) fails e and e.kind is :not_found
      }
    }

    expect tab.texts(css(".day .badge")) == ["Prayed by kotwal", "Had no priest", "kotwal"]
    expect tab.count(css(".day input")) == 2
    for (family, id, status) in [
      ("mistry", busy.dinshaw, "Prayed by kotwal"),
      ("wadia", busy.perin, "kotwal"),
    ] {
      expect signed_in(family)
          .open_tab("/requests/{id}")
          .texts(css(`[aria-label="Earlier"] .badge`))
        == [status]
    }
  })
}

type Job = kotwal_for_a_year | dastur_for_a_year | share_out

test "whoever is away or busy, the office is told truly how many are left, and why"
    with scenarios, test_tabs {
  set_time_limit(2m)
  play(() => {
    (busy, job) = (busy_day(), each(Job.all))
    (office, soli) = (copy busy.temple.office, ask(busy.mistry, busy.temple.details("Soli")))

    // These are Kotwal's and Dastur's in Havan on 31 March, and the other way round on 30 April.
    while_serving = [Availability.free, :busy, :away]
    states = [each(while_serving), each(while_serving)]
    for i, (priest, other_prayer) in [(busy.kotwal, busy.jal), (busy.dastur, soli)] {
      for (on, state) in [("2027-03-31", states[i]), ("2027-04-30", states[1 - i])] {
        if state is :away { _ = office.send(Server.absences.add(priest, date(on), none)) }
        if state is :busy { busy.temple.assign(other_prayer, on, priest) }
      }
    }

    tab = office.open_tab(if job is :share_out { "/diary?date=2027-03-31" } else { "/diary" })
    (free, away) = (states.count(it => it is :free), states.count(it => it is :away))
    if job is :share_out {
      // Havan has three prayers for two priests. Perin's is left too if both are away.
      (assigned, left) = if away == 2 { (0, 4) } else { (free + 1, away + 1) }
      tab.click("Share out among free priests")
      expect tab.is_visible(
        "{assigned.with_noun("prayer", "prayers")} assigned. {left} couldn't be, for want of a free priest."
      )
    } else {
      name = if job is :kotwal_for_a_year { "kotwal" } else { "dastur" }
      give_dinshaws_for_a_year(tab, name)
      expect tab.is_visible(match free {
        0 => "11 prayers assigned. {name} isn't free for 2 others."
        1 => "12 prayers assigned. {name} isn't free for 1 other."
        else => "13 prayers assigned."
      })
    }
  })
}
