import test_tabs { css }
import server/scenarios { day, kill, start, wait }
import ../share/temple_year { MonthDay }
import ./main { play }
import ./people
import ./requests { Details }
import ./temple { ask, assigning, invited, joined, open_temple, signed_in }

test "a family sees its own prayers in order, each with its priest or its flag"
    with scenarios, test_tabs {
  play(() => {
    (temple, mistry, (_, kotwal)) = (open_temple(), joined("mistry"), invited("kotwal", :priest))
    yearly = temple.details("Perin", :yearly(MonthDay { mah: :adar, roj: :fravardin }), :ushahin)
    _ = ask(mistry, Details { ..yearly, calendar_id: temple.kadmi })
    dinshaw = ask(mistry, temple.details("Dinshaw"))
    _ = ask(joined("wadia"), temple.details("Jal"))
    temple.assign(dinshaw, "2027-03-31", kotwal)

    tab = mistry.open_tab("/")
    expect tab.is_visible("Your next prayer is today")
    expect tab.texts(css(".upcoming time"))[..4]
      == ["Mon 1 Mar 2027", "Wed 31 Mar 2027", "Wed 31 Mar 2027", "Fri 30 Apr 2027"]
    expect tab.texts(css(".upcoming a"))[..3]
      == ["Baj for Dinshaw", "Baj for Dinshaw", "Baj for Perin"]
    expect tab.texts(css(".upcoming .badge"))[..3] == ["Needs a priest", "kotwal", "Needs a priest"]
    expect tab.is_visible("Ushahin · After midnight, early on Thu 1 Apr")
    expect tab.is_visible("Roj Fravardin, Mah Adar · Kadmi")

    tab.click("Show all 13 in the coming year")
    expect tab.count(css(".upcoming li")) == 13 and not tab.screen().contains("Jal")
    expect tab.texts(css(".requests a")) == ["Baj for Perin", "Baj for Dinshaw"]
  })
}

test "a yearly prayer's dates cross a leap day exactly" with scenarios, test_tabs {
  play(() => {
    (temple, mistry) = (open_temple(), joined("mistry"))
    id = ask(mistry, temple.details("Dinshaw", :yearly(MonthDay { mah: :meher, roj: :fravardin })))
    expect mistry.open_tab("/requests/{id}").texts(css("time")) == [
      "Mon 1 Mar 2027", "Tue 29 Feb 2028", "Wed 28 Feb 2029", "Thu 28 Feb 2030", "Fri 28 Feb 2031",
    ]
  })
}

test "a prayer that never got a priest keeps its date, even once its request is stopped"
    with scenarios, test_tabs {
  play(() => {
    id = ask(joined("mistry"), open_temple().details("Dinshaw"))
    wait(2 * day)
    kill()
    start([])
    tab = signed_in("mistry").open_tab("/")
    expect tab.is_visible("Your next prayer is in 28 days")

    tab.visit("/requests/{id}")
    tab.click("Stop")
    tab.click("Stop the prayer")
    expect tab.texts(css("time")) == ["Mon 1 Mar 2027"] and tab.is_visible("Had no priest")
    tab.click("My prayers")
    expect tab.count(css(".upcoming li")) == 0 and tab.is_visible("Stopped requests")
  })
}

test "the prayers of a priest who leaves are flagged again, on the same dates" with scenarios {
  play(() => {
    (temple, mistry, (_, kotwal)) = (open_temple(), joined("mistry"), invited("kotwal", :priest))
    id = ask(mistry, temple.details("Dinshaw"))
    before = mistry.send(Server.prayers.upcoming())
    temple.assign(id, "2027-03-31", kotwal)
    expect mistry.send(Server.prayers.upcoming()) != before

    temple.office.send(
      each(Server.people.set_disabled(kotwal, true), Server.people.set_role(kotwal, :family))
    )
    expect mistry.send(Server.prayers.upcoming()) == before
    expect temple.office.send(assigning(id, "2027-03-31", kotwal)) fails e and e.kind is :invalid
  })
}

test "a request's earlier dates are listed latest first, back to when it was made"
    with scenarios, test_tabs {
  play(() => {
    id = ask(joined("mistry"), open_temple().details("Dinshaw"))
    wait(31 * day)
    tab = signed_in("mistry").open_tab("/requests/{id}")
    expect tab.texts(css("[aria-label=Earlier] time")) == ["Wed 31 Mar 2027", "Mon 1 Mar 2027"]
  })
}

test "on the first day, each screen says what's missing" with scenarios, test_tabs {
  play(() => {
    (office, family) = (signed_in("admin").open_tab("/"), joined("mistry").open_tab("/"))
    expect office.is_visible("enter each calendar's new year")
    office.click("Needed")
    expect office.is_visible("Every prayer in the next 30 days has a priest.")
    office.click("Requests")
    expect office.is_visible("No family has asked for a prayer yet.")

    expect family.is_visible("You have none at the moment.")
    family.click("Ask for a prayer")
    expect family.has_text(css("main"), "has to enter its calendars")
  })
}
