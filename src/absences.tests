import test_tabs { css }
import server/scenarios
import ../share/dates { date }
import ./assignments
import ./duties
import ./main { play }
import ./people
import ./temple { busy_day, signed_in, ticking }

test "a priest who goes away is taken off those days only, and they're flagged"
    with scenarios, test_tabs {
  play(() => {
    busy = busy_day()
    for on in ["2027-03-01", "2027-03-31", "2027-04-30", "2027-05-30"] {
      busy.temple.assign(busy.dinshaw, on, busy.kotwal)
    }

    tab = signed_in("kotwal").open_tab("/duties")
    tab.type("First day away", "2027-03-31")
    tab.type("Last day, if it's more than one", "2027-04-30")
    tab.click("Add days away")
    expect tab.is_visible("The office will find another priest for 2 ceremonies.")
    expect tab.texts(css(".absences li > div")) == ["Wed 31 Mar to Fri 30 Apr 2027"]
    expect busy.mistry.open_tab("/requests/{busy.dinshaw}").texts(css(".badge"))[..4]
      == ["kotwal", "Needs a priest", "Needs a priest", "kotwal"]

    expect busy.temple.assign(busy.jal, "2027-04-30", busy.kotwal) fails e
      and e.message == "kotwal is away on Fri 30 Apr."
    tab.click("Remove Wed 31 Mar to Fri 30 Apr 2027")
    busy.temple.assign(busy.jal, "2027-04-30", busy.kotwal)
  })
}

test "a priest who's away isn't offered, or given a share of the day" with scenarios, test_tabs {
  play(() => {
    busy = busy_day()
    _ = busy.temple.office.send(Server.absences.add(busy.dastur, date("2027-03-01"), none))
    tab = busy.temple.office.open_tab("/diary")
    tab.click("Share out among free priests")
    expect tab.texts(css(".assign")) == ["kotwal", "Assign a priest", "kotwal"]
    tab.click("Assign a priest to Baj for Jal on Mon 1 Mar")
    expect tab.texts(css(".candidates :is(button, .badge)")) == ["Busy in this period", "Away"]
  })
}

type TimeOff = disabled | as_family | as_administrator

test "days away outlast being disabled, or having another role" with scenarios, test_tabs {
  play(() => {
    busy = busy_day()
    (office, id) = (busy.temple.office, busy.kotwal)
    _ = signed_in("kotwal").send(Server.absences.add(none, date("2027-03-29"), date("2027-04-02")))
    (leaving, returning) = match each(TimeOff.all) {
      :disabled => (Server.people.set_disabled(id, true), Server.people.set_disabled(id, false))
      :as_family => (Server.people.set_role(id, :family), Server.people.set_role(id, :priest))
      :as_administrator =>
        (Server.people.set_role(id, :administrator), Server.people.set_role(id, :priest))
    }

    office.send(leaving)
    offered = office.send(Server.assignments.candidates(date("2027-03-01"), :havan))
    expect offered.map(it => it.priest.name) == ["dastur"]
    expect office.send(Server.absences.list(id)) fails e and e.kind is :forbidden
    office.send(returning)

    expect busy.temple.assign(busy.dinshaw, "2027-03-31", id) fails e
      and e.message == "kotwal is away on Wed 31 Mar."
    _ = office.send(Server.assignments.fill_day(date("2027-03-31")))
    tab = signed_in("kotwal").open_tab("/duties?date=2027-03-31")
    expect tab.is_visible("No ceremonies on this day.")
    expect tab.texts(css(".absences li > div")) == ["Mon 29 Mar to Fri 2 Apr 2027"]

    tab.click("Remove Mon 29 Mar to Fri 2 Apr 2027")
    busy.temple.assign(busy.dinshaw, "2027-03-31", id, from: busy.dastur)
  })
}

test "days away that span years say so" with scenarios, test_tabs {
  play(() => {
    _ = busy_day()
    kotwal = signed_in("kotwal")
    for first in ["2027-03-01", "2032-03-01"] {
      _ = kotwal.send(Server.absences.add(none, date(first), date("2032-03-05")))
    }

    expect kotwal.open_tab("/duties").texts(css(".absences li > div"))
      == ["Mon 1 Mar 2027 to Fri 5 Mar 2032", "Mon 1 Mar to Fri 5 Mar 2032"]
  })
}

test "a priest who leaves at midday keeps what he has prayed" with scenarios {
  play(() => {
    (busy, kotwal) = (busy_day(), signed_in("kotwal"))
    for id in [busy.dinshaw, busy.perin] { busy.temple.assign(id, "2027-03-01", busy.kotwal) }
    kotwal.send(ticking(busy.dinshaw, "2027-03-01"))
    expect kotwal.send(Server.absences.add(none, date("2027-03-01"), none)) == 1
    expect kotwal.send(Server.duties.list(none, none)).prayers.map(it => it.in_memory_of)
      == ["Dinshaw"]
  })
}

test "days away have to make sense, and be one's own" with scenarios {
  play(() => {
    (busy, kotwal) = (busy_day(), signed_in("kotwal"))
    (past, future) = (date("2027-02-28"), date("2027-03-05"))
    expect kotwal.send(Server.absences.add(none, future, past)) fails e
      and e.message.contains("before the first")
    expect kotwal.send(Server.absences.add(none, past, none)) fails e
      and e.message.contains("passed")
    expect kotwal.send(Server.absences.add(busy.dastur, future, none)) fails e
      and e.kind is :forbidden
    expect kotwal.send(Server.absences.list(busy.dastur)) fails e and e.kind is :forbidden
    expect busy.mistry.send(Server.absences.add(none, future, none)) fails e
      and e.kind is :forbidden
  })
}

test "a priest can have 100 absences to come, whoever enters them" with scenarios {
  play(() => {
    (busy, kotwal, days) =
      (busy_day(), signed_in("kotwal"), dates.days_from(date("2027-03-02"), 101))
    for on in days[..100] { _ = kotwal.send(Server.absences.add(none, on, none)) }
    one_more = Server.absences.add(busy.kotwal, days[100], none)
    for client in [copy kotwal, copy busy.temple.office] {
      expect client.send(one_more) fails e
        and e.message == "Only 100 absences can be entered at a time."
    }

    kotwal.send(Server.absences.remove(none, Absence { first: days[0], last: days[0] }))
    _ = kotwal.send(one_more)
    expect kotwal.send(Server.absences.list(none)).map(it => it.first) == days[1..]
  })
}
