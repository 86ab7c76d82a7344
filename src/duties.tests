import test_tabs { css }
import server/scenarios { becomes_true, day, hour, wait }
import ./main { play }
import ./people
import ./temple { ask, busy_day, signed_in, stop_request, ticking }

test "a priest sees his own ceremonies by period, and nobody else's" with scenarios, test_tabs {
  play(() => {
    busy = busy_day()
    soli = ask(busy.mistry, busy.temple.details("Soli", geh: :rapithwin))
    for id in [busy.perin, soli, busy.dinshaw] { busy.temple.assign(id, "2027-03-01", busy.kotwal) }
    busy.temple.assign(busy.jal, "2027-03-01", busy.dastur)
    busy.temple.assign(busy.jal, "2027-03-31", busy.kotwal)

    tab = signed_in("kotwal").open_tab("/")
    expect tab.texts(css(".prayer-title")) == ["Baj for Dinshaw", "Baj for Soli", "Baj for Perin"]
    expect tab.is_visible("Mon 1 Mar: 3 ceremonies") and tab.is_visible("Tue 2 Mar: 0 ceremonies")
    expect tab.texts(css(".dots")).filter(it => not it.is_empty()) == ["•••"]
    tab.click("Wednesday 31 March 2027")
    expect tab.texts(css(".prayer-title")) == ["Baj for Jal"] and tab.count(css(".prayed")) == 0
    tab.click("Next week")
    expect tab.is_visible("Wednesday 7 April 2027") and tab.is_visible("No ceremonies on this day.")
  })
}

test "a priest's list still has the night's Ushahin after midnight" with scenarios {
  play(() => {
    busy = busy_day()
    soli = ask(busy.mistry, busy.temple.details("Soli", geh: :ushahin))
    busy.temple.assign(soli, "2027-03-01", busy.kotwal)
    wait(15 * hour)
    expect signed_in("kotwal").send(Server.duties.list(none, none)).prayers.size == 1
    wait(hour)
    expect signed_in("kotwal").send(Server.duties.list(none, none)).prayers.is_empty()
  })
}

test "a ceremony that's ticked off stays on record, even if its request stops that day"
    with scenarios, test_tabs {
  play(() => {
    busy = busy_day()
    busy.temple.assign(busy.dinshaw, "2027-03-01", busy.kotwal)
    family = busy.mistry.open_tab("/requests/{busy.dinshaw}")
    signed_in("kotwal").open_tab("/duties").click("Prayed: Baj for Dinshaw")
    expect becomes_true(15s, () => family.is_visible("Prayed by kotwal"))
    expect busy.mistry.open_tab("/prayers").texts(css(".next-prayer h2")) == ["Baj for Jal"]
    expect busy.temple.assign(busy.dinshaw, "2027-03-01", busy.dastur, from: busy.kotwal) fails e
      and e.message == "That ceremony has already been prayed."

    stop_request(busy.mistry, busy.dinshaw)
    busy.temple.office.send(Server.people.set_disabled(busy.kotwal, true))
    expect busy.temple.office.send(ticking(busy.dinshaw, "2027-03-01", is_prayed: false)) fails e
      and e.message.contains("has to stay")
    family.reload()
    expect family.texts(css(".badge")) == ["Prayed by kotwal"]
  })
}

test "only its priest or the office can tick off a ceremony, and not early" with scenarios {
  play(() => {
    (busy, kotwal) = (busy_day(), signed_in("kotwal"))
    for on in ["2027-03-01", "2027-03-31"] { busy.temple.assign(busy.dinshaw, on, busy.kotwal) }
    for other in [signed_in("dastur"), copy busy.mistry] {
      expect other.send(ticking(busy.dinshaw, "2027-03-01")) fails e and e.kind is :not_found
    }

    expect kotwal.send(ticking(busy.dinshaw, "2027-03-31")) fails e
      and e.message.contains("before its day")
    wait(day)
    kotwal.send(ticking(busy.dinshaw, "2027-03-01"))
    busy.temple.office.send(ticking(busy.dinshaw, "2027-03-01", is_prayed: false))
  })
}

test "only a priest and the office can read his list" with scenarios {
  play(() => {
    busy = busy_day()
    busy.temple.assign(busy.dinshaw, "2027-03-01", busy.kotwal)
    reading = Server.duties.list(busy.kotwal, none)
    expect busy.temple.office.send(reading).prayers.size == 1
    expect signed_in("dastur").send(reading) fails e and e.kind is :forbidden
    expect busy.mistry.send(reading) fails e and e.kind is :forbidden

    busy.temple.office.send(Server.people.set_role(busy.kotwal, :family))
    expect signed_in("kotwal").send(reading) fails e and e.kind is :forbidden
  })
}

test "a list that's left open overnight turns to the new day" with scenarios, test_tabs {
  play(() => {
    _ = busy_day()
    wait(15 * hour + 25m)
    tab = signed_in("kotwal").open_tab("/duties")
    expect tab.is_visible("Monday 1 March 2027")
    expect becomes_true(6m, () => tab.is_visible("Tuesday 2 March 2027"))
  })
}
