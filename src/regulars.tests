import tasks
import test_tabs { css }
import server/scenarios
import ./main { play }
import ./people
import ./prayers
import ./request_pages
import ./temple {
  BusyDay, ask, busy_day, choosing, family_of, id_of, move_to_behram, signed_in, stop_request,
}

// Each request's regular priest, oldest request first.
fn regulars_of(busy: BusyDay) -> List<Text> {
  busy.temple.office.send(Server.request_pages.all()).map(it => it.regular?.priest.name else "")
}

test "a family's regular priest is for all its requests, unless one has its own" with scenarios {
  play(() => {
    busy = busy_day()
    (office, mistrys) = (busy.temple.office, family_of(busy.temple, "mistry"))
    office.send(choosing(mistrys, busy.kotwal))
    _ = ask(busy.mistry, busy.temple.details("Soli"))
    expect regulars_of(busy) == ["kotwal", "kotwal", "", "kotwal"]
    office.send(choosing(:request(busy.jal), busy.dastur))
    expect regulars_of(busy) == ["kotwal", "dastur", "", "kotwal"]
    office.send(choosing(:request(busy.jal), none, from: busy.dastur))
    expect regulars_of(busy) == ["kotwal", "kotwal", "", "kotwal"]
    office.send(choosing(mistrys, busy.dastur, from: busy.kotwal))
    expect regulars_of(busy) == ["dastur", "dastur", "", "dastur"]
    office.send(choosing(mistrys, none, from: busy.dastur))
    expect regulars_of(busy) == ["", "", "", ""]
  })
}

test "choosing a regular priest assigns nothing, and takes nothing away" with scenarios {
  play(() => {
    busy = busy_day()
    busy.temple.assign(busy.jal, "2027-03-01", busy.dastur)
    before = busy.mistry.send(Server.prayers.upcoming())
    holder = each(family_of(busy.temple, "mistry"), Holder.request(busy.jal))
    busy.temple.office.send(choosing(holder, busy.kotwal))
    expect busy.mistry.send(Server.prayers.upcoming()) == before
  })
}

test "only the office chooses, and only a serving priest" with scenarios {
  play(() => {
    (busy, kotwal) = (busy_day(), signed_in("kotwal"))
    (office, his_own) = (busy.temple.office, ask(kotwal, busy.temple.details("Soli")))
    for (who, name, id) in [(busy.mistry, "mistry", busy.jal), (kotwal, "kotwal", his_own)] {
      for holder in [family_of(busy.temple, name), Holder.request(id)] {
        expect who.send(choosing(holder, busy.kotwal)) fails e and e.kind is :forbidden
      }
    }

    office.send(Server.people.set_disabled(busy.dastur, true))
    expect office.send(Server.regulars.priests()).map(it => it.name) == ["kotwal"]
    for holder in [family_of(busy.temple, "mistry"), Holder.request(busy.jal)] {
      for id in [busy.dastur, id_of(office, "wadia")] {
        expect office.send(choosing(holder, id)) fails e
          and e.message == "That person isn't a serving priest."
      }
    }
  })
}

test "a stopped request, or a family that has gone, can't be given one" with scenarios {
  play(() => {
    busy = busy_day()
    stop_request(busy.mistry, busy.jal)
    expect busy.temple.office.send(choosing(:request(busy.jal), busy.kotwal)) fails e
      and e.message.contains("already been stopped")
    expect busy.temple.office.send(choosing(:family("nobody"), busy.kotwal)) fails e
      and e.message == "That family no longer has an account."
  })
}

test "he stays while he's off duty, even if the request is moved meanwhile" with scenarios {
  play(() => {
    busy = busy_day()
    office = busy.temple.office
    office.send(choosing(family_of(busy.temple, "wadia"), busy.kotwal))
    office.send(choosing(:request(busy.jal), busy.kotwal))
    office.send(
      each(
        Server.people.set_disabled(busy.kotwal, true),
        Server.people.set_role(busy.kotwal, :family),
      )
    )

    _ = move_to_behram(busy.mistry, busy.temple, busy.jal)
    expect regulars_of(busy) == ["", "kotwal", "kotwal"]
  })
}

test "a request that's moved doesn't take its family's regular priest as its own" with scenarios {
  play(() => {
    busy = busy_day()
    mistrys = family_of(busy.temple, "mistry")
    busy.temple.office.send(choosing(mistrys, busy.kotwal))
    _ = move_to_behram(busy.mistry, busy.temple, busy.jal)
    busy.temple.office.send(choosing(mistrys, busy.dastur, from: busy.kotwal))
    expect regulars_of(busy) == ["dastur", "", "dastur"]
  })
}

test "withdrawing his invitation removes him" with scenarios {
  play(() => {
    busy = busy_day()
    office = busy.temple.office
    office.send(Server.people.invite("Sidhwa", "sidhwa@example.com", :priest))
    sidhwa = id_of(office, "sidhwa")
    office.send(choosing(family_of(busy.temple, "mistry"), sidhwa))
    office.send(choosing(:request(busy.perin), sidhwa))
    _ = move_to_behram(signed_in("wadia"), busy.temple, busy.perin)
    expect regulars_of(busy) == ["Sidhwa", "Sidhwa", "Sidhwa"]

    office.send(Server.people.withdraw(sidhwa))
    expect office.send(Server.request_pages.all()).all(it => it.regular is none)
    expect office.send(Server.request_pages.one(busy.perin)).summary.regular is none
    expect office.send(Server.people.list()).all(it => it.regular_priest is none)
  })
}

test "a family that has a regular priest can still have its invitation withdrawn" with scenarios {
  play(() => {
    busy = busy_day()
    busy.temple.office.send(Server.people.invite("Irani", "irani@example.com", :family))
    irani = id_of(busy.temple.office, "irani")
    busy.temple.office.send(choosing(:family(irani), busy.kotwal))
    busy.temple.office.send(Server.people.withdraw(irani))
  })
}

test "of two choices made at once, one is kept and the other is refused" with scenarios {
  play(() => {
    busy = busy_day()
    calls_at_once = [busy.dastur, busy.kotwal].map(id => {
      busy.temple.office.new_call(choosing(:request(busy.jal), id))
    })

    simulate(only: [], () => {
      is_kept = tasks.map_index(2, i => calls_at_once[i].send().status() == 200)
      expect is_kept[0] != is_kept[1]
      expect regulars_of(busy)[1] == if is_kept[0] { "dastur" } else { "kotwal" }
    })
  })
}

test "the office chooses in People and on a request's page, and the pages name him"
    with scenarios, test_tabs {
  play(() => {
    busy = busy_day()
    (tab, family) =
      (busy.temple.office.open_tab("/people"), busy.mistry.open_tab("/requests/{busy.jal}"))
    expect not family.is_visible("Regular priest")
    tab.click("Regular priest of mistry: choose")
    expect tab.texts(css(".priests button")) == ["Choose", "Choose"]
    tab.click("Choose kotwal")
    expect tab.texts(css(".regular")) == ["Choose", "Choose", "Choose", "kotwal", "Choose"]
    family.reload()
    expect family.texts(css(".regular-priest")) == ["kotwal, the family's"]
    expect family.count(css(".regular")) == 0

    tab.visit("/requests/{busy.jal}")
    tab.click("Regular priest of this request: choose")
    tab.click("Choose dastur")
    family.reload()
    for it in [tab, family] {
      expect it.texts(css(".regular-priest")) == ["dastur, for this request"]
    }

    tab.click("Requests")
    expect tab.texts(css("tbody td:last-child")) == ["kotwal", "dastur", ""]

    tab.click("Baj for Jal")
    tab.click("Regular priest of this request: dastur")
    tab.click("Remove dastur")
    expect tab.texts(css(".regular-priest")) == ["kotwal, the family's"]
    tab.click("People")
    tab.click("Regular priest of mistry: kotwal")
    tab.click("Remove kotwal")
    expect regulars_of(busy) == ["", "", ""]
  })
}

test "a stopped request's page names him, and offers no choice" with scenarios, test_tabs {
  play(() => {
    busy = busy_day()
    busy.temple.office.send(choosing(:request(busy.jal), busy.kotwal))
    stop_request(busy.mistry, busy.jal)
    tab = busy.temple.office.open_tab("/requests/{busy.jal}")
    expect tab.texts(css(".regular-priest")) == ["kotwal, for this request"]
    expect tab.count(css(".regular")) == 0
  })
}
