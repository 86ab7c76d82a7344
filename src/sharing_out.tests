import test_tabs { css }
import server/scenarios { kill, start }
import ../share/dates { date }
import ./assignments
import ./diary
import ./duties
import ./main { play }
import ./people
import ./prayers
import ./request_pages
import ./temple {
  BusyDay, ask, ask_for_rusi, busy_day, choosing, family_of, invited, move_to_behram, signed_in,
}

fn shared_out(busy: BusyDay) -> List<Text> {
  _ = busy.temple.office.send(Server.assignments.fill_day(date("2027-03-01")))
  listed = busy.temple.office.send(Server.diary.page(none)).prayers
  listed.map(it => "{it.in_memory_of} {it.priest?.name else "flagged"}")
}

test "a day's regular priests are placed before any other prayer can take them" with scenarios {
  play(() => {
    busy = busy_day()
    busy.temple.office.send(choosing(:request(busy.jal), busy.dastur))
    busy.temple.office.send(choosing(:request(busy.perin), busy.dastur))
    expect shared_out(busy) == ["Dinshaw kotwal", "Jal dastur", "Perin dastur"]
  })
}

test "a day is shared out by period, and then by the oldest request" with scenarios {
  play(() => {
    busy = busy_day()
    _ = ask(busy.mistry, busy.temple.details("Soli", geh: :rapithwin))
    expect shared_out(busy) == ["Dinshaw dastur", "Jal kotwal", "Soli dastur", "Perin kotwal"]
  })
}

test "if a request's own priest isn't free, the family's gets no preference" with scenarios {
  play(() => {
    busy = busy_day()
    (office, (_, zal)) = (busy.temple.office, invited("zal", :priest))
    office.send(choosing(family_of(busy.temple, "wadia"), busy.kotwal))
    office.send(choosing(:request(busy.perin), zal))
    office.send(Server.people.set_disabled(zal, true))
    expect shared_out(busy) == ["Dinshaw dastur", "Jal kotwal", "Perin dastur"]
  })
}

test "a regular priest is sent nothing, and outlasts a move and a restart"
    with scenarios, test_tabs {
  play(() => {
    (busy, wadia) = (busy_day(), signed_in("wadia"))
    rusi = ask_for_rusi(busy)
    busy.temple.office.send(choosing(family_of(busy.temple, "wadia"), busy.kotwal))
    busy.temple.office.send(choosing(:request(busy.perin), busy.dastur))
    named_on = [busy.perin, rusi].flat_map(
      id => wadia.open_tab("/requests/{id}").texts(css(".regular-priest"))
    )
    expect named_on == ["dastur, for this request", "kotwal, the family's"]

    for outsider in [signed_in("dastur"), signed_in("kotwal"), copy busy.mistry] {
      for id in [busy.perin, rusi] {
        expect outsider.send(Server.request_pages.one(id)) fails e and e.kind is :not_found
      }

      expect outsider.send(Server.request_pages.mine()).all(it => it.family == "mistry")
      expect outsider.send(Server.prayers.upcoming()).all(it => it.family == "mistry")
    }

    for name in ["dastur", "kotwal"] {
      list = signed_in(name).send(Server.duties.list(none, none))
      expect list.prayers.is_empty() and list.next is none
    }

    moved = move_to_behram(wadia, busy.temple, busy.perin)
    kill()
    start([])
    expect wadia.open_tab("/requests/{moved}").texts(css(".regular-priest"))
      == ["dastur, for this request"]
    tab = busy.temple.office.open_tab("/diary?date=2027-03-02")
    tab.click("Share out among free priests")
    expect tab.texts(css(".day .prayer-title")) == ["Baj for Rusi", "Baj for Perin"]
    expect tab.texts(css(".assign")) == ["kotwal", "dastur"]
  })
}
