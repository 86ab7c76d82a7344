import tasks
import server/scenarios { day, wait }
import ../share/dates { date }
import ./absences
import ./duties
import ./main { play }
import ./prayers
import ./requests { Details }
import ./temple { ask, assigning, busy_day, invited, joined, open_temple, signed_in, stop_request }

test "a priest can't have two ceremonies in one period, even from different calendars"
    with scenarios {
  play(() => {
    (temple, mistry, (_, kotwal)) = (open_temple(), joined("mistry"), invited("kotwal", :priest))
    dinshaw = ask(mistry, temple.details("Dinshaw"))
    jal = ask(mistry, Details { ..temple.details("Jal"), calendar_id: temple.kadmi })
    later = ask(mistry, temple.details("Perin", geh: :uzirin))

    temple.assign(dinshaw, "2027-03-01", kotwal)
    expect temple.office.send(assigning(jal, "2027-03-01", kotwal)) fails e
      and e.message == "kotwal already has a ceremony in Havan on Mon 1 Mar."
    temple.assign(later, "2027-03-01", kotwal)
    temple.assign(jal, "2027-03-31", kotwal)
  })
}

test "of several tries at once to give a priest the same period, one succeeds" with scenarios {
  play(() => {
    (temple, mistry, (_, kotwal)) = (open_temple(), joined("mistry"), invited("kotwal", :priest))
    ids = ["Dinshaw", "Jal", "Perin", "Soli"].map(name => ask(mistry, temple.details(name)))
    simulate(only: [], () => {
      replies = tasks.map_index(ids.size, i => {
        temple.office.post_call(assigning(ids[i], "2027-03-01", kotwal))
      })

      expect replies.map(reply => reply.status()).sorted() == [200, 400, 400, 400]
    })
  })
}

test "an administrator can't replace a priest whom they haven't seen" with scenarios {
  play(() => {
    (temple, (_, kotwal), (_, dastur)) =
      (open_temple(), invited("kotwal", :priest), invited("dastur", :priest))
    id = ask(joined("mistry"), temple.details("Dinshaw"))
    temple.assign(id, "2027-03-01", kotwal)
    expect temple.office.send(assigning(id, "2027-03-01", dastur)) fails e
      and e.code == "changed_elsewhere"
    temple.assign(id, "2027-03-01", dastur, from: kotwal)
  })
}

test "an assignment needs a real prayer, a priest and a day that hasn't passed" with scenarios {
  play(() => {
    (temple, (_, kotwal), (mistry, mistry_id)) =
      (open_temple(), invited("kotwal", :priest), invited("mistry"))
    id = ask(mistry, temple.details("Dinshaw"))
    expect temple.office.send(assigning(id, "2027-03-02", kotwal)) fails e
      and e.message.contains("no longer on that date")
    expect temple.office.send(assigning(id, "2027-03-01", mistry_id)) fails e
      and e.message.contains("isn't a serving priest")
    expect mistry.send(assigning(id, "2027-03-01", kotwal)) fails e and e.kind is :forbidden

    wait(day)
    expect signed_in("admin").send(assigning(id, "2027-03-01", kotwal)) fails e
      and e.message.contains("That day has passed")
    expect temple.office.send(Server.assignments.fill_day(date("2027-03-01"))) fails e
      and e.message.contains("That day has passed")
  })
}

test "a priest is free again once he's released, or the request is stopped" with scenarios {
  play(() => {
    (temple, mistry, (_, kotwal)) = (open_temple(), joined("mistry"), invited("kotwal", :priest))
    (dinshaw, jal) = (ask(mistry, temple.details("Dinshaw")), ask(mistry, temple.details("Jal")))
    temple.assign(dinshaw, "2027-03-01", kotwal)
    if each(true, false) {
      stop_request(mistry, dinshaw)
    } else {
      seen = Assignment { request_id: dinshaw, date: date("2027-03-01"), priest_id: kotwal }
      temple.office.send(Server.assignments.release(Seen.of(seen)))
    }

    temple.assign(jal, "2027-03-01", kotwal)
  })
}

test "a year's assignments are saved whole and once, even if the server crashes" with scenarios {
  play(() => {
    busy = busy_day()
    seen =
      Seen.of(Assignment { request_id: busy.dinshaw, date: date("2027-03-01"), priest_id: none })
    call = Server.assignments.assign(seen, busy.kotwal, true)
    same_call = busy.temple.office.with_header("idempotency-key", "dinshaw")
    _ = simulate(() => same_call.post_call(call))
    expect same_call.send(call) == Outcome { assigned: 13 }
    expect busy.mistry.send(Server.prayers.upcoming()).count(it => it.priest is not none) == 12
  })
}

test "a priest who goes away just as he's assigned never keeps the ceremony" with scenarios {
  play(() => {
    (busy, kotwal) = (busy_day(), signed_in("kotwal"))
    calls_at_once = [
      busy.temple.office.new_call(assigning(busy.dinshaw, "2027-03-31", busy.kotwal)),
      kotwal.new_call(Server.absences.add(none, date("2027-03-31"), none)),
      busy.temple.office.new_call(Server.assignments.fill_day(date("2027-03-31"))),
    ]

    simulate(only: [], () => {
      expect tasks.map_index(3, i => calls_at_once[i].send()).all(reply => reply.status() < 500)
      expect kotwal.send(Server.duties.list(none, date("2027-03-31"))).prayers.is_empty()
    })
  })
}

test "a priest can't assign himself, or take anyone off" with scenarios {
  play(() => {
    (busy, kotwal, today) = (busy_day(), signed_in("kotwal"), date("2027-03-01"))
    busy.temple.assign(busy.jal, "2027-03-01", busy.kotwal)
    seen = Seen.of(Assignment { request_id: busy.jal, date: today, priest_id: busy.kotwal })
    expect kotwal.send(assigning(busy.perin, "2027-03-01", busy.kotwal)) fails e
      and e.kind is :forbidden
    expect kotwal.send(Server.assignments.fill_day(today)) fails e and e.kind is :forbidden
    expect kotwal.send(Server.assignments.release(seen)) fails e and e.kind is :forbidden
  })
}
