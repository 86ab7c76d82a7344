// The last rota, and undoing it.
import calls { Seen }
import server/scenarios { TestClient, day, kill, start, wait }
import ../share/dates { date }
import ./absences
import ./account { signed_in }
import ./assignments { Assignment, Outcome }
import ./duties { ticking }
import ./main { play }
import ./people { invited }
import ./rota { assigned, viewed }
import ./sharing_out { ask_for_rusi }
import ./temple { busy_day }

// Returns how many prayers it assigned.
pub fn save_rota(office: TestClient, first: Str, last: Str) -> Int {
  office.send(viewed(office, first, last).saving()).assigned
}

fn offer_to(office: TestClient) -> Text {
  rota = office.send(Server.rota.undoable()) else return "nothing"
  [first, last, saved_on] =
    [rota.first, rota.last, rota.saved_on].map(it => "{it.day}/{it.month}") else never
  "{first} to {last}, saved on {saved_on}, flags {rota.would_flag}"
}

test "a day that's shared out, or a rota that assigns nothing, isn't the last rota" with scenarios {
  play(() => {
    busy = busy_day()
    (office, _) = (busy.temple.office, ask_for_rusi(busy))
    _ = invited("sethna", :administrator)
    expect offer_to(office) == "nothing"
    expect save_rota(office, "03-31", "04-01") == 4
    expect office.send(Server.assignments.fill_day(date("2027-03-02"))) == Outcome { assigned: 1 }
    for id in [busy.dastur, busy.kotwal] {
      _ = office.send(Server.absences.add(id, date("2027-04-30"), none))
    }

    expect save_rota(office, "04-30", "04-30") == 0
    kill()
    start([])
    wait(day)
    sethna = signed_in("sethna")
    expect offer_to(sethna) == "31/3 to 1/4, saved on 1/3, flags 4"
  })
}

test "a rota that would flag nothing isn't offered, and nor is an earlier one" with scenarios {
  play(() => {
    busy = busy_day()
    (office, rusi) = (busy.temple.office, ask_for_rusi(busy))
    if each(false, true) { expect save_rota(office, "03-31", "04-01") == 4 }
    expect save_rota(office, "03-02", "03-02") == 1
    expect offer_to(office) == "2/3 to 2/3, saved on 1/3, flags 1"
    busy.temple.assign(rusi, "2027-03-02", busy.kotwal, from: busy.dastur)
    expect offer_to(office) == "nothing"
  })
}

test "a rota that's saved before dawn has the diary's day, and is offered until its last has passed"
    with scenarios {
  play(() => {
    _ = ask_for_rusi(busy_day())
    wait(15h)  // It's half past five on 2 March in Mumbai.
    expect save_rota(signed_in("admin"), "03-01", "03-02") == 4
    expect offer_to(signed_in("admin")) == "1/3 to 2/3, saved on 1/3, flags 4"
    wait(1h)
    expect offer_to(signed_in("admin")) == "1/3 to 2/3, saved on 1/3, flags 1"
    wait(day)
    expect offer_to(signed_in("admin")) == "nothing"
  })
}
