// The last rota, and undoing it.
import calls { Seen }
import tasks
import time { Date }
import server/scenarios { TestClient, day, kill, start, wait }
import ../share/dates { date }
import ../share/prayer { Assignment }
import ./absences { Absence }
import ./assignments { Outcome }
import ./diary
import ./duties
import ./main { play }
import ./people
import ./prayers
import ./requests { Details }
import ./rota
import ./temple {
  BusyDay, ask_for_rusi, assigned, busy_day, changing, choosing, correcting, family_of, invited,
  save_rota, signed_in, stop_request, ticking, undoing, viewed,
}

fn offer_to(office: TestClient) -> Text {
  rota = office.send(Server.rota.undoable()) else return "nothing"
  "{short(rota.first)} to {short(rota.last)}, saved on {short(rota.saved_on)}, flags {rota.would_flag}"
}

fn short(date: Date) -> Text { "{date.day}/{date.month}" }

test "a day that's shared out, or a rota that assigns nothing, isn't the last rota" with scenarios {
  play(() => {
    busy = busy_day()
    (office, _) = (busy.temple.office, ask_for_rusi(busy))
    _ = invited("sethna", :administrator)
    expect offer_to(office) == "nothing"
    expect save_rota(office, "2027-03-31", "2027-04-01") == 4
    expect office.send(Server.assignments.fill_day(date("2027-03-02"))) == Outcome { assigned: 1 }
    for id in [busy.dastur, busy.kotwal] {
      _ = office.send(Server.absences.add(id, date("2027-04-30"), none))
    }

    expect save_rota(office, "2027-04-30", "2027-04-30") == 0
    kill()
    start([])
    wait(day)
    sethna = signed_in("sethna")
    expect offer_to(sethna) == "31/3 to 1/4, saved on 1/3, flags 4"
    expect sethna.send(undoing(sethna)) == 4
    expect assigned(sethna) == ["2/3 Rusi dastur"]
  })
}

test "a rota that would flag nothing isn't offered, and nor is an earlier one" with scenarios {
  play(() => {
    busy = busy_day()
    (office, rusi) = (busy.temple.office, ask_for_rusi(busy))
    if each(false, true) { expect save_rota(office, "2027-03-31", "2027-04-01") == 4 }
    expect save_rota(office, "2027-03-02", "2027-03-02") == 1
    expect offer_to(office) == "2/3 to 2/3, saved on 1/3, flags 1"
    busy.temple.assign(rusi, "2027-03-02", busy.kotwal, from: busy.dastur)
    expect offer_to(office) == "nothing"
  })
}

test "a rota that's saved before dawn has the diary's day, and is offered until its last has passed"
    with scenarios {
  play(() => {
    _ = ask_for_rusi(busy_day())
    wait(15h)  // It's half past five on 2 March in Mumbai.
    expect save_rota(signed_in("admin"), "2027-03-01", "2027-03-02") == 4
    expect offer_to(signed_in("admin")) == "1/3 to 2/3, saved on 1/3, flags 4"
    wait(1h)
    expect offer_to(signed_in("admin")) == "1/3 to 2/3, saved on 1/3, flags 1"
    wait(day)
    expect offer_to(signed_in("admin")) == "nothing"
  })
}

test "undoing a rota flags its prayers, and the range can then be staffed afresh" with scenarios {
  play(() => {
    busy = busy_day()
    (office, _) = (busy.temple.office, ask_for_rusi(busy))
    before = viewed(office, "2027-03-01", "2027-04-01")
    families = [copy busy.mistry, signed_in("wadia")]
    their_lists = families.map(it => it.send(Server.prayers.upcoming()))
    expect office.send(before.saving()).assigned == 8
    first_undoing = undoing(office)
    expect office.send(first_undoing) == 8
    expect viewed(office, "2027-03-01", "2027-04-01") == before
    expect families.map(it => it.send(Server.prayers.upcoming())) == their_lists
    for name in ["dastur", "kotwal"] {
      list = signed_in(name).send(Server.duties.list(none, none))
      expect list.prayers.is_empty() and list.next is none
    }

    expect offer_to(office) == "nothing"
    expect office.send(first_undoing) fails e and e.message.contains("already been undone")

    office.send(choosing(family_of(busy.temple, "mistry"), busy.kotwal))
    expect save_rota(office, "2027-03-01", "2027-04-01") == 8
    expect assigned(office).filter(it => it.contains("Dinshaw"))
      == ["1/3 Dinshaw kotwal", "31/3 Dinshaw kotwal"]
    expect office.send(first_undoing) fails e and e.message.contains("another rota")
    expect office.send(undoing(office)) == 8
    expect assigned(office).is_empty()
  })
}

test "what was assigned by hand stays, whether before the rota or after it" with scenarios {
  play(() => {
    busy = busy_day()
    (office, _) = (busy.temple.office, ask_for_rusi(busy))
    busy.temple.assign(busy.dinshaw, "2027-03-01", busy.kotwal)
    expect save_rota(office, "2027-03-01", "2027-03-02") == 3
    busy.temple.assign(busy.dinshaw, "2027-03-31", busy.dastur)
    expect office.send(undoing(office)) == 3
    expect assigned(office) == ["1/3 Dinshaw kotwal", "31/3 Dinshaw dastur"]
  })
}

type Removal = by_hand | away | disabled | moved_by_a_correction

// Each of these takes Kotwal off Rusi's prayer on 2 March, and leaves him free for it again.
fn take_kotwal_off(busy: BusyDay, rusi: Str, how: Removal) {
  (office, on) = (busy.temple.office, date("2027-03-02"))
  match how {
    :by_hand => {
      seen = Assignment { request_id: rusi, date: on, priest_id: busy.kotwal }
      office.send(Server.assignments.release(Seen.of(seen)))
    }
    :away => {
      _ = office.send(Server.absences.add(busy.kotwal, on, none))
      office.send(Server.absences.remove(busy.kotwal, Absence { first: on, last: on }))
    }
    :disabled => {
      for it in [true, false] { office.send(Server.people.set_disabled(busy.kotwal, it)) }
    }
    :moved_by_a_correction => {
      (right, wrong) = ("2026-08-15", "2026-08-16")
      for (from, to) in [(right, wrong), (wrong, right)] {
        _ = office.send(correcting(busy.temple.shahenshahi, "Shahenshahi", from, to))
      }
    }
  }
}

test "an assignment that has been changed stays, even if its priest was put back" with scenarios {
  play(() => {
    busy = busy_day()
    (office, rusi) = (busy.temple.office, ask_for_rusi(busy))
    expect save_rota(office, "2027-03-01", "2027-04-01") == 8
    confirming = undoing(office)
    (how, flagged) = each(
      (Removal.by_hand, 6),
      (Removal.away, 6),
      (Removal.disabled, 3),
      (Removal.moved_by_a_correction, 0),
    )
    take_kotwal_off(busy, rusi, how)
    busy.temple.assign(rusi, "2027-03-02", busy.kotwal)
    perins_priest = if how is :moved_by_a_correction { none } else { some(busy.dastur) }
    busy.temple.assign(busy.perin, "2027-03-01", busy.kotwal, from: perins_priest)
    expect office.send(confirming) == flagged
    expect assigned(office) == ["1/3 Perin kotwal", "2/3 Rusi kotwal"]
  })
}

test "days away, a stopped request and new words neither stop an undoing nor are undone"
    with scenarios {
  play(() => {
    busy = busy_day()
    (office, rusi, kotwal) = (busy.temple.office, ask_for_rusi(busy), signed_in("kotwal"))
    expect save_rota(office, "2027-03-01", "2027-04-01") == 8
    confirming = undoing(office)
    _ = kotwal.send(Server.absences.add(none, date("2027-03-31"), none))
    stop_request(signed_in("wadia"), rusi)
    was = busy.temple.details("Dinshaw")
    _ = busy.mistry.send(changing(busy.dinshaw, was, Details { ..was, note: "Hi" }))

    expect assigned(office) == [
      "1/3 Dinshaw dastur",
      "1/3 Jal kotwal",
      "1/3 Perin dastur",
      "31/3 Dinshaw dastur",
      "31/3 Perin dastur",
    ]
    expect office.send(confirming) == 5
    expect assigned(office).is_empty()
    expect kotwal.send(Server.absences.list(none)).map(it => short(it.first)) == ["31/3"]
    expect office.send(Server.diary.flagged()).map(it => "{it.in_memory_of} {it.note}")
      == ["Dinshaw Hi", "Jal ", "Perin "]
  })
}

test "a ceremony that's ticked off, or whose day has passed, keeps the rota's priest"
    with scenarios {
  play(() => {
    busy = busy_day()
    rusi = ask_for_rusi(busy)
    expect save_rota(busy.temple.office, "2027-03-01", "2027-04-01") == 8
    wait(day)
    (office, is_taken_back) = (signed_in("admin"), each(false, true))
    office.send(ticking(rusi, "2027-03-02"))
    expect offer_to(office) == "1/3 to 1/4, saved on 1/3, flags 4"
    if is_taken_back { office.send(ticking(rusi, "2027-03-02", is_prayed: false)) }
    expect office.send(undoing(office)) == if is_taken_back { 5 } else { 4 }
    passed: List<Text> = ["1/3 Dinshaw dastur", "1/3 Jal kotwal", "1/3 Perin dastur"]
    expect assigned(office) == passed + if is_taken_back { [] } else { ["2/3 Rusi kotwal"] }

    // A rota is undone only once, so a tick that's taken back now doesn't bring it back.
    if not is_taken_back { office.send(ticking(rusi, "2027-03-02", is_prayed: false)) }
    expect offer_to(office) == "nothing"
  })
}

test "a rota that assigns nothing, or is refused, doesn't stop an undoing" with scenarios {
  play(() => {
    office = busy_day().temple.office
    rota = viewed(office, "2027-03-01", "2027-03-02")
    expect office.send(rota.saving()).assigned == 3
    confirming = undoing(office)
    expect save_rota(office, "2027-03-01", "2027-03-02") == 0
    expect office.send(rota.saving()) fails e and e.code == "changed_elsewhere"
    expect office.send(confirming) == 3
  })
}

test "a family or a priest can't see the last rota, or undo it" with scenarios {
  play(() => {
    busy = busy_day()
    (office, _) = (busy.temple.office, ask_for_rusi(busy))
    expect save_rota(office, "2027-03-02", "2027-03-02") == 1
    outsider = signed_in(each("wadia", "dastur"))
    expect outsider.send(Server.rota.undoable()) fails e and e.kind is :forbidden
    expect outsider.send(undoing(office)) fails e and e.kind is :forbidden
    expect assigned(office) == ["2/3 Rusi dastur"]
  })
}

test "a rota is undone whole and once, even if the server crashes" with scenarios {
  play(() => {
    office = busy_day().temple.office
    expect save_rota(office, "2027-03-01", "2027-04-01") == 6
    (same_call, confirming) = (office.with_header("idempotency-key", "undo"), undoing(office))
    _ = simulate(() => same_call.post_call(confirming))
    expect same_call.send(confirming) == 6
    expect assigned(office).is_empty() and offer_to(office) == "nothing"
  })
}

test "of two undoings and a new rota at once, at most one undoes, and never the new rota"
    with scenarios {
  play(() => {
    office = busy_day().temple.office
    expect save_rota(office, "2027-03-01", "2027-03-02") == 3
    calls_at_once = [
      office.new_call(undoing(office)),
      office.new_call(undoing(office)),
      office.new_call(viewed(office, "2027-03-31", "2027-03-31").saving()),
    ]
    simulate(only: [], () => {
      is_kept = tasks.map_index(3, i => calls_at_once[i].send().status() == 200)
      expect is_kept[2] and not (is_kept[0] and is_kept[1])
      expect assigned(office).size == if is_kept[0] or is_kept[1] { 3 } else { 6 }
      expect offer_to(office) == "31/3 to 31/3, saved on 1/3, flags 3"
    })
  })
}
