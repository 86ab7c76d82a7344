import tasks
import server/scenarios { wait }
import ../share/dates { date }
import ./absences
import ./diary
import ./duties
import ./main { play }
import ./people
import ./prayers
import ./temple {
  Viewed, add_note_to_jal, ask, ask_for_rusi, assigned, assigning, busy_day, choosing, describe,
  family_of, move_to_behram, previewing, signed_in, stop_request, ticking, viewed,
}

fn Viewed.lines(self) -> List<Text> {
  @preview.lines.map(line => {
    regular = line.regular.map(it => " ({it.priest.name} {it.verdict})") else ""
    "{describe(line.prayer)}{regular}"
  })
}

fn Viewed.loads(self) -> List<Text> {
  @preview.loads.map(it => "{it.priest.name} {it.before} to {it.after}")
}

test "a rota is shared evenly, and nothing is assigned until it's saved" with scenarios {
  play(() => {
    busy = busy_day()
    (office, _) = (busy.temple.office, ask_for_rusi(busy))
    rota = viewed(office, "2027-03-01", "2027-04-01")
    expect rota.lines() == [
      "1/3 Dinshaw dastur", "1/3 Jal kotwal", "1/3 Perin dastur", "2/3 Rusi kotwal",
      "31/3 Dinshaw dastur", "31/3 Jal kotwal", "31/3 Perin dastur", "1/4 Rusi kotwal",
    ]

    expect rota.loads() == ["dastur 0 to 4", "kotwal 0 to 4"]
    expect office.send(Server.diary.flagged()).size == 4

    expect office.send(rota.saving()) == Outcome { assigned: 8, left: 0 }
    expect assigned(office) == rota.lines()
    expect signed_in("dastur").send(Server.duties.list(none, none)).prayers.map(describe)
      == ["1/3 Dinshaw dastur", "1/3 Perin dastur"]
    expect busy.mistry.send(Server.prayers.upcoming())[2..5].map(describe)
      == ["31/3 Dinshaw dastur", "31/3 Jal kotwal", "30/4 Dinshaw flagged"]
    expect viewed(office, "2027-03-01", "2027-04-01").lines().is_empty()
  })
}

test "regular priests are placed first, over the whole range" with scenarios {
  play(() => {
    busy = busy_day()
    (office, rusi) = (busy.temple.office, ask_for_rusi(busy))
    office.send(choosing(family_of(busy.temple, "mistry"), busy.kotwal))
    expect assigned(office).is_empty()
    expect viewed(office, "2027-03-01", "2027-03-02").lines() == [
      "1/3 Dinshaw kotwal (kotwal given)",
      "1/3 Jal dastur (kotwal busy)",
      "1/3 Perin dastur",
      "2/3 Rusi kotwal",
    ]

    office.send(choosing(family_of(busy.temple, "mistry"), none, from: busy.kotwal))
    office.send(choosing(:request(rusi), busy.dastur))
    expect viewed(office, "2027-03-01", "2027-03-02").lines() == [
      "1/3 Dinshaw kotwal",
      "1/3 Jal dastur",
      "1/3 Perin kotwal",
      "2/3 Rusi dastur (dastur given)",
    ]
  })
}

test "a rota says when a regular priest is away or off duty" with scenarios {
  play(() => {
    busy = busy_day()
    (office, _) = (busy.temple.office, ask_for_rusi(busy))
    office.send(choosing(family_of(busy.temple, "wadia"), busy.kotwal))
    _ = office.send(Server.absences.add(busy.kotwal, date("2027-03-31"), none))
    while_serving = viewed(office, "2027-03-01", "2027-04-01")
    expect while_serving.lines() == [
      "1/3 Dinshaw dastur", "1/3 Jal kotwal", "1/3 Perin kotwal (kotwal given)",
      "2/3 Rusi kotwal (kotwal given)", "31/3 Dinshaw dastur", "31/3 Jal flagged",
      "31/3 Perin dastur (kotwal away)", "1/4 Rusi kotwal (kotwal given)",
    ]

    office.send(Server.people.set_disabled(busy.kotwal, true))
    expect viewed(office, "2027-03-01", "2027-04-01").loads() == ["dastur 0 to 6"]
    expect viewed(office, "2027-03-01", "2027-04-01").lines() == [
      "1/3 Dinshaw dastur", "1/3 Jal flagged", "1/3 Perin dastur (kotwal off_duty)",
      "2/3 Rusi dastur (kotwal off_duty)", "31/3 Dinshaw dastur", "31/3 Jal flagged",
      "31/3 Perin dastur (kotwal off_duty)", "1/4 Rusi dastur (kotwal off_duty)",
    ]

    office.send(Server.people.set_disabled(busy.kotwal, false))
    expect viewed(office, "2027-03-01", "2027-04-01") == while_serving
    expect office.send(while_serving.saving()) == Outcome { assigned: 7, left: 1 }
  })
}

test "a rota moves nobody, and counts only what priests have in its range" with scenarios {
  play(() => {
    busy = busy_day()
    (office, rusi) = (busy.temple.office, ask_for_rusi(busy))
    for id in [busy.dinshaw, busy.perin] { busy.temple.assign(id, "2027-03-01", busy.dastur) }
    office.send(ticking(busy.dinshaw, "2027-03-01"))
    busy.temple.assign(busy.jal, "2027-03-31", busy.kotwal)
    busy.temple.assign(rusi, "2027-04-01", busy.kotwal)
    office.send(choosing(:request(busy.dinshaw), busy.kotwal))
    rota = viewed(office, "2027-03-01", "2027-03-02")
    expect rota.lines() == ["1/3 Jal kotwal", "2/3 Rusi kotwal"]
    expect rota.loads() == ["dastur 2 to 2", "kotwal 0 to 2"]
  })
}

test "a rota that has changed isn't saved, but new words don't stop one" with scenarios {
  play(() => {
    busy = busy_day()
    (office, _) = (busy.temple.office, ask_for_rusi(busy))
    stale = viewed(office, "2027-03-01", "2027-04-01")
    _ = signed_in("kotwal").send(Server.absences.add(none, date("2027-03-02"), none))
    expect office.send(stale.saving()) fails e and e.code == "changed_elsewhere"
    expect assigned(office).is_empty()

    rota = viewed(office, "2027-03-01", "2027-04-01")
    expect rota.lines() == [
      "1/3 Dinshaw dastur", "1/3 Jal kotwal", "1/3 Perin dastur", "2/3 Rusi dastur",
      "31/3 Dinshaw kotwal", "31/3 Jal dastur", "31/3 Perin kotwal", "1/4 Rusi kotwal",
    ]

    add_note_to_jal(busy)
    expect office.send(rota.saving()) == Outcome { assigned: 8 }
    expect assigned(office) == rota.lines()
  })
}

test "a range begins today or later, and has from 1 to 62 days" with scenarios {
  play(() => {
    office = busy_day().temple.office
    expect viewed(office, "2027-03-01", "2027-05-01").lines().size == 9
    expect viewed(office, "2027-03-31", "2027-03-31").lines().size == 3
    (first, last, reason) = each(
      ("2027-03-01", "2027-05-02", "A rota can have up to 62 days, and this one has 63."),
      (
        "2027-02-28",
        "2027-03-05",
        "A rota can't begin before today, which is Monday 1 March 2027.",
      ),
      ("2027-03-05", "2027-03-04", "A rota can't end before it begins."),
    )

    expect office.send(previewing(first, last)) fails e and e.message == reason
    made_up = Rota { first: date(first), last: date(last), assignments: [] }
    expect office.send(Server.rota.save(Seen.of(made_up))) fails e and e.message == reason
  })
}

test "a rota isn't saved once its first day has passed" with scenarios {
  play(() => {
    busy = busy_day()
    _ = ask_for_rusi(busy)
    rota = viewed(busy.temple.office, "2027-03-01", "2027-03-02")
    wait(16h)  // It's just after dawn.
    office = signed_in("admin")
    expect office.send(rota.saving()) fails e and e.message.contains("can't begin before today")
    expect assigned(office).is_empty()
  })
}

test "a family or a priest can't preview or save a rota" with scenarios {
  play(() => {
    rota = viewed(busy_day().temple.office, "2027-03-01", "2027-03-02")
    outsider = signed_in(each("mistry", "kotwal"))
    expect outsider.send(previewing("2027-03-01", "2027-03-02")) fails e and e.kind is :forbidden
    expect outsider.send(rota.saving()) fails e and e.kind is :forbidden
  })
}

type Change = ask_for_one_left_flagged | stop | move | assign_as_proposed | choose_another

test "any change to a rota's prayers or priests stops it" with scenarios {
  play(() => {
    busy = busy_day()
    (office, rota) = (busy.temple.office, viewed(busy.temple.office, "2027-03-01", "2027-03-02"))
    match each(Change.all) {
      :ask_for_one_left_flagged => { _ = ask(busy.mistry, busy.temple.details("Soli")) }
      :stop => stop_request(signed_in("wadia"), busy.perin)
      :move => { _ = move_to_behram(busy.mistry, busy.temple, busy.jal) }
      :assign_as_proposed => busy.temple.assign(busy.dinshaw, "2027-03-01", busy.dastur)
      :choose_another => office.send(choosing(:request(busy.perin), busy.kotwal))
    }

    before = assigned(office)
    expect office.send(rota.saving()) fails e and e.code == "changed_elsewhere"
    expect assigned(office) == before
  })
}

test "a rota is saved whole and once, even if the server crashes" with scenarios {
  play(() => {
    office = busy_day().temple.office
    rota = viewed(office, "2027-03-01", "2027-04-01")
    same_call = office.with_header("idempotency-key", "march")
    _ = simulate(() => same_call.post_call(rota.saving()))
    expect same_call.send(rota.saving()) == Outcome { assigned: 6 }
    expect assigned(office) == rota.lines()
  })
}

test "of two saves and an assignment by hand at once, just one gives the prayer" with scenarios {
  play(() => {
    busy = busy_day()
    (office, rota) = (busy.temple.office, viewed(busy.temple.office, "2027-03-01", "2027-03-02"))
    calls_at_once = [
      rota.saving(),
      rota.saving(),
      assigning(busy.jal, "2027-03-01", busy.dastur),
    ].map(call => office.new_call(call))
    simulate(only: [], () => {
      is_kept = tasks.map_index(3, i => calls_at_once[i].send().status() == 200)
      expect is_kept.count(it => it) == 1
      expect assigned(office) == if is_kept[2] { ["1/3 Jal dastur"] } else { rota.lines() }
    })
  })
}
