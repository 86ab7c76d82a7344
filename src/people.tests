import tasks
import test_tabs { css }
import server/scenarios { anonymous, checkpoint, day, wait }
import ../share/dates { date }
import ./absences
import ./assignments
import ./duties
import ./main { play }
import ./request_pages
import ./requests
import ./reset
import ./temple { busy_day, id_of, invited, mailed_code, open_temple, signed_in }

test "an administrator invites another, demotes them, and disables them" with scenarios, test_tabs {
  play(() => {
    (office, since) = (signed_in("admin").open_tab("/account"), checkpoint())
    office.click("People")
    office.type("Their name", "ann")
    office.type("Their email", "ann@example.com")
    office.type("Their role", "administrator")
    office.click("Invite")
    anonymous().send(Server.reset.set_password(mailed_code("ann", since), "a-password"))

    ann = signed_in("ann")
    expect ann.send(Server.people.list()).size == 2
    office.click("Change ann@example.com")
    office.click("Make family")
    expect ann.send(Server.people.list()) fails e and e.kind is :forbidden
    office.click("Change ann@example.com")
    office.click("Disable")
    expect ann.send(Server.people.list()) fails e and e.kind is :signed_out
  })
}

test "a priest can't invite anyone, give a role or disable an account" with scenarios {
  play(() => {
    ((ann, _), _) = (invited("ann", :priest), invited("bo"))
    inviting = Server.people.invite("cy", "cy@example.com", :family)
    expect ann.send(inviting) fails e and e.kind is :forbidden
    for person in signed_in("admin").send(Server.people.list()) {
      expect ann.send(Server.people.set_role(person.id, :priest)) fails e and e.kind is :forbidden
      expect ann.send(Server.people.set_disabled(person.id, true)) fails e and e.kind is :forbidden
    }
  })
}

test "an admin can disable another, even the first, but not themselves" with scenarios {
  play(() => {
    ((ann, ann_id), first) = (invited("ann", :administrator), signed_in("admin"))
    ann.send(Server.people.set_disabled(id_of(ann, "admin"), true))
    expect first.send(Server.people.list()) fails e and e.kind is :signed_out
    expect ann.send(Server.people.set_disabled(ann_id, true)) fails e and e.kind is :forbidden
  })
}

test "of two admins who remove each other at once, one is left" with scenarios {
  play(() => {
    ((ann, ann_id), first) = (invited("ann", :administrator), signed_in("admin"))
    calls_at_once = [
      ann.new_call(Server.people.set_disabled(id_of(ann, "admin"), true)),
      first.new_call(Server.people.set_role(ann_id, :family)),
    ]

    simulate(only: [], () => {
      _ = tasks.map_index(2, i => calls_at_once[i].send())
      expect [ann, first].count(it => it.post_call(Server.people.list()).status() == 200) == 1
    })
  })
}

test "an invitation can be withdrawn, unless the diary has their prayers" with scenarios {
  play(() => {
    temple = open_temple()
    for name in ["ann", "bo"] {
      temple.office.send(Server.people.invite(name, "{name}@example.com", :family))
    }

    (ann, bo) = (id_of(temple.office, "ann"), id_of(temple.office, "bo"))
    _ = temple.office.send(Server.requests.add(ann, temple.details("Dinshaw")))
    expect temple.office.send(Server.people.withdraw(ann)) fails e and e.message.contains("disable")
    temple.office.send(Server.people.withdraw(bo))
    expect temple.office.send(Server.requests.add(bo, temple.details("Jal"))) fails e
      and e.message == "That family no longer has an account."
  })
}

test "a priest whose invitation is withdrawn is no longer offered" with scenarios {
  play(() => {
    office = signed_in("admin")
    office.send(Server.people.invite("Zal", "zal@example.com", :priest))
    (zal, on) = (id_of(office, "zal"), date("2027-03-31"))
    _ = office.send(Server.absences.add(zal, on, none))
    office.send(Server.people.withdraw(zal))
    expect office.send(Server.assignments.candidates(on, :havan)).is_empty()
  })
}

test "the office opens a priest's list, and is warned before he's taken off duty"
    with scenarios, test_tabs {
  play(() => {
    busy = busy_day()
    busy.temple.assign(busy.jal, "2027-03-01", busy.kotwal)
    tab = busy.temple.office.open_tab("/people")
    expect tab.texts(css(".person b")) == ["Temple office", "dastur", "kotwal", "mistry", "wadia"]
    tab.click("Daily list of kotwal")
    expect tab.texts(css(".prayer-title")) == ["Baj for Jal"]

    tab.click("People")
    tab.click("Change kotwal@example.com")
    tab.click("Disable")
    expect tab.is_visible(
      "His coming ceremonies will keep their dates, and be flagged as needing a priest."
    )
    tab.click("Take him off duty")
    tab.click("Needed")
    expect tab.texts(css("td .prayer-title")) == ["Baj for Dinshaw", "Baj for Jal", "Baj for Perin"]
  })
}

test "a priest whose invitation is sent again keeps his ceremonies" with scenarios, test_tabs {
  play(() => {
    busy = busy_day()
    busy.temple.office.send(Server.people.invite("Zal", "zal@example.com", :priest))
    busy.temple.assign(busy.jal, "2027-03-31", id_of(busy.temple.office, "zal"))
    wait(8 * day)  // His link has expired.

    // The form's role is left as it was, which is family.
    (office, since) = (signed_in("admin"), checkpoint())
    tab = office.open_tab("/people")
    tab.type("Their name", "Zal")
    tab.type("Their email", "zal@example.com")
    tab.click("Invite")
    expect office.send(Server.request_pages.one(busy.jal)).upcoming[0].priest?.name == "Zal"
    expect tab.screen().contains("They've already been invited, with the role of priest.")

    tab.type("Their role", "priest")
    tab.click("Invite")
    anonymous().send(Server.reset.set_password(mailed_code("zal", since), "a-password"))
    expect signed_in("zal").open_tab("/duties?date=2027-03-31").texts(css(".prayer-title"))
      == ["Baj for Jal"]
  })
}

test "an invitation doesn't put a disabled priest back on duty" with scenarios {
  play(() => {
    office = signed_in("admin")
    inviting = Server.people.invite("Zal", "zal@example.com", :priest)
    office.send(inviting)
    zal = id_of(office, "zal")
    office.send(Server.people.set_disabled(zal, true))
    expect office.send(inviting) fails e and e.code == "taken"
    expect office.send(Server.duties.list(zal, none)) fails e and e.kind is :forbidden
  })
}
