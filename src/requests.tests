import server/scenarios { TestClient, anonymous }
import ./account { joined }
import ./main { play }
import ./people { invited }
import ./request_pages
import ./temple { ask, open_temple }

fn standing(family: TestClient, id: Str) -> Standing {
  family.send(Server.request_pages.one(id)).summary.standing
}

pub fn stop_request(family: TestClient, id: Str) {
  family.send(Server.requests.stop(Seen.of(standing(family, id))))
}

test "another family or a priest can't read, change or stop a request" with scenarios {
  play(() => {
    temple = open_temple()
    (mistry, details) = (joined("mistry"), temple.details("Dinshaw"))
    id = ask(mistry, details)
    (stranger, _) = invited("wadia", each(:family, :priest))

    expect stranger.send(Server.request_pages.one(id)) fails e and e.kind is :not_found
    change = Edit.of(details, temple.details("Someone else"))
    expect stranger.send(Server.requests.update(id, change)) fails e and e.kind is :not_found
    seen = Seen.of(Standing { id, details })
    expect stranger.send(Server.requests.stop(seen)) fails e and e.kind is :not_found
    expect anonymous().send(Server.request_pages.one(id)) fails e and e.kind is :signed_out
    expect standing(mistry, id).details == details
  })
}

test "only an administrator can ask on another family's behalf" with scenarios {
  play(() => {
    temple = open_temple()
    (mistry, mistry_id) = invited("mistry")
    asking = Server.requests.add(mistry_id, temple.details("Dinshaw"))
    expect joined("wadia").send(asking) fails e and e.kind is :forbidden
    id = temple.office.send(asking)
    expect standing(mistry, id).details.in_memory_of == "Dinshaw"
  })
}

test "a screen that's out of date can't stop or change a request" with scenarios {
  play(() => {
    temple = open_temple()
    (mistry, before, after) =
      (joined("mistry"), temple.details("Dinsha"), temple.details("Dinshaw"))
    id = ask(mistry, before)
    _ = temple.office.send(Server.requests.update(id, Edit.of(before, after)))
    stopping = Server.requests.stop(Seen.of(Standing { id, details: before }))
    expect mistry.send(stopping) fails e and e.code == "changed_elsewhere"

    stop_request(mistry, id)
    expect temple.office.send(Server.requests.update(id, Edit.of(after, before))) fails e
      and e.message.contains("already been stopped")
  })
}

test "a request needs a calendar that exists" with scenarios {
  play(() => {
    details = Details { ..open_temple().details("Dinshaw"), calendar_id: "fasli" }
    expect ask(joined("mistry"), details) fails e and e.message.contains("has been removed")
  })
}

test "one account can't flood the diary" with scenarios {
  play(() => {
    (details, (mistry, mistry_id)) = (open_temple().details("Dinshaw"), invited("mistry"))
    for _ in 0..300 { _ = ask(mistry, details) }
    expect ask(mistry, details) fails e and e.message.contains("ask the office")
    _ = account.signed_in("admin").send(Server.requests.add(mistry_id, details))
  })
}
