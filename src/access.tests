import calls { Edit, Seen }
import server/access_test { Customer }
import server/scenarios { TestClient, anonymous }
import server/two_worlds
import ../share/dates { date }
import ../share/prayer { Assignment }
import ./assignments
import ./corrections
import ./duties
import ./main { play }
import ./people
import ./requests { Standing }
import ./rota { Rota }
import ./temple {
  Temple, ask, assigning, busy_day, changing, choosing, id_of, invited, joined, open_temple,
  previewing, signed_in, stopping, temple_for, ticking, viewed,
}

// This fails if a user can see or change what's another's, or use what's only for staff. It finds
// each export by itself. What's meant to be shared is listed here.
test "each route keeps users apart" with scenarios {
  set_time_limit(5m)
  access_test.run(play_in_temple, set_up_users, [
    :shared("/_calls/account/join"),
    :shared("/_calls/reset/*"),
    :shared("/_calls/calendars/list"),
  ])
}

// The test above lets a `:shared` route send anything. This one plays a scene twice, changing only
// a secret, and fails if any route then sends an outsider something different.
test "only staff can tell what a member's email address is" with scenarios {
  set_time_limit(5m)
  two_worlds.run(play_in_temple, worlds => {
    (admin, (bo, _)) = (signed_in("admin"), invited("bo"))
    temple = temple_for(admin)
    _ = ask(bo, temple.details("Jal"))
    _ = worlds.secretly_either(
      owner: admin,
      outsiders: [copy bo, anonymous()],
      () => admin.post_call(Server.people.invite("Ann", "ann@example.com", :family)),
      () => admin.post_call(Server.people.invite("Ann", "amy@example.com", :family)),
    )

    for outsider in [bo, anonymous()] { ask_as_the_office_would(outsider, temple) }
  })
}

// All that a priest may call is listed, so a route that's added later has to refuse him.
const only_for_administrators = """
  /_calls/* except /_calls/account/* /_calls/reset/* /_calls/session /_calls/sign_out /_calls/live
  /_calls/calendars/list /_calls/calendars/today /_calls/requests/* /_calls/prayers/upcoming
  /_calls/request_pages/mine /_calls/request_pages/one /_calls/duties/* /_calls/absences/*
  """

// This is called for each of two users, on one server. If the test can't make an export work, it
// prints a line to add here, and a release waits for that.
fn set_up_users(name: Str) -> Customer {
  (user, signed_out, admin) = (joined(name), joined("old-{name}"), signed_in("admin"))
  expect signed_out.post("/_calls/sign_out", "").status() == 204
  ((priest, priest_id), (leaver, leaver_id)) =
    (invited("priest-{name}", :priest), invited("left-{name}", :administrator))
  request_id = ask(user, temple_for(admin).details("Grandfather of {name}"))
  admin.send(Server.people.invite("guest-{name}", "guest-{name}@example.com", :family))
  _ = user.send(
    Server.requests.add(id_of(admin, name), temple_for(admin).details("Aunt of {name}"))
  )
  _ = admin.send(assigning(request_id, "2027-03-01", priest_id))
  _ = priest.send(Server.duties.list(none, none))
  priest.send(ticking(request_id, "2027-03-01"))
  _ = admin.send(assigning(request_id, "2027-03-31", priest_id))

  // This one is undone, so that the test can send it again as someone else.
  _ = admin.send(assigning(request_id, "2027-04-30", priest_id))
  seen = Assignment { request_id, date: date("2027-04-30"), priest_id }
  admin.send(Server.assignments.release(Seen.of(seen)))
  Customer {
    people: [user],
    staff: [copy admin, copy priest],  // A priest sees the requests that he prays for.
    staff_only: [
      "/_calls/people/*", "/_calls/calendars/add", "/_calls/calendars/remove",
      "/_calls/corrections/*", "/_calls/assignments/*", "/_calls/diary/*", "/_calls/duties/*",
      "/_calls/absences/*", "/_calls/request_pages/all", "/_calls/regulars/*", "/_calls/rota/*",
    ],
    refused: [(signed_out, "/_calls/account/my_name"), (priest, only_for_administrators)],
    leavers: [(leaver, admin.new_call(Server.people.set_disabled(leaver_id, true)))],
  }
}

fn play_in_temple(scene: fn()) {
  play(() => {
    _ = open_temple()
    scene()
  })
}

test "one family can't tell what another has asked for" with scenarios {
  set_time_limit(5m)
  two_worlds.run(play, worlds => {
    (temple, mistry, wadia) = (open_temple(), joined("mistry"), joined("wadia"))
    (priest, _) = invited("kotwal", :priest)
    for outsider in [copy wadia, copy priest] { _ = ask(outsider, temple.details("Jal")) }
    _ = worlds.secretly(
      owner: mistry,
      outsiders: [copy wadia, copy priest, anonymous()],
      () => mistry.post_call(Server.requests.add(none, temple.details("Dinshaw"))),
    )

    for outsider in [wadia, priest, anonymous()] { ask_as_the_office_would(outsider, temple) }
  })
}

type Secret = renamed | moved | stopped | given_a_priest | given_a_regular_priest | prayed

// The Wadias' prayer is in the same period as the Mistrys', and Kotwal prays it. He also has a
// request of his own, and another of the Mistrys' to pray, so each of his lists has something in
// it.
test "neither another family nor a working priest can tell what becomes of a request"
    with scenarios {
  set_time_limit(10m)
  secret = each(Secret.all)
  two_worlds.run(play, worlds => {
    (temple, mistry, wadia) = (open_temple(), joined("mistry"), joined("wadia"))
    ((kotwal, kotwal_id), (_, dastur_id)) = (invited("kotwal", :priest), invited("dastur", :priest))
    hidden = Standing {
      id: ask(mistry, temple.details("Dinshaw")),
      details: temple.details("Dinshaw"),
    }

    temple.assign(ask(wadia, temple.details("Jal")), "2027-03-01", kotwal_id)
    temple.assign(ask(mistry, temple.details("Perin", geh: :uzirin)), "2027-03-01", kotwal_id)
    _ = ask(kotwal, temple.details("Soli"))
    temple.assign(hidden.id, "2027-03-01", dastur_id)

    _ = worlds.secretly(owner: mistry, outsiders: [copy wadia, copy kotwal], () => match secret {
      :renamed => mistry.post_call(changing(hidden.id, hidden.details, temple.details("Roshan")))
      :moved => mistry.post_call(
        changing(hidden.id, hidden.details, temple.details("Dinshaw", :monthly(:behram)))
      )
      :stopped => mistry.post_call(stopping(hidden))
      :given_a_priest => temple.office.post_call(assigning(hidden.id, "2027-03-31", dastur_id))
      :given_a_regular_priest => temple.office.post_call(choosing(:request(hidden.id), kotwal_id))
      :prayed => temple.office.post_call(ticking(hidden.id, "2027-03-01"))
    })

    for outsider in [wadia, kotwal] { pry(outsider, temple, hidden) }
  })
}

// Both give the same prayers to the same priests.
test "neither a family nor a priest can tell a rota from a day that's shared out" with scenarios {
  set_time_limit(5m)
  two_worlds.run(play, worlds => {
    busy = busy_day()
    (office, dastur) = (busy.temple.office, signed_in("dastur"))
    rota = viewed(office, "2027-03-01", "2027-03-02")
    _ = worlds.secretly_either(
      owner: office,
      outsiders: [copy busy.mistry, copy dastur],
      () => office.post_call(rota.saving()),
      () => office.post_call(Server.assignments.fill_day(date("2027-03-01"))),
    )

    for outsider in [copy busy.mistry, dastur] { ask_as_the_office_would(outsider, busy.temple) }
  })
}

// two_worlds changes one input at a time. These calls need several to be right at once, as they
// would be for someone who knew the request as it was.
fn pry(outsider: TestClient, temple: Temple, hidden: Standing) {
  _ = outsider.post_call(changing(hidden.id, hidden.details, temple.details("Someone else")))
  _ = outsider.post_call(stopping(hidden))
  for on in ["2027-03-01", "2027-03-31"] { _ = outsider.post_call(ticking(hidden.id, on)) }
  _ = outsider.post_call(choosing(:request(hidden.id), none))
  ask_as_the_office_would(outsider, temple)
  _ = outsider.post_call(Server.requests.add(none, hidden.details))
}

// These have more combinations of inputs than two_worlds tries.
fn ask_as_the_office_would(outsider: TestClient, temple: Temple) {
  _ = outsider.post_call(Server.corrections.effect(temple.shahenshahi, date("2026-08-14")))
  _ = outsider.post_call(choosing(:family("nobody"), none))
  _ = outsider.post_call(previewing("2027-03-01", "2027-03-31"))
  empty = Rota { first: date("2027-03-01"), last: date("2027-03-31"), assignments: [] }
  _ = outsider.post_call(Server.rota.save(Seen.of(empty)))
  _ = outsider.post_call(Server.rota.undo(1))
  for person in temple.office.send(Server.people.list()).filter(it => it.is_invited) {
    change = Edit.of(Text("ann@example.com"), "thief@example.com")
    _ = outsider.post_call(Server.people.change_address(person.id, change))
  }

  _ = outsider.post_call(Server.people.change_address("nobody", Edit.of("", "ann@example.com")))
  for on in ["2027-03-01", "2027-03-31"] {
    _ = outsider.post_call(Server.assignments.candidates(date(on), :havan))
  }
}
