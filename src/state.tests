// These tests break each rule on purpose. The mutations never do, so nothing else would notice if
// one were weakened or removed.
import ../share/dates { date }

// The Mistrys' prayer is on Roj Fravardin, which falls on 30 January, 1 March and 31 March 2027.
fn sample_request() -> Request {
  schedule = Schedule {
    calendar_id: "shahenshahi",
    recurrence: :monthly(:fravardin),
    geh: :havan,
    starts: date("2027-01-01"),
  }

  Request { in_memory_of: "Dinshaw", ceremony: :baj, note: "", schedule }
}

fn sample_state() -> State {
  var sample = State {}
  new_year = date("2026-08-15")
  sample.calendars.insert("shahenshahi", Calendar { name: "Shahenshahi", new_year })
  sample.requests.insert("dinshaw", Private("mistry", sample_request()))
  sample
}

// Whether the rules let someone make this edit to the sample.
fn is_allowed(user_id: Str, role: Role, make_edit: fn(edit State)) -> Bool {
  before = sample_state()
  var after = copy before, tx = saved_state.fake_tx(user_id, Moment.epoch(), role.rank())
  make_edit(edit after)
  saved_state.run_rules(before, after, edit tx)
  tx.broken_rule is none
}

test "only an administrator can set someone else's name" {
  expect is_allowed("mistry", :family, db => db.names.put("mistry", "Mistry"))
  expect not is_allowed("kotwal", :priest, db => db.names.put("mistry", "Mistry"))
  expect is_allowed("office", :administrator, db => db.names.put("mistry", "Mistry"))
}

test "only an administrator can change the calendars" {
  role = each(Role.family, Role.priest, Role.administrator)
  can_rename = is_allowed("someone", role, db => {
    _ = db.calendars.update("shahenshahi", calendar => { calendar.name = "Shenshai" })
  })

  expect can_rename == (role is :administrator)
}

fn put_request(edit db: State, id: Str, family_id: Str, change: fn(edit Request)) {
  var request = sample_request()
  change(edit request)
  db.requests.put(id, Private(family_id, request))
}

test "only its family or an administrator can make or change a request" {
  id = each("dinshaw", "new")
  (user_id, role, may) = each(
    ("mistry", Role.family, true),
    ("office", Role.administrator, true),
    ("wadia", Role.family, false),
    ("kotwal", Role.priest, false),
  )

  expect may
    == is_allowed(user_id, role, db => put_request(edit db, id, "mistry", it => { it.note = "Hi" }))
}

fn office_may(make_edit: fn(edit State)) -> Bool { is_allowed("office", :administrator, make_edit) }

test "a request keeps its family and its schedule" {
  expect not office_may(db => put_request(edit db, "dinshaw", "wadia", _ => {}))
  expect not office_may(db => db.requests.remove("dinshaw"))
  expect not office_may(db => {
    put_request(edit db, "dinshaw", "mistry", it => { it.schedule.geh = :uzirin })
  })
}

test "a request's calendar exists" {
  expect not office_may(db => db.calendars.remove("shahenshahi"))
  expect not office_may(db => {
    put_request(edit db, "new", "mistry", it => { it.schedule.calendar_id = "kadmi" })
  })
}
