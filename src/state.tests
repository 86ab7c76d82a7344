// These tests break each rule on purpose. The mutations never do, so nothing else would notice if
// one were weakened or removed.
import ../share/dates { date }

// This prayer is on Roj Fravardin, which falls on 30 January, 1 March and 31 March 2027.
fn sample_request() -> Request {
  schedule = Schedule {
    calendar_id: "shahenshahi",
    recurrence: :monthly(:fravardin),
    geh: :havan,
    starts: date("2027-01-01"),
  }

  Request { in_memory_of: "Dinshaw", ceremony: :baj, note: "", schedule }
}

fn sample_state() -> State {
  var sample = State {}
  new_year = date("2026-08-15")
  sample.calendars.insert("shahenshahi", Calendar { name: "Shahenshahi", new_year })
  sample.requests.insert("dinshaw", Private("mistry", sample_request()))
  sample.requests.insert("jal", Private("wadia", sample_request()))
  for id in ["kotwal", "dastur"] { sample.priests.insert(id, Priest {}) }
  for on in ["2027-01-30", "2027-03-01"] { book(edit sample, on, "dinshaw", "kotwal") }
  sample
}

fn book(edit db: State, on: Str, request_id: Str, priest_id: Str, geh: Geh = :havan) {
  db.bookings.put((date(on), request_id), Booking { priest_id, geh })
}

// Whether the rules let someone make this edit to the sample, on 1 March.
fn is_allowed(user_id: Str, role: Role, make_edit: fn(edit State)) -> Bool {
  rule_broken(sample_state(), user_id, role, make_edit) is none
}

// The name of the first rule that the edit breaks.
fn rule_broken(before: State, user_id: Str, role: Role, make_edit: fn(edit State)) -> Text? {
  var after = copy before
  var tx = saved_state.fake_tx(user_id, date("2027-03-01").start_of_day() + 9h, role.rank())
  make_edit(edit after)
  saved_state.run_rules(before, after, edit tx)
  tx.broken_rule.map(it => "{it.text()}")
}

test "only an administrator can set someone else's name" {
  expect is_allowed("mistry", :family, db => db.names.put("mistry", "Mistry"))
  expect not is_allowed("kotwal", :priest, db => db.names.put("mistry", "Mistry"))
  expect is_allowed("office", :administrator, db => db.names.put("mistry", "Mistry"))
}

test "only an administrator can change the calendars" {
  role = each(Role.family, Role.priest, Role.administrator)
  can_rename = is_allowed("someone", role, db => {
    _ = db.calendars.update("shahenshahi", calendar => { calendar.name = "Shenshai" })
  })

  expect can_rename == (role is :administrator)
}

fn put_request(edit db: State, id: Str, family_id: Str, change: fn(edit Request)) {
  var request = sample_request()
  if not db.requests.has(id) { request.schedule.starts = date("2027-03-01") }
  change(edit request)
  db.requests.put(id, Private(family_id, request))
}

test "only its family or an administrator can make or change a request" {
  id = each("dinshaw", "new")
  (user_id, role, may) = each(
    ("mistry", Role.family, true),
    ("office", Role.administrator, true),
    ("wadia", Role.family, false),
    ("kotwal", Role.priest, false),
  )

  expect may == is_allowed(user_id, role, db => put_request(edit db, id, "mistry", it => {
    it = it.reworded(Words { ..it.latest_words(), note: "Hi" }, date("2027-03-01"))
  }))
}

fn office_may(make_edit: fn(edit State)) -> Bool { is_allowed("office", :administrator, make_edit) }

test "a request keeps its family and its schedule" {
  expect not office_may(db => put_request(edit db, "dinshaw", "wadia", _ => {}))
  expect not office_may(db => db.requests.remove("dinshaw"))
  expect not office_may(db => {
    put_request(edit db, "dinshaw", "mistry", it => { it.schedule.geh = :uzirin })
  })
}

test "a request's calendar exists" {
  expect not office_may(db => db.calendars.remove("shahenshahi"))
  expect not office_may(db => {
    put_request(edit db, "new", "mistry", it => { it.schedule.calendar_id = "kadmi" })
  })
}

test "only an administrator can add or remove a priest" {
  expect office_may(db => db.priests.put("mistry", Priest {}))
  expect not is_allowed("mistry", :family, db => db.priests.put("mistry", Priest {}))
  expect not is_allowed("kotwal", :priest, db => db.priests.remove("dastur"))
}

test "only an administrator can assign a priest" {
  request_id = each("jal", "dinshaw")
  expect office_may(db => book(edit db, "2027-03-01", request_id, "dastur"))
  expect not is_allowed("dastur", :priest, db => book(edit db, "2027-03-01", request_id, "dastur"))
}

test "a priest never has two ceremonies in one period" {
  expect office_may(db => book(edit db, "2027-03-31", "jal", "kotwal"))
  expect not office_may(db => book(edit db, "2027-03-01", "jal", "kotwal"))
}

test "a priest is put down for a prayer on its own date, and in its own period" {
  expect not office_may(db => book(edit db, "2027-03-02", "jal", "dastur"))
  expect not office_may(db => book(edit db, "2027-03-01", "jal", "kotwal", geh: :uzirin))
  expect not office_may(db => book(edit db, "2027-03-01", "nobody", "dastur"))
}

test "no priest stays down for a prayer that has stopped or moved" {
  expect not office_may(db => {
    put_request(edit db, "dinshaw", "mistry", it => { it.stops = date("2027-03-01") })
  })

  expect not office_may(db => {
    _ = db.calendars.update("shahenshahi", it => { it.new_year = date("2026-08-16") })
  })
}

test "a ceremony whose day has passed keeps its priest" {
  expect office_may(db => db.bookings.remove((date("2027-03-01"), "dinshaw")))
  expect not office_may(db => db.bookings.remove((date("2027-01-30"), "dinshaw")))
  expect not office_may(db => book(edit db, "2027-01-30", "dinshaw", "dastur"))
}

test "only a serving priest has ceremonies to come" {
  expect not office_may(db => book(edit db, "2027-03-01", "jal", "mistry"))
  expect not office_may(db => db.priests.remove("kotwal"))
  expect not office_may(db => set_serving(edit db, "kotwal", false))
}

fn tick(edit db: State, on: Str) {
  db.bookings.put((date(on), "dinshaw"), Booking {
    priest_id: "kotwal",
    geh: :havan,
    is_prayed: true,
  })
}

test "only its priest or an administrator can tick off a ceremony, and not before its day" {
  expect is_allowed("kotwal", :priest, db => tick(edit db, "2027-03-01"))
  expect not is_allowed(each("dastur", "mistry"), :priest, db => tick(edit db, "2027-03-01"))
  expect not is_allowed("wadia", :family, db => db.bookings.remove((date("2027-03-01"), "dinshaw")))
  expect not office_may(db => tick(edit db, "2027-03-31"))
}

fn go_away(edit db: State, priest_id: Str, on: Str) {
  db.priests.put(priest_id, Priest { absences: [Absence { first: date(on), last: date(on) }] })
}

test "a priest says only when he's away himself, and has no ceremonies then" {
  expect is_allowed("kotwal", :priest, db => go_away(edit db, "kotwal", "2027-03-02"))
  expect not is_allowed("kotwal", :priest, db => go_away(edit db, "dastur", "2027-03-02"))
  expect not is_allowed("kotwal", :priest, db => go_away(edit db, "kotwal", "2027-03-01"))
}

// ## Each rule by its name
// An edit often breaks several rules, so a refusal alone doesn't show that a given one is there.

fn office_breaks(make_edit: fn(edit State)) -> Text? {
  rule_broken(sample_state(), "office", :administrator, make_edit)
}

test "a request that has no priests still keeps its schedule" {
  rule = "a request keeps its family and its schedule"
  expect office_breaks(db => db.requests.remove("jal")) == rule
  expect office_breaks(db => put_request(edit db, "jal", "wadia", it => {
    it.schedule.geh = :uzirin
  })) == rule
}

test "a priest can't give his own ceremony to another" {
  expect rule_broken(
    sample_state(),
    "kotwal",
    :priest,
    db => book(edit db, "2027-03-01", "dinshaw", "dastur"),
  ) == "only an administrator can assign a priest"
}

fn stop_jal(edit db: State, on: Date?) {
  put_request(edit db, "jal", "wadia", it => { it.stops = on })
}

test "a prayer whose day has passed keeps its date, even if it never had a priest" {
  rule = "a prayer whose day has passed keeps its date"
  expect office_breaks(db => stop_jal(edit db, date("2027-03-01"))) is none
  expect office_breaks(db => stop_jal(edit db, date("2027-02-28"))) == rule

  var stopped = sample_state()
  stop_jal(edit stopped, date("2027-01-15"))
  expect rule_broken(stopped, "office", :administrator, db => stop_jal(edit db, none)) == rule
}

test "a new request can't start in the past" {
  expect office_breaks(db => put_request(edit db, "new", "wadia", _ => {})) is none
  expect office_breaks(db => put_request(edit db, "new", "wadia", it => {
    it.schedule.starts = date("2027-02-28")
  })) == "a prayer whose day has passed keeps its date"
}

test "nobody is put down for a ceremony that has passed, or as having already prayed one" {
  rule = "a priest is only given a ceremony that's still to be prayed"
  priest_id = each("dastur", "mistry")
  expect office_breaks(db => book(edit db, "2027-01-30", "jal", priest_id)) == rule
  expect office_breaks(db => {
    db.bookings.put((date("2027-03-01"), "jal"), Booking {
      priest_id,
      geh: :havan,
      is_prayed: true,
    })
  }) == rule
}

test "a ceremony that was prayed today keeps its priest" {
  var prayed = sample_state()
  tick(edit prayed, "2027-03-01")
  rule = "a ceremony that's been prayed, or whose day has passed, keeps its priest"
  expect rule_broken(
    prayed,
    "office",
    :administrator,
    db => db.bookings.remove((date("2027-03-01"), "dinshaw")),
  ) == rule
  expect rule_broken(
    prayed,
    "office",
    :administrator,
    db => book(edit db, "2027-03-01", "dinshaw", "dastur"),
  ) == rule
}

fn rename(edit db: State, id: Str, family_id: Str, from: Str) {
  put_request(edit db, id, family_id, it => {
    it = it.reworded(Words { ..it.latest_words(), in_memory_of: "Rusi" }, date(from))
  })
}

test "a ceremony that's been prayed, or whose day has passed, keeps its words" {
  rule = "a ceremony that's been prayed, or whose day has passed, keeps its words"
  expect office_breaks(db => put_request(edit db, "jal", "wadia", it => { it.note = "Hi" })) == rule
  expect office_breaks(db => rename(edit db, "jal", "wadia", "2027-01-30")) == rule
  expect office_breaks(db => rename(edit db, "dinshaw", "mistry", "2027-03-01")) is none

  var prayed = sample_state()
  tick(edit prayed, "2027-03-01")
  broken = ["2027-03-01", "2027-03-02"].map(from => {
    rule_broken(prayed, "mistry", :family, db => rename(edit db, "dinshaw", "mistry", from))
  })

  expect broken[0] == rule and broken[1] is none
}

test "changing a request again and again doesn't make it grow" {
  var request = sample_request()
  for i in 0..100 {
    from = dates.plus_days(date("2027-03-01"), i % 2)
    request = request.reworded(Words { ..request.latest_words(), note: "{i}" }, from)
  }

  expect request.earlier_words.map(it => it.words.note) == ["", "98"]
}

test "a priest who's away isn't given a ceremony" {
  var away = sample_state()
  go_away(edit away, "dastur", "2027-03-01")
  expect rule_broken(
    away,
    "office",
    :administrator,
    db => book(edit db, "2027-03-01", "jal", "dastur"),
  ) == "only a serving priest is given a ceremony, and not while he's away"
}

fn set_serving(edit db: State, priest_id: Str, is_serving: Bool) {
  _ = db.priests.update(priest_id, priest => { priest.is_serving = is_serving })
}

test "a priest who's off duty keeps his days away" {
  var away = sample_state()
  away.names.put("dastur", "Dastur")
  go_away(edit away, "dastur", "2027-03-31")
  was_serving = each(true, false)
  set_serving(edit away, "dastur", was_serving)

  rule = "a priest who's off duty keeps his days away"
  blank = Priest { is_serving: not was_serving }
  expect rule_broken(away, "office", :administrator, db => db.priests.remove("dastur")) == rule
  expect rule_broken(away, "office", :administrator, db => db.priests.put("dastur", blank)) == rule
  expect rule_broken(away, "office", :administrator, db => {
    set_serving(edit db, "dastur", not was_serving)
  }) is none
}

test "a priest who's off duty isn't given a ceremony, and can't put himself back" {
  var off_duty = sample_state()
  set_serving(edit off_duty, "dastur", false)
  expect rule_broken(off_duty, "office", :administrator, db => {
    book(edit db, "2027-03-01", "jal", "dastur")
  }) == "only a serving priest is given a ceremony, and not while he's away"

  expect rule_broken(off_duty, "dastur", :family, db => set_serving(edit db, "dastur", true))
    == "only an administrator can add or remove a priest, or say that another is away"
}

test "only an administrator chooses a regular priest, and only one who's serving" {
  is_for_family = each(true, false)
  (user_id, role, priest_id, rule) = each(
    ("office", Role.administrator, "dastur", ""),
    ("office", Role.administrator, "wadia", "only a serving priest is chosen as a regular priest"),
    ("mistry", Role.family, "dastur", "only an administrator chooses a regular priest"),
    ("dastur", Role.priest, "dastur", "only an administrator chooses a regular priest"),
  )

  broken = rule_broken(sample_state(), user_id, role, db => {
    if is_for_family {
      db.family_priests.put("mistry", priest_id)
    } else {
      db.request_priests.put("dinshaw", priest_id)
    }
  })

  expect (broken else "") == rule
}

test "a family can only carry a regular priest over from a request that it moves" {
  var sample = sample_state()
  sample.request_priests.put("jal", "dastur")
  (priest_id, is_moved) = (each("dastur", "kotwal"), each(true, false))
  broken = rule_broken(sample, "wadia", :family, db => {
    if is_moved { stop_jal(edit db, date("2027-03-01")) }
    put_request(edit db, "new", "wadia", _ => {})
    db.request_priests.put("new", priest_id)
  })

  rule = "only an administrator chooses a regular priest"
  expect (broken else "") == if is_moved and priest_id == "dastur" { "" } else { rule }
  expect rule_broken(sample, "wadia", :family, db => db.request_priests.remove("jal")) == rule
}

test "an account that's removed has no regular priest, and is nobody's" {
  var sample = sample_state()
  for id in ["mistry", "kotwal", "dastur"] { sample.names.put(id, "Someone") }
  sample.family_priests.put("mistry", "kotwal")
  sample.request_priests.put("jal", "dastur")
  removed = each("mistry", "kotwal", "dastur")
  expect rule_broken(sample, "office", :administrator, db => db.names.remove(removed))
    == "an account that's removed has no regular priest, and is nobody's"
}

fn save_rota(edit db: State, number: Int) {
  (first, last) = (date("2027-03-01"), date("2027-03-31"))
  db.last_rota = SavedRota { number, first, last, saved_on: first }
}

fn mark_undone(edit db: State) {
  if edit db.last_rota is some(rota) { rota.is_undone = true }
}

fn book_by_rota(edit db: State, request_id: Str, priest_id: Str, rota: Int) {
  db.bookings.put((date("2027-03-31"), request_id), Booking { priest_id, geh: :havan, rota })
}

// The second rota has given Dinshaw's prayer on 31 March to Kotwal.
fn sample_with_rota() -> State {
  var sample = sample_state()
  save_rota(edit sample, 2)
  book_by_rota(edit sample, "dinshaw", "kotwal", 2)
  sample
}

fn office_breaks_after_rota(make_edit: fn(edit State)) -> Text? {
  rule_broken(sample_with_rota(), "office", :administrator, make_edit)
}

test "only an administrator can save or undo a rota" {
  (role, rule) = (each(Role.family, Role.priest), "only an administrator can save or undo a rota")
  expect rule_broken(sample_with_rota(), "kotwal", role, db => save_rota(edit db, 3)) == rule
  expect rule_broken(sample_with_rota(), "kotwal", role, db => mark_undone(edit db)) == rule
}

test "the last rota is only undone, or replaced by the next" {
  rule = "the last rota is only undone, or replaced by the next"
  expect office_breaks_after_rota(db => save_rota(edit db, 3)) is none
  expect office_breaks_after_rota(db => save_rota(edit db, 1)) == rule
  expect office_breaks_after_rota(db => { db.last_rota = none }) == rule
  expect office_breaks_after_rota(db => mark_undone(edit db)) is none

  var undone = sample_with_rota()
  mark_undone(edit undone)
  expect rule_broken(undone, "office", :administrator, db => save_rota(edit db, 2)) == rule
}

test "an assignment is a rota's only if that rota made it, and it still has that priest" {
  expect office_breaks_after_rota(db => {
    save_rota(edit db, 3)
    book_by_rota(edit db, "jal", "dastur", 3)
  }) is none

  rule = "an assignment is a rota's only if that rota made it, and it still has that priest"
  expect office_breaks_after_rota(db => book_by_rota(edit db, "jal", "dastur", each(2, 3))) == rule
  expect office_breaks_after_rota(db => book_by_rota(edit db, "dinshaw", "dastur", 2)) == rule
  expect office_breaks_after_rota(db => {
    save_rota(edit db, 3)
    book_by_rota(edit db, "dinshaw", "kotwal", 3)
  }) == rule
}
