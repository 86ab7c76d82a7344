// The rules about which priest is down for which prayer, and about ticking it off.
part of state

// ## Assigning

fn only_the_office_assigns(before: State, after: State, edit tx: Tx) {
  holds = is_office(tx)
    or after.bookings.all_new_values(before.bookings, booking => booking.priest_id, _ => false)
  is_kept = tx.keeps_rule("only an administrator can assign a priest", holds)
  proved require is_kept
}

// The next rule lets off what's on record, so this keeps a booking from starting out that way.
fn only_coming_ceremonies_are_assigned(before: State, after: State, edit tx: Tx, today: Date) {
  holds = after.bookings.all_changes(before.bookings, (key, old_row, new_row) => {
    booking = new_row else return true
    old_row?.priest_id == booking.priest_id or (key.0 >= today and not booking.is_prayed)
  })

  is_kept = tx.keeps_rule("a priest is only given a ceremony that's still to be prayed", holds)
  proved require is_kept
}

fn only_present_priests_are_assigned(before: State, after: State, edit tx: Tx, today: Date) {
  holds = after.bookings.all_changes(before.bookings, (key, _, new_row) => {
    booking = new_row else return true
    booking.is_settled(key.0, today) or after.is_present(booking.priest_id, key.0)
  })

  is_kept =
    tx.keeps_rule("only a serving priest is given a ceremony, and not while he's away", holds)
  proved require is_kept
}

// `State.invariants` gives this rule its name, and has it proved.
fn no_priest_has_two_in_one_period(before: State, after: State) -> Bool {
  claim if after.new_bookings_are_alone(before) { result }

  after.bookings.all_changes(before.bookings, (key, old_row, new_row) => {
    booking = new_row else return true
    period = (booking.priest_id, key.0, Int(booking.geh))
    was_there =
      old_row is some(was) and was.priest_id == booking.priest_id and was.geh == booking.geh
    was_there
      or after.bookings.all_with_key(it => it.period, period).keys().all(other => other == key)
  })
}

fn only_real_prayers_are_assigned(before: State, after: State, edit checks: Checks) {
  holds = after.bookings.all_changes(before.bookings, (key, old_row, new_row) => {
    booking = new_row else return true
    old_row?.geh == booking.geh or has_prayer(after, key, booking.geh)
  })

  is_kept = checks.keeps_rule(
    "a priest is put down for a prayer on its own date, and in its own period",
    holds,
  )
  proved require is_kept
}

fn has_prayer(db: State, key: (Date, Text), geh: Geh) -> Bool {
  (date, request_id) = key
  db.requests.get(request_id) is some(stored)
    and unseal(stored) is some(request)
    and db.calendars.get(request.schedule.calendar_id) is some(calendar)
    and request.falls_on(calendar, date)
    and request.schedule.geh == geh
}

// ## Ticking off

// A family that stops its request also takes the priests off it.
fn only_its_priest_or_the_office_ticks(before: State, after: State, edit tx: Tx) {
  holds = is_office(tx) or after.bookings.all_changes(before.bookings, (key, old_row, new_row) => {
    old_row?.priest_id == tx.user_id
      or (new_row is none and after.requests.get(key.1)?.owner == tx.user_id)
  })

  is_kept = tx.keeps_rule("only its priest or an administrator can tick off a ceremony", holds)
  proved require is_kept
}

fn nothing_is_ticked_early(before: State, after: State, edit tx: Tx, today: Date) {
  holds = after.bookings.all_changes(before.bookings, (key, _, new_row) => {
    new_row?.is_prayed != true or key.0 <= today
  })

  is_kept = tx.keeps_rule("no ceremony is ticked off before its day", holds)
  proved require is_kept
}

// ## Taking priests off

fn prayed_or_past_ceremonies_keep_their_priests(
  before: State,
  after: State,
  edit tx: Tx,
  today: Date,
) {
  holds = after.bookings.all_changes(before.bookings, (key, old_row, new_row) => {
    was = old_row else return true
    is_open = key.0 >= today and not was.is_prayed
    is_open or new_row?.priest_id == was.priest_id
  })

  is_kept =
    tx.keeps_rule("a ceremony that's been prayed, or whose day has passed, keeps its priest", holds)
  proved require is_kept
}

fn absent_priests_are_taken_off(before: State, after: State, edit tx: Tx, today: Date) {
  holds = after.priests.all_changes(before.priests, (id, _, _) => {
    after.open_bookings_of(id, today).all(key => after.is_present(id, key.0))
  })

  tx.guard_rule("a priest who leaves or goes away is taken off his ceremonies", holds)
}

fn stopped_or_moved_prayers_lose_their_priests(before: State, after: State, edit checks: Checks) {
  holds = after.requests.all_changes(before.requests, (id, _, _) => {
    all_have_prayers(after, after.bookings.all_with_key(it => it.request, id).keys())
  })
    and after.calendars.all_changes(before.calendars, (_, old_row, _) => {
      old_row is none or all_have_prayers(after, after.bookings.all().keys())
    })

  checks.guard_rule("no priest stays down for a prayer that has stopped or moved", holds)
}

fn all_have_prayers(db: State, keys: [(Date, Text)]) -> Bool {
  keys.all(key => db.bookings.get(key) is some(booking) and has_prayer(db, key, booking.geh))
}

// ## For the proofs

spec fn State.has_no_newly_absent_priests(self, before: State, today: Date) -> Bool {
  every key: (Date, Text) {
    if @bookings.row(key) is some(it) and key.0 >= today and not it.is_prayed {
      if before.is_present(it.priest_id, key.0) { @is_present(it.priest_id, key.0) }
    }
  }
}

// A request keeps its schedule, so a prayer can only go in these two ways. Both let off a tick on a
// later date, which would need the clock to have gone back.

pub spec fn State.has_no_newly_stopped_bookings(self, before: State, today: Date) -> Bool {
  every key: (Date, Text) {
    if @bookings.row(key) is some(it) and @saved_request(key.1)?.stops is some(stop) {
      key.0 < stop or before.saved_request(key.1)?.stops == stop or (it.is_prayed and key.0 > today)
    }
  }
}

spec fn State.has_no_newly_moved_bookings(self, before: State, today: Date) -> Bool {
  every key: (Date, Text) {
    if @bookings.row(key) is some(it)
        and (key.0 <= today or not it.is_prayed)
        and before.has_prayer_on(key.1, key.0)
        and before.saved_request(key.1) is some(request) {
      @calendars.row(request.schedule.calendar_id) is some(calendar)
        and request.falls_on(calendar, key.0)
    }
  }
}

// A loop that assigns priests keeps these two true, and the rules follow from them.

pub spec fn State.new_bookings_are_alone(self, before: State) -> Bool {
  every key: (Date, Text) {
    if @bookings.row(key) is some(booking) and before.bookings.row(key) != some(booking) {
      every other: (Date, Text) {
        if other.0 == key.0 and @bookings.row(other) is some(it) {
          other == key or it.priest_id != booking.priest_id or it.geh != booking.geh
        }
      }
    }
  }
}

pub spec fn State.new_bookings_can_be_prayed(self, before: State) -> Bool {
  every key: (Date, Text) {
    if @bookings.row(key) is some(booking) and before.bookings.row(key) != some(booking) {
      has_prayer(before, key, booking.geh) and before.is_present(booking.priest_id, key.0)
    }
  }
}
