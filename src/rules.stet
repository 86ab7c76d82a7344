// The rules that every change has to follow, whichever mutation made it. If one is broken, nothing
// is saved. Those with a `proved require` are also proved of every mutation.
part of state

pub State is saved_state.Stored {
  keeps_members = true
  keeps_jobs = true
  staff_role = Role.administrator.rank()  // The lowest rank for an export that takes `Staff`.

  // Who may change what, and how.
  fn rules(before: State, after: State, edit tx: saved_state.Tx) {
    // A new table won't compile until it's listed here.
    State {
      names,
      calendars,
      requests: _,
      priests,
      bookings: _,
      family_priests: _,
      request_priests: _,
      last_rota,
    } = after

    is_office = tx.role >= Role.administrator.rank()
    today = dates.today(tx.now)

    only_own_name = names.all_changes(before.names, (id, _, _) => id == tx.user_id)
    kept_names =
      tx.keeps_rule("only an administrator can set someone else's name", is_office or only_own_name)
    proved require kept_names

    kept_calendars = tx.keeps_rule(
      "only an administrator can change the calendars",
      is_office or calendars.all_changes(before.calendars, (_, _, _) => false),
    )
    proved require kept_calendars

    only_own_absences = priests.all_changes(before.priests, (id, old_row, new_row) => {
      id == tx.user_id and old_row?.is_serving == true and new_row?.is_serving == true
    })

    kept_priests = tx.keeps_rule(
      "only an administrator can add or remove a priest, or say that another is away",
      is_office or only_own_absences,
    )
    proved require kept_priests

    kept_days_away =
      tx.keeps_rule("a priest who's off duty keeps his days away", keeps_days_away(before, after))
    proved require kept_days_away

    kept_own_requests = tx.keeps_rule(
      "only its family or an administrator can make or change a request",
      is_office or changes_only_own_requests(before, after, tx.user_id),
    )
    proved require kept_own_requests

    kept_schedules =
      tx.keeps_rule("a request keeps its family and its schedule", keeps_schedules(before, after))
    proved require kept_schedules

    kept_dates = tx.keeps_rule(
      "a prayer whose day has passed keeps its date",
      keeps_earlier_dates(before, after, today),
    )
    proved require kept_dates

    kept_words = tx.keeps_rule(
      "a ceremony that's been prayed, or whose day has passed, keeps its words",
      keeps_earlier_words(before, after, today),
    )
    proved require kept_words

    kept_assigning = tx.keeps_rule(
      "only an administrator can assign a priest",
      is_office or assigns_nobody(before, after),
    )
    proved require kept_assigning

    kept_rota_office = tx.keeps_rule(
      "only an administrator can save or undo a rota",
      is_office or last_rota == before.last_rota,
    )
    proved require kept_rota_office

    kept_rota_turns = tx.keeps_rule(
      "the last rota is only undone, or replaced by the next",
      takes_rotas_in_turn(before, after),
    )
    proved require kept_rota_turns

    kept_rota_credit = tx.keeps_rule(
      "an assignment is a rota's only if that rota made it, and it still has that priest",
      credits_rotas_with_only_their_own(before, after),
    )
    proved require kept_rota_credit

    kept_choosing = tx.keeps_rule(
      "only an administrator chooses a regular priest",
      is_office or chooses_nobody(before, after),
    )
    proved require kept_choosing

    kept_choices_serving = tx.keeps_rule(
      "only a serving priest is chosen as a regular priest",
      chooses_only_serving_priests(before, after),
    )
    proved require kept_choices_serving

    kept_no_regulars = tx.keeps_rule(
      "an account that's removed has no regular priest, and is nobody's",
      forgets_removed_accounts(before, after),
    )
    proved require kept_no_regulars

    kept_ticking = tx.keeps_rule(
      "only its priest or an administrator can tick off a ceremony",
      is_office or changes_only_own_bookings(before, after, tx.user_id),
    )
    proved require kept_ticking

    kept_tick_dates = tx.keeps_rule(
      "no ceremony is ticked off before its day",
      ticks_nothing_early(before, after, today),
    )
    proved require kept_tick_dates

    kept_record = tx.keeps_rule(
      "a ceremony that's been prayed, or whose day has passed, keeps its priest",
      keeps_the_record(before, after, today),
    )
    proved require kept_record

    kept_to_come = tx.keeps_rule(
      "a priest is only given a ceremony that's still to be prayed",
      books_only_whats_to_come(before, after, today),
    )
    proved require kept_to_come

    kept_on_duty = tx.keeps_rule(
      "only a serving priest is given a ceremony, and not while he's away",
      books_only_serving_priests(before, after, today),
    )
    proved require kept_on_duty

    tx.guard_rule(
      "a priest who leaves or goes away is taken off his ceremonies",
      releases_absent_priests(before, after, today),
    )

    // That guard and the one for stale bookings also refuse rows that were wrong already, and a
    // proof starts from any rows. So what's proved is that no change makes a booking wrong. The
    // tests that break a rule on purpose skip this.
    if not tx.skips_proof {
      proved require after.has_no_newly_absent_priests(before, today)
      proved require after.has_no_newly_stopped_bookings(before, today)
      proved require after.has_no_newly_moved_bookings(before, today)

      // So a new rota's number is on no booking but its own.
      proved require if before.credits_only_saved_rotas() { after.credits_only_saved_rotas() }
    }
  }

  // These are true of all the rows. They're also tested when a new release starts.
  fn invariants(before: State, after: State, edit checks: saved_state.Checks) {
    kept_one_at_a_time = checks.keeps_rule(
      "a priest never has two ceremonies in one period",
      books_one_at_a_time(before, after),
    )
    proved require kept_one_at_a_time

    kept_real_prayers = checks.keeps_rule(
      "a priest is put down for a prayer on its own date, and in its own period",
      books_real_prayers(before, after),
    )
    proved require kept_real_prayers

    checks.guard_rule(
      "no priest stays down for a prayer that has stopped or moved",
      leaves_no_stale_bookings(before, after),
    )

    kept_calendars_in_use =
      checks.keeps_rule("a request's calendar exists", keeps_calendars_in_use(before, after))
    proved require kept_calendars_in_use
  }
}

// The rules have to read every family's requests. No other module can call this.
fn unseal(stored: Private<Request>) -> Request? { stored.read(private_rows.read_as(stored.owner)) }

// They only go with the account itself, when its invitation is withdrawn.
fn keeps_days_away(before: State, after: State) -> Bool {
  after.priests.all_changes(before.priests, (id, old_row, new_row) => {
    was = old_row else return true
    now = new_row else return not after.names.has(id)
    (was.is_serving and now.is_serving) or now.absences == was.absences
  })
}

fn changes_only_own_requests(before: State, after: State, user_id: Str) -> Bool {
  after.requests.all_changes(before.requests, (_, old_row, new_row) => {
    (old_row is none or old_row?.owner == user_id)
      and (new_row is none or new_row?.owner == user_id)
  })
}

fn keeps_schedules(before: State, after: State) -> Bool {
  after.requests.all_changes(before.requests, (_, old_row, new_row) => {
    was = old_row else return true
    now = new_row else return false
    now.owner == was.owner and unseal(now)?.schedule == unseal(was)?.schedule
  })
}

// A new request has no earlier dates. An old one keeps its schedule, so only its `stops` could add
// or lose one.
fn keeps_earlier_dates(before: State, after: State, today: Date) -> Bool {
  after.requests.all_changes(before.requests, (_, old_row, new_row) => {
    now = new_row else return true
    was = old_row else return unseal(now) is some(it) and it.schedule.starts >= today
    min(today, unseal(now)?.stops else today) == min(today, unseal(was)?.stops else today)
  })
}

fn keeps_earlier_words(before: State, after: State, today: Date) -> Bool {
  after.requests.all_changes(before.requests, (id, old_row, new_row) => {
    (some(old_stored), some(new_stored)) = (old_row, new_row) else return true
    (some(was), some(now)) = (unseal(old_stored), unseal(new_stored)) else return false
    is_prayed = before.bookings.get((today, id))?.is_prayed == true
    has_same_words(was, now, today, is_prayed)
  })
}

fn has_same_words(was: Request, now: Request, today: Date, includes_today: Bool) -> Bool {
  claim result == every date: Date {
    if was.schedule.starts <= date and (date < today or (date == today and includes_today)) {
      now.words_on(date) == was.words_on(date)
    }
  }

  was.schedule.starts.through(today).all(date => {
    (date == today and not includes_today) or now.words_on(date) == was.words_on(date)
  })
}

fn keeps_calendars_in_use(before: State, after: State) -> Bool {
  after.requests.all_changes(before.requests, (_, old_row, new_row) => {
    stored = new_row else return true
    schedule = unseal(stored)?.schedule else return false
    (old_row is some(was) and unseal(was)?.schedule == schedule)
      or after.calendars.has(schedule.calendar_id)
  })
    and after.calendars.all_changes(before.calendars, (id, _, _) => {
      after.calendars.has(id) or after.requests.count_by(it => it.calendar, id) == 0
    })
}

fn assigns_nobody(before: State, after: State) -> Bool {
  after.bookings.all_new_values(before.bookings, booking => booking.priest_id, _ => false)
}

fn takes_rotas_in_turn(before: State, after: State) -> Bool {
  after.last_rota == before.last_rota
    or after.last_rota == before.last_rota.map(it => SavedRota { ..it, is_undone: true })
    or after.last_rota?.number == before.next_rota_number()
}

fn credits_rotas_with_only_their_own(before: State, after: State) -> Bool {
  after.bookings.all_changes(before.bookings, (_, old_row, new_row) => {
    booking = new_row else return true
    number = booking.rota else return true
    match old_row {
      some(was) => was.rota == number and was.priest_id == booking.priest_id
      none => number == before.next_rota_number() and after.last_rota?.number == number
    }
  })
}

fn chooses_nobody(before: State, after: State) -> Bool {
  after.family_priests.all_changes(before.family_priests, (_, _, _) => false)
    and after.request_priests.all_changes(before.request_priests, (id, _, new_row) => {
      new_row is some(priest_id) and is_carried_over(before, after, id, priest_id)
    })
}

fn chooses_only_serving_priests(before: State, after: State) -> Bool {
  after.family_priests.all_new_values(before.family_priests, id => id, id => after.is_serving(id))
    and after.request_priests.all_changes(before.request_priests, (id, _, new_row) => {
      priest_id = new_row else return true
      after.is_serving(priest_id) or is_carried_over(before, after, id, priest_id)
    })
}

// Whether a new request has him from one of its family's, which the same change stops. That's how a
// request is moved, and it isn't a choice.
fn is_carried_over(before: State, after: State, id: Str, priest_id: Str) -> Bool {
  family_id = after.requests.get(id)?.owner else return false
  not before.requests.has(id)
    and before.request_priests.all_with_key(it => it.priest, priest_id).keys().any(other => {
      is_standing(before, other, family_id) and not is_standing(after, other, family_id)
    })
}

fn is_standing(db: State, id: Str, family_id: Str) -> Bool {
  db.requests.get(id) is some(stored)
    and stored.owner == family_id
    and unseal(stored)?.stops is none
}

fn forgets_removed_accounts(before: State, after: State) -> Bool {
  after.names.all_changes(before.names, (id, _, new_row) => {
    new_row is not none
      or (not after.family_priests.has(id)
        and after.family_priests.all_with_key(it => it.priest, id).keys().is_empty()
        and after.request_priests.all_with_key(it => it.priest, id).keys().is_empty())
  })
}

// A family that stops its request also takes the priests off it.
fn changes_only_own_bookings(before: State, after: State, user_id: Str) -> Bool {
  after.bookings.all_changes(before.bookings, (key, old_row, new_row) => {
    old_row?.priest_id == user_id
      or (new_row is none and after.requests.get(key.1)?.owner == user_id)
  })
}

fn ticks_nothing_early(before: State, after: State, today: Date) -> Bool {
  after.bookings.all_changes(before.bookings, (key, _, new_row) => {
    new_row?.is_prayed != true or key.0 <= today
  })
}

fn keeps_the_record(before: State, after: State, today: Date) -> Bool {
  after.bookings.all_changes(before.bookings, (key, old_row, new_row) => {
    was = old_row else return true
    is_open = key.0 >= today and not was.is_prayed
    is_open or new_row?.priest_id == was.priest_id
  })
}

// The next rule lets off what's on record, so this keeps a booking from starting out that way.
fn books_only_whats_to_come(before: State, after: State, today: Date) -> Bool {
  after.bookings.all_changes(before.bookings, (key, old_row, new_row) => {
    booking = new_row else return true
    old_row?.priest_id == booking.priest_id or (key.0 >= today and not booking.is_prayed)
  })
}

fn books_only_serving_priests(before: State, after: State, today: Date) -> Bool {
  after.bookings.all_changes(before.bookings, (key, _, new_row) => {
    booking = new_row else return true
    booking.is_settled(key.0, today) or after.is_present(booking.priest_id, key.0)
  })
}

fn releases_absent_priests(before: State, after: State, today: Date) -> Bool {
  after.priests.all_changes(before.priests, (id, _, _) => {
    after.open_bookings_of(id, today).all(key => after.is_present(id, key.0))
  })
}

fn books_one_at_a_time(before: State, after: State) -> Bool {
  claim if after.new_bookings_are_alone(before) { result }

  after.bookings.all_changes(before.bookings, (key, old_row, new_row) => {
    booking = new_row else return true
    period = (booking.priest_id, key.0, Int(booking.geh))
    was_there =
      old_row is some(was) and was.priest_id == booking.priest_id and was.geh == booking.geh
    was_there
      or after.bookings.all_with_key(it => it.period, period).keys().all(other => other == key)
  })
}

fn books_real_prayers(before: State, after: State) -> Bool {
  after.bookings.all_changes(before.bookings, (key, old_row, new_row) => {
    booking = new_row else return true
    old_row?.geh == booking.geh or has_prayer(after, key, booking.geh)
  })
}

fn leaves_no_stale_bookings(before: State, after: State) -> Bool {
  after.requests.all_changes(before.requests, (id, _, _) => {
    all_have_prayers(after, after.bookings.all_with_key(it => it.request, id).keys())
  })
    and after.calendars.all_changes(before.calendars, (_, old_row, _) => {
      old_row is none or all_have_prayers(after, after.bookings.all().keys())
    })
}

fn all_have_prayers(db: State, keys: [(Date, Text)]) -> Bool {
  keys.all(key => db.bookings.get(key) is some(booking) and has_prayer(db, key, booking.geh))
}

fn has_prayer(db: State, key: (Date, Text), geh: Geh) -> Bool {
  (date, request_id) = key
  db.requests.get(request_id) is some(stored)
    and unseal(stored) is some(request)
    and db.calendars.get(request.schedule.calendar_id) is some(calendar)
    and request.falls_on(calendar, date)
    and request.schedule.geh == geh
}

// ## For the proofs

// What a request says. Only claims can call this.
pub spec fn State.saved_request(self, id: Str) -> Request? { unseal(try @requests.row(id)) }

// Whether a request has a prayer on a date.
pub spec fn State.has_prayer_on(self, id: Str, date: Date) -> Bool {
  @saved_request(id) is some(request)
    and @calendars.row(request.schedule.calendar_id) is some(calendar)
    and request.falls_on(calendar, date)
}

pub spec fn State.needs_priest_on(self, id: Str, date: Date) -> Bool {
  @has_prayer_on(id, date) and @bookings.row((date, id)) is none
}

pub spec fn State.request_ids(self) -> [Text] { @requests.entries().map(entry => entry.0) }

pub spec fn State.credits_only_saved_rotas(self) -> Bool {
  every key: (Date, Text) {
    if @bookings.row(key)?.rota is some(number) { number <= (@last_rota?.number else 0) }
  }
}

pub proof fn a_new_diary_credits_no_rota() { claim State {}.credits_only_saved_rotas() }

spec fn State.has_no_newly_absent_priests(self, before: State, today: Date) -> Bool {
  every key: (Date, Text) {
    if @bookings.row(key) is some(it) and key.0 >= today and not it.is_prayed {
      if before.is_present(it.priest_id, key.0) { @is_present(it.priest_id, key.0) }
    }
  }
}

// A request keeps its schedule, so a prayer can only go in these two ways. Both let off a tick on a
// later date, which would need the clock to have gone back.

pub spec fn State.has_no_newly_stopped_bookings(self, before: State, today: Date) -> Bool {
  every key: (Date, Text) {
    if @bookings.row(key) is some(it) and @saved_request(key.1)?.stops is some(stop) {
      key.0 < stop or before.saved_request(key.1)?.stops == stop or (it.is_prayed and key.0 > today)
    }
  }
}

spec fn State.has_no_newly_moved_bookings(self, before: State, today: Date) -> Bool {
  every key: (Date, Text) {
    if @bookings.row(key) is some(it)
        and (key.0 <= today or not it.is_prayed)
        and before.has_prayer_on(key.1, key.0)
        and before.saved_request(key.1) is some(request) {
      @calendars.row(request.schedule.calendar_id) is some(calendar)
        and request.falls_on(calendar, key.0)
    }
  }
}

// A loop that assigns priests keeps these two true, and the rules follow from them.

pub spec fn State.new_bookings_are_alone(self, before: State) -> Bool {
  every key: (Date, Text) {
    if @bookings.row(key) is some(booking) and before.bookings.row(key) != some(booking) {
      every other: (Date, Text) {
        if other.0 == key.0 and @bookings.row(other) is some(it) {
          other == key or it.priest_id != booking.priest_id or it.geh != booking.geh
        }
      }
    }
  }
}

pub spec fn State.new_bookings_can_be_prayed(self, before: State) -> Bool {
  every key: (Date, Text) {
    if @bookings.row(key) is some(booking) and before.bookings.row(key) != some(booking) {
      has_prayer(before, key, booking.geh) and before.is_present(booking.priest_id, key.0)
    }
  }
}
