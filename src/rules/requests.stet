// The rules about families' requests, and the dates and words that they've had.
part of state

fn only_its_family_or_the_office_changes_a_request(before: State, after: State, edit tx: Tx) {
  holds = is_office(tx) or after.requests.all_changes(before.requests, (_, old_row, new_row) => {
    (old_row is none or old_row?.owner == tx.user_id)
      and (new_row is none or new_row?.owner == tx.user_id)
  })

  is_kept = tx.keeps_rule("only its family or an administrator can make or change a request", holds)
  proved require is_kept
}

fn requests_keep_their_family_and_schedule(before: State, after: State, edit tx: Tx) {
  holds = after.requests.all_changes(before.requests, (_, old_row, new_row) => {
    was = old_row else return true
    now = new_row else return false
    now.owner == was.owner and unseal(now)?.schedule == unseal(was)?.schedule
  })

  is_kept = tx.keeps_rule("a request keeps its family and its schedule", holds)
  proved require is_kept
}

// A new request has no earlier dates. An old one keeps its schedule, so only its `stops` could add
// or lose one.
fn past_prayers_keep_their_dates(before: State, after: State, edit tx: Tx, today: Date) {
  holds = after.requests.all_changes(before.requests, (_, old_row, new_row) => {
    now = new_row else return true
    was = old_row else return unseal(now) is some(it) and it.schedule.starts >= today
    min(today, unseal(now)?.stops else today) == min(today, unseal(was)?.stops else today)
  })

  is_kept = tx.keeps_rule("a prayer whose day has passed keeps its date", holds)
  proved require is_kept
}

fn prayed_or_past_ceremonies_keep_their_words(
  before: State,
  after: State,
  edit tx: Tx,
  today: Date,
) {
  holds = after.requests.all_changes(before.requests, (id, old_row, new_row) => {
    (some(old_stored), some(new_stored)) = (old_row, new_row) else return true
    (some(was), some(now)) = (unseal(old_stored), unseal(new_stored)) else return false
    is_prayed = before.bookings.get((today, id))?.is_prayed == true
    has_same_words(was, now, today, is_prayed)
  })

  is_kept =
    tx.keeps_rule("a ceremony that's been prayed, or whose day has passed, keeps its words", holds)
  proved require is_kept
}

fn has_same_words(was: Request, now: Request, today: Date, includes_today: Bool) -> Bool {
  claim result == every date: Date {
    if was.schedule.starts <= date and (date < today or (date == today and includes_today)) {
      now.words_on(date) == was.words_on(date)
    }
  }

  was.schedule.starts.through(today).all(date => {
    (date == today and not includes_today) or now.words_on(date) == was.words_on(date)
  })
}

// ## For the proofs

// What a request says. Only claims can call this.
pub spec fn State.saved_request(self, id: Str) -> Request? { unseal(try @requests.row(id)) }

// Whether a request has a prayer on a date.
pub spec fn State.has_prayer_on(self, id: Str, date: Date) -> Bool {
  @saved_request(id) is some(request)
    and @calendars.row(request.schedule.calendar_id) is some(calendar)
    and request.falls_on(calendar, date)
}

pub spec fn State.needs_priest_on(self, id: Str, date: Date) -> Bool {
  @has_prayer_on(id, date) and @bookings.row((date, id)) is none
}

pub spec fn State.request_ids(self) -> [Text] { @requests.entries().map(entry => entry.0) }
