// Proves that nothing a family or a priest is told depends on a request that they may not see. Each
// proof makes the same call in two diaries, and compares the replies, or the refusals. Nothing
// calls this code. Add a proof for each new export that takes `User` and reads the requests or
// bookings.
import calls { Edit, Seen }
import time { Date }
import server/backend { Now, Tx, User }
import ../share/dates { DiaryDate }
import ../share/temple_year { days_in_year }
import ./absences
import ./access { Filed }
import ./account
import ./calendars
import ./duties
import ./prayers
import ./request_pages
import ./requests { Details, Standing }
import ./roles { Role }
import ./state { Booking, State }

// Two diaries may differ in any of the other families' requests, whether those exist, who prays
// them and who their regular priests are. Even one that the user is down to pray may have other
// words on every other date. They may also differ in the last rota, and in which rota made any
// booking. This doesn't call access.stet, or a mistake there would change the rule along with the
// code.
spec fn look_alike(a: State, b: State, user_id: Str) -> Bool {
  same_requests = every id: Text {
    if a.requests.row(id)?.owner == user_id or b.requests.row(id)?.owner == user_id {
      identical(a.requests.row(id), b.requests.row(id))
        and identical(a.request_priests.row(id), b.request_priests.row(id))
    }
  }

  same_priests = every key: (Date, Text) {
    if a.requests.row(key.1)?.owner == user_id { is_same_booking(a, b, key) }
  }

  same_duties = every key: (Date, Text) {
    if a.bookings.row(key)?.priest_id == user_id or b.bookings.row(key)?.priest_id == user_id {
      is_same_booking(a, b, key)
        and identical(a.requests.row(key.1)?.owner, b.requests.row(key.1)?.owner)
        and identical(a.saved_request(key.1)?.schedule, b.saved_request(key.1)?.schedule)
        and identical(
          a.saved_request(key.1)?.words_on(key.0),
          b.saved_request(key.1)?.words_on(key.0),
        )
    }
  }

  same_requests
    and same_priests
    and same_duties
    and identical(a.family_priests.row(user_id), b.family_priests.row(user_id))
    and identical(a.names, b.names)
    and identical(a.calendars, b.calendars)
    and identical(a.priests, b.priests)
}

spec fn is_same_booking(a: State, b: State, key: (Date, Text)) -> Bool {
  identical(
    a.bookings.row(key).map(it => Booking { ..it, rota: none }),
    b.bookings.row(key).map(it => Booking { ..it, rota: none }),
  )
}

spec fn is_outsider(user: User, a: State, b: State) -> Bool {
  user.role < Role.administrator.rank() and look_alike(a, b, user.id)
}

type Outcome<T, E> = replied(T) | refused(E)

fn outcome<T, E>(call: fn() -> T fails E) -> Outcome<T, E> {
  :replied(call() catch failure { return :refused(failure) })
}

// ## Reading

pub fn upcoming_prayers_keep_the_secret(a: State, b: State, user: User, now: Now) -> ProofOnly<Bool>
    fails nothing {
  proved require is_outsider(user, a, b)
  claim result

  year_ahead = dates.days_from(dates.today(now), days_in_year)
  same_lists(a, b, user, same_own_requests(a, b, user), year_ahead)
  in_a = outcome(() => prayers.upcoming(user, a, now))
  in_b = outcome(() => prayers.upcoming(user, b, now))
  proof_only(identical(in_a, in_b))
}

pub fn standing_requests_keep_the_secret(
  a: State,
  b: State,
  user: User,
  now: Now,
) -> ProofOnly<Bool> fails nothing {
  proved require is_outsider(user, a, b)
  claim result

  _ = same_own_requests(a, b, user)
  in_a = outcome(() => request_pages.mine(user, a, now))
  in_b = outcome(() => request_pages.mine(user, b, now))
  proof_only(identical(in_a, in_b))
}

pub fn a_requests_page_keeps_the_secret(
  a: State,
  b: State,
  user: User,
  now: Now,
  id: Text,
) -> ProofOnly<Bool> fails nothing {
  proved require is_outsider(user, a, b)
  claim result

  found = outcome(() => access.request(a, user, id))
  found_in_b = outcome(() => access.request(b, user, id))
  prove identical(found, found_in_b)
  if found is :replied(filed) {
    today = dates.today(now)
    prove is_same_booking(a, b, (today, filed.id))
    (from_a, from_b) =
      (requests.changes_from(a, filed, today), requests.changes_from(b, filed, today))
    prove time.days_between(today, from_a) == time.days_between(today, from_b)
    prove identical(from_a, from_b)
  }

  in_a = outcome(() => request_pages.one(user, a, now, id))
  in_b = outcome(() => request_pages.one(user, b, now, id))
  proof_only(identical(in_a, in_b))
}

pub fn a_daily_list_keeps_the_secret(
  a: State,
  b: State,
  user: User,
  now: Now,
  priest_id: Text?,
  date: DiaryDate?,
) -> ProofOnly<Bool> fails nothing {
  proved require is_outsider(user, a, b)
  claim result

  booked = same_bookings(a, b, user)
  chosen: Date = date else dates.today(now)
  that_day = booked.filter(key => key.0 == chosen)
  proof same_ceremonies(a, b, user, that_day)
  in_a = outcome(() => duties.list(user, a, now, priest_id, date))
  in_b = outcome(() => duties.list(user, b, now, priest_id, date))
  proof_only(identical(in_a, in_b))
}

// These have no business with the requests or the bookings.
pub fn other_queries_keep_the_secret(
  a: State,
  b: State,
  user: User,
  now: Now,
  priest_id: Text?,
) -> ProofOnly<Bool> fails nothing {
  proved require is_outsider(user, a, b)
  claim result

  in_a = (
    outcome(() => calendars.list(user, a)),
    outcome(() => account.my_name(user, a)),
    outcome(() => absences.list(user, a, now, priest_id)),
  )
  in_b = (
    outcome(() => calendars.list(user, b)),
    outcome(() => account.my_name(user, b)),
    outcome(() => absences.list(user, b, now, priest_id)),
  )
  proof_only(identical(in_a, in_b))
}

// ## Writing

pub fn ticking_keeps_the_secret(
  edit a: State,
  edit b: State,
  user: User,
  now: Now,
  id: Text,
  date: Date,
  is_prayed: Bool,
) -> ProofOnly<Bool> fails nothing {
  proved require is_outsider(user, a, b)
  claim result

  in_a = outcome(() => duties.set_prayed(user, edit a, now, id, date, is_prayed))
  in_b = outcome(() => duties.set_prayed(user, edit b, now, id, date, is_prayed))
  proof_only(identical(in_a, in_b))
}

pub fn going_away_keeps_the_secret(
  edit a: State,
  edit b: State,
  user: User,
  now: Now,
  priest_id: Text?,
  first: DiaryDate,
  last: DiaryDate?,
) -> ProofOnly<Bool> fails nothing {
  proved require is_outsider(user, a, b)
  claim result

  (booked, today) = (same_bookings(a, b, user), dates.today(now))
  proof filter_same(booked, key => a.is_open(key, today), key => b.is_open(key, today))
  in_a = outcome(() => absences.add(user, edit a, now, priest_id, first, last))
  in_b = outcome(() => absences.add(user, edit b, now, priest_id, first, last))
  proof_only(identical(in_a, in_b))
}

pub fn coming_back_keeps_the_secret(
  edit a: State,
  edit b: State,
  user: User,
  now: Now,
  priest_id: Text?,
  absence: absences.Absence,
) -> ProofOnly<Bool> fails nothing {
  proved require is_outsider(user, a, b)
  claim result

  in_a = outcome(() => absences.remove(user, edit a, now, priest_id, absence))
  in_b = outcome(() => absences.remove(user, edit b, now, priest_id, absence))
  proof_only(identical(in_a, in_b))
}

pub fn asking_keeps_the_secret(
  edit a: State,
  edit b: State,
  user: User,
  edit tx_a: Tx,
  edit tx_b: Tx,
  family_id: Text?,
  details: Details,
) -> ProofOnly<Bool> fails nothing {
  proved require is_outsider(user, a, b) and identical(tx_a, tx_b)
  claim result

  same_count(a, b, user)
  in_a = outcome(() => requests.add(user, edit a, edit tx_a, family_id, details))
  in_b = outcome(() => requests.add(user, edit b, edit tx_b, family_id, details))
  proof_only(identical(in_a, in_b))
}

pub fn changing_keeps_the_secret(
  edit a: State,
  edit b: State,
  user: User,
  edit tx_a: Tx,
  edit tx_b: Tx,
  id: Text,
  change: Edit<Details>,
) -> ProofOnly<Bool> fails nothing {
  proved require is_outsider(user, a, b) and identical(tx_a, tx_b)
  claim result

  same_count(a, b, user)

  // From here on, both calls work on the same request.
  found = outcome(() => access.request(a, user, id))
  found_in_b = outcome(() => access.request(b, user, id))
  prove identical(found, found_in_b)
  prove if found is :replied(filed) {
    filed.id == id
      and filed.family_id == user.id
      and a.requests.row(id)?.owner == user.id
      and b.requests.row(id)?.owner == user.id
      and identical(a.request_priests.row(id), b.request_priests.row(id))
      and is_same_booking(a, b, (dates.today(tx_a.now), id))
  }

  in_a = outcome(() => requests.update(user, edit a, edit tx_a, id, change))
  in_b = outcome(() => requests.update(user, edit b, edit tx_b, id, change))
  proof_only(identical(in_a, in_b))
}

pub fn stopping_keeps_the_secret(
  edit a: State,
  edit b: State,
  user: User,
  edit tx_a: Tx,
  edit tx_b: Tx,
  seen: Seen<Standing>,
) -> ProofOnly<Bool> fails nothing {
  proved require is_outsider(user, a, b) and identical(tx_a, tx_b)
  claim result

  in_a = outcome(() => requests.stop(user, edit a, edit tx_a, seen))
  in_b = outcome(() => requests.stop(user, edit b, edit tx_b, seen))
  proof_only(identical(in_a, in_b))
}

// ## Lemmas
// An index finds the same keys in both diaries, and in order, so it gives the same list. A
// `proof fn` can't walk an index, so those that do are ordinary functions.

proof fn same_prayers(a: State, b: State, user_id: Str, filed: Filed, days: [Date]) {
  require look_alike(a, b, user_id) and a.requests.row(filed.id)?.owner == user_id

  about look_alike(a, b, user_id), prayers.of_request(a, filed, days)
  claim if prayers.of_request(a, filed, days) returns x
      and prayers.of_request(b, filed, days) returns y {
    identical(x, y)
  }
}

proof fn same_ceremonies(a: State, b: State, user: User, keys: [(Date, Text)]) {
  require look_alike(a, b, user.id)
    and every key in keys { a.bookings.row(key)?.priest_id == user.id }
  claim if duties.ceremonies(a, user, keys) returns x
      and duties.ceremonies(b, user, keys) returns y {
    identical(x, y)
  }
}

fn same_own_requests(a: State, b: State, user: User) -> List<Filed> fails nothing {
  proved require look_alike(a, b, user.id)
  claim identical(access.own_requests(a, user), result)
    and identical(access.own_requests(b, user), result)

  ids_in_a = a.requests.all_with_key(it => it.family, user.id).keys()
  ids_in_b = b.requests.all_with_key(it => it.family, user.id).keys()
  prove every id: Text { ids_in_a.has(id) == ids_in_b.has(id) }
  prove every i in 1..ids_in_a.size { ids_in_a[i - 1] < ids_in_a[i] }
  prove every i in 1..ids_in_b.size { ids_in_b[i - 1] < ids_in_b[i] }
  proof same_members_sorted(ids_in_a, ids_in_b, (x, y) => x < y)
  prove identical(ids_in_a, ids_in_b)
  in_a = access.own_requests(a, user) catch _ { never }
  in_b = access.own_requests(b, user) catch _ { never }
  prove in_a.map(it => it.id) == ids_in_a
  prove in_b.map(it => it.id) == ids_in_b
  prove identical(in_a, in_b)
  in_a
}

fn same_lists(a: State, b: State, user: User, own: [Filed], days: [Date]) {
  proved require look_alike(a, b, user.id)
  proved require every filed in own {
    filed.is_saved_in(a) and filed.is_saved_in(b) and filed.family_id == user.id
  }

  claim identical(prayers.of_requests(a, own, days), prayers.of_requests(b, own, days))

  _ = prayers.of_requests(a, own, days)
  _ = prayers.of_requests(b, own, days)
  prove every filed in own {
    identical(prayers.of_request(a, filed, days), prayers.of_request(b, filed, days))
  } by {
    same_prayers(a, b, user.id, filed, days)
  }
}

fn same_count(a: State, b: State, user: User) {
  proved require look_alike(a, b, user.id)
  claim a.requests.rows_with(it => it.family, user.id).size()
    == b.requests.rows_with(it => it.family, user.id).size()

  own = same_own_requests(a, b, user)
  prove own.size == a.requests.rows_with(it => it.family, user.id).size()
}

fn same_bookings(a: State, b: State, user: User) -> List<(Date, Text)> {
  proved require look_alike(a, b, user.id)
  claim every key: (Date, Text) {
    result.has(key) == (a.bookings.row(key)?.priest_id == user.id)
  }

  keys_in_a = a.bookings.all_with_key(it => it.priest, user.id).keys()
  keys_in_b = b.bookings.all_with_key(it => it.priest, user.id).keys()
  proof same_members_sorted(keys_in_a, keys_in_b, (x, y) => x < y)
  prove identical(keys_in_a, keys_in_b)  // This is what its callers need.
  keys_in_a
}
