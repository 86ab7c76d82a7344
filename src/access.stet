// Who may see and do what. Queries and mutations get their rows from these functions, and don't
// test the user themselves. What's only for administrators takes `Staff`, which the server checks.
import calls
import time { Date }
import server/backend { Staff, User }
import server/private_rows { Private }
import ./roles
import ./roles { Role }
import ./state { Booking, Request, State }

pub fn role_of(user: User) -> Role { roles.with_rank(user.role) }

fn is_administrator(user: User) -> Bool { user.role >= Role.administrator.rank() }

// ## Requests

// A request that the user may see.
pub data Filed { id: Text, family_id: Text, request: Request }

// Whether it's a true copy of what's saved.
pub spec fn Filed.is_saved_in(self, db: State) -> Bool {
  db.requests.row(@id)?.owner == @family_id and db.saved_request(@id) == @request
}

// Returns none if the request is another family's.
pub fn open_request(user: User, id: Str, stored: Private<Request>) -> Filed? {
  claim (result is not none) == (stored.owner == user.id or user.role >= Role.administrator.rank())

  if stored.owner != user.id and not is_administrator(user) { return none }
  request = try stored.read(private_rows.read_as(stored.owner))
  Filed { id, family_id: stored.owner, request }
}

// Another family's request gets the same answer as one that doesn't exist.
pub fn request(db: State, user: User, id: Str) -> Filed {
  if db.requests.get(id) is some(stored) and open_request(user, id, stored) is some(filed) {
    return filed
  }

  fail calls.not_found("We can't find that request.")
}

pub fn own_requests(db: State, user: User) -> List<Filed> {
  claim succeeds and every filed in result { filed.is_saved_in(db) and filed.family_id == user.id }
  claim succeeds and every id: Text {
    if db.requests.row(id)?.owner == user.id {
      any filed in result { filed.id == id }
    }
  }

  db.requests.all_with_key(it => it.family, user.id).keys().map(id => request(db, user, id))
}

pub fn all_requests(db: State, staff: Staff) -> List<Filed> {
  claim if staff.role >= Role.administrator.rank() { succeeds }
  claim if succeeds { result.map(it => it.id) == db.request_ids() }
  claim if succeeds {
    result.all_distinct(it => it.id)
      and (every filed in result { filed.is_saved_in(db) })
      and every id: Text {
        if db.requests.row(id) is not none {
          any filed in result { filed.id == id }
        }
      }
  }

  user = User.of_staff(staff)
  db.requests.all().keys().map(id => request(db, user, id))
}

// This keeps one account from flooding the diary. It counts stopped requests.
const max_requests = 300

// Families often telephone, so an administrator can ask on behalf of any of them.
pub fn check_may_ask_for(db: State, user: User, family_id: Str) {
  if is_administrator(user) {
    if not db.names.has(family_id) { fail calls.invalid("That family no longer has an account.") }
  } else if family_id != user.id {
    fail calls.forbidden("You can only ask for your own family's prayers.")
  } else if db.requests.count_by(it => it.family, user.id) >= max_requests {
    fail calls.invalid("You've made {max_requests} requests. Please ask the office to add more.")
  }
}

// ## Priests

// Whose list and days away the user is asking about. With no `asked_id`, it's their own.
pub fn priest_id(db: State, user: User, asked_id: Text?) -> Text {
  claim if succeeds { result == (asked_id else user.id) }
  claim succeeds
    == (db.is_serving(asked_id else user.id)
      and ((asked_id else user.id) == user.id or user.role >= Role.administrator.rank()))

  id = asked_id else user.id
  if id != user.id and not is_administrator(user) {
    fail calls.forbidden("That's only for the priest himself and the temple office.")
  }

  if not db.is_serving(id) {
    fail calls.forbidden("Only a serving priest has a daily list.")
  }

  id
}

pub fn booking(db: State, user: User, date: Date, request_id: Str) -> Booking {
  if db.bookings.get((date, request_id)) is some(found)
      and (is_administrator(user) or (found.priest_id == user.id and db.is_serving(user.id))) {
    return found
  }

  fail calls.not_found("That ceremony is no longer on your list.")
}

// A priest reads a request only by way of a ceremony that he's been given.
pub fn duty(db: State, user: User, date: Date, request_id: Str) -> Filed {
  claim if succeeds {
    user.role >= Role.administrator.rank()
      or db.bookings.row((date, result.id))?.priest_id == user.id
  }

  claim if succeeds { result.id == request_id and result.is_saved_in(db) }
  claim if db.bookings.row((date, request_id)) is some(it)
      and (user.role >= Role.administrator.rank()
        or (it.priest_id == user.id and db.is_serving(user.id))) {
    succeeds
  }

  _ = booking(db, user, date, request_id)
  stored = db.requests.get(request_id) else panic("a booking's request is never removed")
  opened = stored.read(private_rows.read_as(stored.owner)) else panic("that's its owner")
  Filed { id: request_id, family_id: stored.owner, request: opened }
}
