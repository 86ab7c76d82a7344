// What the server saves, and the rules that it follows. Rows are held in memory, and each change is
// synced to a log on disk before the reply is sent.
import time { Date }
import server/members
import server/private_rows { Private }
import server/saved_state
import server/store
import ../share/dates { DiaryDate }
import ../share/recurrence { Recurrence }
import ../share/temple_names { Ceremony, Geh }
import ../share/temple_year { Day }
import ./roles { Role }

// A form shows the message that follows each `where`.
pub type UserName = Text
  where not it.is_blank() and it.char_count() <= 100, "Enter a name of up to 100 characters."

pub type CalendarName = Text
  where not it.is_blank() and it.char_count() <= 40, "Enter a name of up to 40 characters."

// A version of the temple's calendar, such as Shahenshahi or Kadmi. The versions have the same
// months and days, and differ only in the ordinary date on which their year begins.
pub data Calendar { name: CalendarName, new_year: DiaryDate }

pub fn Calendar.day_on(self, date: Date) -> Day { temple_year.day_on(@new_year, date) }

pub type Remembered = Text
  where not it.is_blank() and it.char_count() <= 120, "Enter a name of up to 120 characters."

pub type Note = Text where it.char_count() <= 500, "Keep the note to 500 characters."

// When a prayer is said. A request keeps its schedule for good, so that its past dates stay as they
// were. To move a prayer, its request is stopped and another takes over.
pub data Schedule { calendar_id: Text, recurrence: Recurrence, geh: Geh, starts: Date }

// A family's standing request. Its dates aren't saved, but are worked out from its schedule.
pub data Request {
  in_memory_of: Remembered,
  ceremony: Ceremony,
  note: Note,
  schedule: Schedule,
  stops: Date? = none,  // It has no prayers on or after this date.
}

pub fn Request.falls_on(self, calendar: Calendar, date: Date) -> Bool {
  @schedule.starts <= date
    and not (@stops is some(stop) and stop <= date)
    and @schedule.recurrence.falls_on(calendar.day_on(date))
}

pub data RequestIndexes { family: store.Index<Text>, calendar: store.Index<Text> }

pub RequestIndexes is store.Indexes<Text, Private<Request>> {
  fn add_keys(edit self, _id: Text, stored: Private<Request>) {
    @family.add(stored.owner)
    @calendar.add(stored.read_for_index(@calendar).schedule.calendar_id)
  }
}

pub type State {
  pub names: store.Table<Text, UserName> = store.Table(),      // by account id
  pub calendars: store.Table<Text, Calendar> = store.Table(),  // by id

  // By id. Each one's owner is the family's account.
  pub requests: store.Table<Text, Private<Request>, store.InMemory, RequestIndexes> = store.Table(),
}

pub fn State.calendar_of(self, request: Request) -> Calendar {
  @calendars.get(request.schedule.calendar_id) else panic("a request's calendar exists")
}

pub State is store.Tables

pub const database = saved_state.Database<State>.new()

// Users sign in with an email address that they've shown is theirs. Their session is in a cookie.
pub const store_options: saved_state.Options = saved_state.Options {
  members: members.Options {
    token_transport: :cookie,
    names: :confirmed_emails,
    // So that an administrator who leaves can be removed by another.
    top_role: Role.administrator.rank(),
  },
}

pub State is saved_state.Stored {
  keeps_members = true
  keeps_jobs = true
  staff_role = Role.administrator.rank()  // The lowest rank for an export that takes `Staff`.

  // This runs after every change, whichever mutation made it. If a rule is broken, nothing is
  // saved.
  fn rules(before: State, after: State, edit tx: saved_state.Tx) {
    State { names, calendars, requests } = after
    is_administrator = tx.role >= Role.administrator.rank()

    only_own_name = names.all_changes(before.names, (member_id, _, _) => member_id == tx.user_id)
    tx.guard_rule(
      "only an administrator can set someone else's name",
      only_own_name or is_administrator,
    )

    calendars_stay = calendars.all_changes(before.calendars, (_, _, _) => false)
    kept_calendars = tx.keeps_rule(
      "only an administrator can change the calendars",
      calendars_stay or is_administrator,
    )
    proved require kept_calendars

    only_own_requests = requests.all_changes(before.requests, (_, old_row, new_row) => {
      (old_row is none or old_row?.owner == tx.user_id)
        and (new_row is none or new_row?.owner == tx.user_id)
    })

    kept_own_requests = tx.keeps_rule(
      "only its family or an administrator can make or change a request",
      only_own_requests or is_administrator,
    )
    proved require kept_own_requests

    schedules_stay = requests.all_changes(before.requests, (_, old_row, new_row) => {
      was = old_row else return true
      stored = new_row else return false
      reader = private_rows.read_as(was.owner)
      stored.owner == was.owner and stored.read(reader)?.schedule == was.read(reader)?.schedule
    })

    kept_schedules = tx.keeps_rule("a request keeps its family and its schedule", schedules_stay)
    proved require kept_schedules
  }

  // These are true of all the rows. They're tested after each change, and when a new release
  // starts.
  fn invariants(before: State, after: State, edit checks: saved_state.Checks) {
    State { calendars, requests, .. } = after

    calendars_exist = requests.all_new_values(
      before.requests,
      stored => stored.read(private_rows.read_as(stored.owner))?.schedule.calendar_id,
      calendar_id => calendar_id is some(id) and calendars.has(id),
    )
      and calendars.all_changes(before.calendars, (id, _, _) => {
        calendars.has(id) or requests.count_by(it => it.calendar, id) == 0
      })

    checks.guard_rule("a request's calendar exists", calendars_exist)
  }
}
