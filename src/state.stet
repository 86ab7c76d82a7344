// What the server saves, and the rules that it follows. Rows are held in memory, and each change is
// synced to a log on disk before the reply is sent.
import server/members
import server/saved_state
import server/store
import ../share/dates { DiaryDate }
import ./roles { Role }

// A form shows the message that follows each `where`.
pub type UserName = Text
  where not it.is_blank() and it.char_count() <= 100, "Enter a name of up to 100 characters."

pub type CalendarName = Text
  where not it.is_blank() and it.char_count() <= 40, "Enter a name of up to 40 characters."

// A version of the temple's calendar, such as Shahenshahi or Kadmi. The versions have the same
// months and days, and differ only in the ordinary date on which their year begins.
pub data Calendar { name: CalendarName, new_year: DiaryDate }

pub type State {
  pub names: store.Table<Text, UserName> = store.Table(),      // by account id
  pub calendars: store.Table<Text, Calendar> = store.Table(),  // by id
}

pub State is store.Tables

pub const database = saved_state.Database<State>.new()

// Users sign in with an email address that they've shown is theirs. Their session is in a cookie.
pub const store_options: saved_state.Options = saved_state.Options {
  members: members.Options {
    token_transport: :cookie,
    names: :confirmed_emails,
    // So that an administrator who leaves can be removed by another.
    top_role: Role.administrator.rank(),
  },
}

pub State is saved_state.Stored {
  keeps_members = true
  keeps_jobs = true
  staff_role = Role.administrator.rank()  // The lowest rank for an export that takes `Staff`.

  // This runs after every change, whichever mutation made it. If a rule is broken, nothing is
  // saved.
  fn rules(before: State, after: State, edit tx: saved_state.Tx) {
    State { names, calendars } = after
    is_administrator = tx.role >= Role.administrator.rank()

    only_own_name = names.all_changes(before.names, (member_id, _, _) => member_id == tx.user_id)
    tx.guard_rule(
      "only an administrator can set someone else's name",
      only_own_name or is_administrator,
    )

    calendars_stay = calendars.all_changes(before.calendars, (_, _, _) => false)
    kept_calendars = tx.keeps_rule(
      "only an administrator can change the calendars",
      calendars_stay or is_administrator,
    )
    proved require kept_calendars
  }
}
