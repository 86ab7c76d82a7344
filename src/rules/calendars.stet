// The rules about the versions of the calendar.
part of state

fn only_the_office_changes_calendars(before: State, after: State, edit tx: Tx) {
  holds = is_office(tx) or after.calendars.all_changes(before.calendars, (_, _, _) => false)
  is_kept = tx.keeps_rule("only an administrator can change the calendars", holds)
  proved require is_kept
}

fn a_requests_calendar_exists(before: State, after: State, edit checks: Checks) {
  holds = after.requests.all_changes(before.requests, (_, old_row, new_row) => {
    stored = new_row else return true
    schedule = unseal(stored)?.schedule else return false
    (old_row is some(was) and unseal(was)?.schedule == schedule)
      or after.calendars.has(schedule.calendar_id)
  })
    and after.calendars.all_changes(before.calendars, (id, _, _) => {
      after.calendars.has(id) or after.requests.count_by(it => it.calendar, id) == 0
    })

  is_kept = checks.keeps_rule("a request's calendar exists", holds)
  proved require is_kept
}
