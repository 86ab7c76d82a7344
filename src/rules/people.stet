// The rules about people's names, the list of priests and their days away.
part of state

fn only_the_office_names_others(before: State, after: State, edit tx: Tx) {
  holds = is_office(tx) or after.names.all_changes(before.names, (id, _, _) => id == tx.user_id)
  is_kept = tx.keeps_rule("only an administrator can set someone else's name", holds)
  proved require is_kept
}

fn only_the_office_manages_priests(before: State, after: State, edit tx: Tx) {
  holds = is_office(tx) or after.priests.all_changes(before.priests, (id, old_row, new_row) => {
    id == tx.user_id and old_row?.is_serving == true and new_row?.is_serving == true
  })

  is_kept = tx.keeps_rule(
    "only an administrator can add or remove a priest, or say that another is away",
    holds,
  )
  proved require is_kept
}

// They only go with the account itself, when its invitation is withdrawn.
fn off_duty_priests_keep_their_days_away(before: State, after: State, edit tx: Tx) {
  holds = after.priests.all_changes(before.priests, (id, old_row, new_row) => {
    was = old_row else return true
    now = new_row else return not after.names.has(id)
    (was.is_serving and now.is_serving) or now.absences == was.absences
  })

  is_kept = tx.keeps_rule("a priest who's off duty keeps his days away", holds)
  proved require is_kept
}
