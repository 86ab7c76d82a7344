// The rules about regular priests.
part of state

fn only_the_office_chooses_regular_priests(before: State, after: State, edit tx: Tx) {
  holds = is_office(tx)
    or (after.family_priests.all_changes(before.family_priests, (_, _, _) => false)
      and after.request_priests.all_changes(before.request_priests, (id, _, new_row) => {
        new_row is some(priest_id) and is_carried_over(before, after, id, priest_id)
      }))

  is_kept = tx.keeps_rule("only an administrator chooses a regular priest", holds)
  proved require is_kept
}

fn only_serving_priests_are_chosen(before: State, after: State, edit tx: Tx) {
  holds = after.family_priests.all_new_values(
    before.family_priests,
    id => id,
    id => after.is_serving(id),
  )
    and after.request_priests.all_changes(before.request_priests, (id, _, new_row) => {
      priest_id = new_row else return true
      after.is_serving(priest_id) or is_carried_over(before, after, id, priest_id)
    })

  is_kept = tx.keeps_rule("only a serving priest is chosen as a regular priest", holds)
  proved require is_kept
}

// Whether a new request has him from one of its family's, which the same change stops. That's how a
// request is moved, and it isn't a choice.
fn is_carried_over(before: State, after: State, id: Str, priest_id: Str) -> Bool {
  // This keeps the search for `requests.update` short.
  claim every from_id: Text {
    if before.requests.row(id) is none
        and after.requests.row(id) is some(added)
        and before.request_priests.row(from_id) == priest_id
        and before.requests.row(from_id)?.owner == added.owner
        and before.saved_request(from_id)?.stops is none
        and after.saved_request(from_id)?.stops is not none {
      result
    }
  }

  family_id = after.requests.get(id)?.owner else return false
  not before.requests.has(id)
    and before.request_priests.all_with_key(it => it.priest, priest_id).keys().any(other => {
      is_standing(before, other, family_id) and not is_standing(after, other, family_id)
    })
}

fn is_standing(db: State, id: Str, family_id: Str) -> Bool {
  db.requests.get(id) is some(stored)
    and stored.owner == family_id
    and unseal(stored)?.stops is none
}

fn removed_accounts_leave_no_regular_priests(before: State, after: State, edit tx: Tx) {
  holds = after.names.all_changes(before.names, (id, _, new_row) => {
    new_row is not none
      or (not after.family_priests.has(id)
        and after.family_priests.all_with_key(it => it.priest, id).keys().is_empty()
        and after.request_priests.all_with_key(it => it.priest, id).keys().is_empty())
  })

  is_kept = tx.keeps_rule("an account that's removed has no regular priest, and is nobody's", holds)
  proved require is_kept
}
