// The rules about the last rota, and which assignments are its own.
part of state

fn only_the_office_saves_or_undoes_a_rota(before: State, after: State, edit tx: Tx) {
  holds = is_office(tx) or after.last_rota == before.last_rota
  is_kept = tx.keeps_rule("only an administrator can save or undo a rota", holds)
  proved require is_kept
}

fn the_last_rota_is_only_undone_or_replaced(before: State, after: State, edit tx: Tx) {
  holds = after.last_rota == before.last_rota
    or after.last_rota == before.last_rota.map(it => SavedRota { ..it, is_undone: true })
    or after.last_rota?.number == before.next_rota_number()

  is_kept = tx.keeps_rule("the last rota is only undone, or replaced by the next", holds)
  proved require is_kept
}

fn a_rota_has_only_the_assignments_that_it_made(before: State, after: State, edit tx: Tx) {
  holds = after.bookings.all_changes(before.bookings, (_, old_row, new_row) => {
    booking = new_row else return true
    number = booking.rota else return true
    match old_row {
      some(was) => was.rota == number and was.priest_id == booking.priest_id
      none => number == before.next_rota_number() and after.last_rota?.number == number
    }
  })

  is_kept = tx.keeps_rule(
    "an assignment is a rota's only if that rota made it, and it still has that priest",
    holds,
  )
  proved require is_kept

  // So a new rota's number is on no booking but its own. The tests that break a rule on purpose
  // skip this.
  if not tx.skips_proof {
    proved require if before.credits_only_saved_rotas() { after.credits_only_saved_rotas() }
  }
}

// ## For the proofs

// No booking has the number of a rota that has yet to be saved.
pub spec fn State.credits_only_saved_rotas(self) -> Bool {
  every key: (Date, Text) {
    if @bookings.row(key)?.rota is some(number) { number <= (@last_rota?.number else 0) }
  }
}

pub proof fn a_new_diary_credits_no_rota() { claim State {}.credits_only_saved_rotas() }
