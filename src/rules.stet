// The rules that every change has to follow, whichever mutation made it. If one is broken, nothing
// is saved. Each rule is a function in its subject's file in rules/, and those with a
// `proved require` are also proved of every mutation.
//
// `rules` and `invariants` each have to keep a `proved require` of their own. Only then do they
// hand the proofs of the rules that they call on to each mutation.
part of state

pub State is saved_state.Stored {
  keeps_members = true
  keeps_jobs = true
  staff_role = Role.administrator.rank()  // The lowest rank for an export that takes `Staff`.

  // Who may change what, and how.
  fn rules(before: State, after: State, edit tx: Tx) {
    // A new table won't compile until it's listed here.
    State {
      names: _,
      calendars: _,
      requests: _,
      priests: _,
      bookings: _,
      family_priests: _,
      request_priests: _,
      last_rota: _,
    } = after

    today = dates.today(tx.now)

    // rules/people.stet
    only_the_office_names_others(before, after, edit tx)
    only_the_office_manages_priests(before, after, edit tx)
    off_duty_priests_keep_their_days_away(before, after, edit tx)

    // rules/calendars.stet
    only_the_office_changes_calendars(before, after, edit tx)

    // rules/requests.stet
    only_its_family_or_the_office_changes_a_request(before, after, edit tx)
    requests_keep_their_family_and_schedule(before, after, edit tx)
    past_prayers_keep_their_dates(before, after, edit tx, today)
    prayed_or_past_ceremonies_keep_their_words(before, after, edit tx, today)

    // rules/bookings.stet
    only_the_office_assigns(before, after, edit tx)
    only_coming_ceremonies_are_assigned(before, after, edit tx, today)
    only_present_priests_are_assigned(before, after, edit tx, today)
    only_its_priest_or_the_office_ticks(before, after, edit tx)
    nothing_is_ticked_early(before, after, edit tx, today)
    prayed_or_past_ceremonies_keep_their_priests(before, after, edit tx, today)
    absent_priests_are_taken_off(before, after, edit tx, today)

    // That rule and the one for stopped or moved prayers also refuse rows that were wrong already,
    // and a proof starts from any rows. So what's proved is that no change makes a booking wrong.
    // The tests that break a rule on purpose skip this.
    if not tx.skips_proof {
      proved require after.has_no_newly_absent_priests(before, today)
      proved require after.has_no_newly_stopped_bookings(before, today)
      proved require after.has_no_newly_moved_bookings(before, today)
    }

    // rules/rotas.stet
    only_the_office_saves_or_undoes_a_rota(before, after, edit tx)
    the_last_rota_is_only_undone_or_replaced(before, after, edit tx)
    a_rota_has_only_the_assignments_that_it_made(before, after, edit tx)

    // rules/regulars.stet
    only_the_office_chooses_regular_priests(before, after, edit tx)
    only_serving_priests_are_chosen(before, after, edit tx)
    removed_accounts_leave_no_regular_priests(before, after, edit tx)
  }

  // These are true of all the rows. They're also tested when a new release starts.
  fn invariants(before: State, after: State, edit checks: Checks) {
    // rules/calendars.stet
    a_requests_calendar_exists(before, after, edit checks)

    // rules/bookings.stet
    holds = no_priest_has_two_in_one_period(before, after)
    is_kept = checks.keeps_rule("a priest never has two ceremonies in one period", holds)
    proved require is_kept
    only_real_prayers_are_assigned(before, after, edit checks)
    stopped_or_moved_prayers_lose_their_priests(before, after, edit checks)
  }
}

fn is_office(tx: Tx) -> Bool { tx.role >= Role.administrator.rank() }

// The rules have to read every family's requests. No other module can call this.
fn unseal(stored: Private<Request>) -> Request? { stored.read(private_rows.read_as(stored.owner)) }
