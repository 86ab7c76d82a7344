// The regular priests of families and of requests, whom the office chooses.
import calls { Seen }
import server/backend { Staff, User }
import ../share/prayer { Named }
import ./priests { serving_priests }
import ./requests
import ./state { State }

// Whose regular priest he is.
pub type Holder = family(id: Text) | request(id: Text)

// The regular priest that a family or a request had of its own when someone looked.
pub data Choice { holder: Holder, priest_id: Text? }

// Those who can be chosen, by name.
export query priests(_: Staff, db: State) -> List<Named> { serving_priests(db) }

// With no `priest_id`, it removes the one who's there.
export mutation choose(staff: Staff, edit db: State, seen: Seen<Choice>, priest_id: Text?) {
  claim identical(db.bookings, (old db).bookings)

  if priest_id is some(id) and not db.is_serving(id) {
    fail calls.invalid("That person isn't a serving priest.")
  }

  match seen.value.holder {
    :family(id) => {
      if not db.names.has(id) { fail calls.invalid("That family no longer has an account.") }
      replace_priest(edit db.family_priests, id, seen, priest_id)
    }
    :request(id) => {
      _ = requests.standing_request(db, User.of_staff(staff), id)
      replace_priest(edit db.request_priests, id, seen, priest_id)
    }
  }
}

fn replace_priest(edit chosen: state.Regulars, id: Str, seen: Seen<Choice>, priest_id: Text?) {
  seen.check_unchanged(
    Choice { ..seen.value, priest_id: chosen.get(id) },
    message: "The regular priest has changed since you saw it. Please look again.",
  )

  if priest_id is some(priest) { chosen.put(id, priest) } else { chosen.remove(id) }
}

// For an account that's being removed, whether it's a family's or a priest's.
pub fn forget(edit db: State, account_id: Str) {
  db.family_priests.remove(account_id)
  remove_priest(edit db.family_priests, account_id)
  remove_priest(edit db.request_priests, account_id)
}

fn remove_priest(edit chosen: state.Regulars, priest_id: Str) {
  claim every id: Text {
    chosen.row(id) == if (old chosen).row(id) == priest_id { none } else { (old chosen).row(id) }
  }

  ids = chosen.all_with_key(it => it.priest, priest_id).keys()
  for done, id in ids {
    invariant every other: Text {
      chosen.row(other) == if ids[..done].has(other) { none } else { (old chosen).row(other) }
    }

    chosen.remove(id)
  }
}
