// Who the priests are, as the page names them. `State.availability` says whether one is free.
import ../share/prayer { Named }
import ./account
import ./state { State }

pub fn named(db: State, id: Str) -> Named { Named { id, name: account.name_of(db, id) } }

// In the order of their names.
pub fn serving_priests(db: State) -> List<Named> {
  claim every id: Text { result.any(it => it.id == id) == db.is_serving(id) }

  ids = db.priests.all().keys().filter(id => db.is_serving(id))
  ids.map(id => named(db, id)).sorted_by(it => it.name[..])
}
