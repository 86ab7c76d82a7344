// Shares the prayers of some days among the priests, for a rota or for one day of the diary.
import time { Date }
import server/backend { Staff }
import ./diary
import ./prayers { Named, Prayer }
import ./state { State }

// Returns the prayers from `first` to `last` that had no priest, in the order in which they were
// taken. Each has the priest that it was given, if any was free.
pub fn share_out(edit db: State, staff: Staff, first: Date, last: Date) -> List<Prayer> {
  needed = diary.everyones_prayers(db, staff, first.through(last)).filter(it => it.priest is none)
  give_to_regular_priests(edit db, needed)
  give_to_least_busy(edit db, needed, Workloads(db, first, last))
  needed.map(prayer => {
    booking = db.bookings.get((prayer.date, prayer.request_id))
    Prayer { ..prayer, priest: booking.map(it => prayers.named(db, it.priest_id)) }
  })
}

fn give_to_regular_priests(edit db: State, needed: [Prayer]) {
  for prayer in needed {
    priest_id = db.regular_priest_of(prayer.request_id) else continue
    _ = db.book_if_free(prayer.request_id, prayer.date, prayer.geh, priest_id)
  }
}

fn give_to_least_busy(edit db: State, needed: [Prayer], take workloads: Workloads) {
  by_name = prayers.serving_priests(db)
  for prayer in needed {
    if db.bookings.has((prayer.date, prayer.request_id)) { continue }
    priest_id = least_busy(db, by_name, workloads, prayer) else continue
    if db.book_if_free(prayer.request_id, prayer.date, prayer.geh, priest_id) {
      workloads.add(priest_id, prayer.date)
    }
  }
}

// Of those who are free for a prayer. A tie goes to the earlier in the list.
fn least_busy(db: State, priests: [Named], workloads: Workloads, prayer: Prayer) -> Text? {
  free = priests.filter(it => db.availability(it.id, prayer.date, prayer.geh) is :free)
  free.min_by(it => (workloads.on_day(it.id, prayer.date), workloads.in_range(it.id)))?.id
}

// How many ceremonies each priest has in a range of dates, prayed or not.
pub type Workloads { by_day: Map<(Text, Date), Int> = Map(), totals: Map<Text, Int> = Map() }

pub fn Workloads.new(db: State, first: Date, last: Date) -> Workloads {
  var workloads = Workloads {}
  for (key, booking) in db.bookings.all().from(first).through(last).to_list() {
    workloads.add(booking.priest_id, key.0)
  }

  workloads
}

fn Workloads.add(edit self, priest_id: Str, date: Date) {
  @by_day.get_or_insert((priest_id, date), 0) += 1
  @totals.get_or_insert(priest_id, 0) += 1
}

fn Workloads.on_day(self, priest_id: Str, date: Date) -> Int {
  @by_day.get((priest_id, date)) else 0
}

pub fn Workloads.in_range(self, priest_id: Str) -> Int { @totals.get(priest_id) else 0 }
