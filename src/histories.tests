// Plays generated weeks in the temple's life. After each step, the diary is read as a user would
// read it. A call may be refused, but never by a broken rule, which would be a 500.
import calls { Seen }
import test_tabs { css }
import time { Date }
import server/scenarios { Reply, day, wait }
import ../share/dates { date }
import ../share/prayer { Prayer, assignment_of }
import ../share/temple_names { Ceremony, Geh, Roj }
import ./absences
import ./assignments
import ./calendars
import ./diary
import ./duties
import ./main { play }
import ./people
import ./requests { Details }
import ./temple { BusyDay, ask, busy_day, changing, correcting, standing, stopping }

// Small choices, so that steps often meet on the same day, period and priest.
type Pick = Int where 0 <= it <= 3

type Step =
  | ask(Pick, Geh)
  | move(Pick, Pick)
  | reword(Pick, Ceremony)
  | stop(Pick)
  | assign(Pick, Bool)
  | share_out(Pick)
  | tick(Pick, Bool)
  | go_away(Pick, Bool)
  | set_disabled(Bool, Bool)
  | correct(Pick)
  | next_day

test "no priest is ever booked twice, and the past never changes" (steps: [Step; 16])
    with scenarios {
  set_time_limit(5m)
  play(() => {
    busy = busy_day()
    _ = busy.temple.office.send(Server.assignments.fill_day(date("2027-03-01")))
    for step in steps {
      before = diary_so_far(busy)
      if take_step(busy, before, step) is some(reply) { expect reply.status() < 500 }
      after = diary_so_far(busy)

      booked = after.filter_map(it => it.priest.map(priest => (priest.id, it.date, Int(it.geh))))
      expect Set.of(booked).size == booked.size
      expect on_record(after, today(busy), step) == on_record(before, today(busy), step)
      if step is :reword(_, _)
          | :assign(_, _)
          | :share_out(_)
          | :go_away(_, _)
          | :set_disabled(_, _) {
        expect after.map(it => (it.request_id, it.date))
          == before.map(it => (it.request_id, it.date))
      }
    }
  })
}

test "after any history, the diary mends each past tick and changes nothing else" (
  steps: [Step; 8],
  kotwal_leaves: Bool,
) with scenarios, test_tabs {
  set_time_limit(5m)
  play(() => {
    busy = busy_day()
    _ = busy.temple.office.send(Server.assignments.fill_day(date("2027-03-01")))
    ending: List<Step> = [:next_day, :set_disabled(true, kotwal_leaves)]
    for step in steps + ending { _ = take_step(busy, diary_so_far(busy), step) }

    var expected = diary_so_far(busy)
    for on in date("2027-03-01").through(today(busy)) {
      tab = busy.temple.office.open_tab("/diary?date={on}")
      for edit prayer in expected {
        if prayer.date != on { continue }
        box = css(".day li:has([href$='{prayer.request_id}']) input")
        expect tab.is_visible(box) == (prayer.priest is not none and on < today(busy))
        if not tab.is_visible(box) { continue }
        expect tab.is_checked(box) == prayer.is_prayed
        tab.click(box)
        prayer.is_prayed = not prayer.is_prayed
      }

      expect diary_so_far(busy) == expected
      tab.close()
    }
  })
}

fn today(busy: BusyDay) -> Date { busy.temple.office.send(Server.calendars.today()) }

// From the first day until three days from now.
fn diary_so_far(busy: BusyDay) -> List<Prayer> {
  days = date("2027-03-01").through(dates.plus_days(today(busy), 3))
  days.flat_map(it => busy.temple.office.send(Server.diary.page(it)).prayers)
}

// A tick adds to the record, or takes from it.
fn on_record(listed: [Prayer], today: Date, step: Step) -> List<Prayer> {
  listed
    .filter(it => it.date < today or (it.is_prayed and step is not :tick(_, _)))
    .map(it => Prayer { ..it, is_prayed: false })
}

// Returns none if there was nothing to send.
fn take_step(busy: BusyDay, listed: [Prayer], step: Step) -> Reply? {
  (office, soon) = (busy.temple.office, dates.days_from(today(busy), 4))
  coming = listed.filter(it => it.date >= soon[0])
  match step {
    :ask(days, geh) => office.post_call(Server.requests.add(none, details(busy, days, geh)))
    :move(pick, days) => {
      was = standing(office, try coming.get(pick)?.request_id)
      office.post_call(changing(was.id, was.details, details(busy, days, :havan)))
    }
    :reword(pick, ceremony) => {
      was = standing(office, try coming.get(pick)?.request_id)
      now = Details { ..was.details, in_memory_of: "Rusi {pick}", ceremony, note: ceremony.label }
      office.post_call(changing(was.id, was.details, now))
    }
    :stop(pick) => office.post_call(stopping(standing(office, try coming.get(pick)?.request_id)))
    :assign(pick, who) => {
      seen = assignment_of(try coming.get(pick))
      office.post_call(Server.assignments.assign(Seen.of(seen), priest(busy, who), true))
    }
    :share_out(days) => office.post_call(Server.assignments.fill_day(soon[days]))
    :tick(pick, is_prayed) => {
      it = try coming.get(pick)
      office.post_call(Server.duties.set_prayed(it.request_id, it.date, is_prayed))
    }
    :go_away(days, who) =>
      office.post_call(Server.absences.add(priest(busy, who), soon[days], none))
    :set_disabled(who, is_disabled) =>
      office.post_call(Server.people.set_disabled(priest(busy, who), is_disabled))
    :correct(days) => {
      version = office.send(Server.calendars.list())[0]
      new_year = dates.plus_days(version.new_year, days - 1)
      office.post_call(correcting(version.id, version.name, "{version.new_year}", "{new_year}"))
    }
    :next_day => {
      wait(day)
      none
    }
  }
}

fn priest(busy: BusyDay, is_kotwal: Bool) -> Text {
  if is_kotwal { busy.kotwal } else { busy.dastur }
}

fn details(busy: BusyDay, days_after_first: Pick, geh: Geh) -> Details {
  busy.temple.details("Soli", :monthly(Roj.all[Int(Roj.fravardin) + days_after_first]), geh)
}
