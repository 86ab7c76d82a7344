// Plays the same history on the real server and in plain_diary.tests. Both have to accept the same
// steps, and after each one, every list has to have the plain one's dates, words and priests.
import calls { Seen }
import time { Date }
import server/scenarios { Reply, TestClient, wait }
import ../share/dates { date }
import ../share/prayer { Assignment, Prayer }
import ../share/recurrence { Recurrence }
import ../share/temple_names { Ceremony, Gatha, Geh, Mah, Roj }
import ../share/temple_year { MonthDay }
import ./absences { Absence }
import ./assignments
import ./calendars
import ./corrections
import ./diary { Tally }
import ./duties
import ./main { play }
import ./people
import ./plain_diary { Almanac, PlainDiary, Wish }
import ./prayers
import ./regulars { Holder }
import ./request_pages
import ./requests { Details, Standing }
import ./rota
import ./temple { Viewed, ask, changing, choosing, correcting, id_of, invited, signed_in, stopping }

// Small choices, so that steps often meet on the same day, period and priest.
type Either = Int where 0 <= it <= 1
type Pick = Int where 0 <= it <= 3

// How many days later a correction puts the new year.
const shifts = [1, -1, 2, 365, -30, -182, 30, 182]

type Shift = Int where 0 <= it < shifts.size

// How many days a rota has.
const rota_lengths = [1, 3, 32, 62]

// A prayer on the temple's day that's `days_ahead` of today. A Gatha day's is always yearly.
data Choice { calendar: Either, days_ahead: Pick, is_yearly: Bool, period: Either }

// Each differs from the first in one way.
const wordings: [(Str, Ceremony, Str); 4] = [
  ("Soli", :baj, ""), ("Jal", :baj, ""), ("Soli", :afringan, ""), ("Soli", :baj, "Ring first"),
]

// A `request` is counted back from the newest, and a `prayer` on from yesterday's first.
type Step =
  | ask(family: Either, choice: Choice)
  | change(request: Pick, choice: Choice, words: Pick)
  | reword(request: Pick, words: Pick)
  | stop(request: Pick)
  | assign(prayer: Pick, priest: Either, for_a_year: Bool)
  | release(prayer: Pick)
  | share_out(days_ahead: Pick)
  | preview(days_ahead: Pick, length: Pick, saves_at_once: Bool)
  | save_preview
  | ask_to_undo(confirms_at_once: Bool)
  | confirm_undoing
  | choose_for_family(family: Either, priest: Either?)
  | choose_for_request(request: Pick, priest: Either?)
  | tick(prayer: Pick, is_prayed: Bool)
  | set_away(priest: Either, days_ahead: Pick, is_away: Bool)
  | set_serving(priest: Either, is_serving: Bool)
  | correct(calendar: Either, how: Shift)
  | next_day
  | next_month

const todays_roj = Choice { calendar: 0, days_ahead: 0, is_yearly: false, period: 0 }

// Three prayers today, one of which has been prayed, and one on the first Gatha day.
const opening: List<Step> = [
  :ask(0, todays_roj),
  :ask(1, Choice { ..todays_roj, calendar: 1 }),
  :ask(1, Choice { calendar: 1, days_ahead: 2, is_yearly: true, period: 1 }),
  :ask(0, Choice { ..todays_roj, is_yearly: true, period: 1 }),
  :assign(0, 0, true),
  :share_out(0),
  :tick(0, true),
]

test "every list agrees with a plain diary" (steps: [Step; 24]) with scenarios {
  set_time_limit(5m)
  compare(steps)
}

test "the lists agree through corrections that overtake each other" with scenarios {
  compare([
    :correct(0, 0), :tick(0, false), :correct(0, 2), :correct(0, 1), :assign(0, 1, true), :next_day,
    :correct(0, 3), :correct(1, 1), :next_month, :correct(0, 0),
  ])
}

test "the office is told what any two corrections in a row will do" with scenarios {
  set_time_limit(5m)
  compare([:next_day, :correct(0, each(0..shifts.size)), :correct(0, each(0..shifts.size))])
}

test "the office is told the latest of a repeated prayer's earlier dates" with scenarios {
  compare([:correct(0, 0), :next_day, :next_day, :correct(0, 0), :next_day, :correct(0, 6)])
}

test "the lists agree when a prayer is moved twice on the day that it was prayed" with scenarios {
  compare([
    :change(3, Choice { ..todays_roj, period: 1 }, 0),
    :change(0, todays_roj, 0),
    :next_month,
  ])
}

test "the lists agree through new words that overtake each other" with scenarios {
  compare([
    :reword(3, 1), :tick(0, false), :reword(3, 1), :reword(3, 2), :tick(0, true), :reword(3, 3),
    :reword(3, 0), :next_day, :correct(0, 2), :reword(3, 1), :next_month, :reword(3, 2),
    :change(3, todays_roj, 3), :next_day, :reword(0, 0), :stop(0), :reword(0, 1),
  ])
}

test "the lists agree as priests come and go" with scenarios {
  compare([
    :assign(3, 1, true), :set_away(0, 0, true), :tick(0, false), :share_out(0),
    :set_away(0, 0, false), :release(1), :set_serving(1, false), :share_out(0),
    :set_serving(1, true), :next_day, :tick(1, true), :stop(3), :next_month,
  ])
}

test "the lists agree when a priest who's away is taken off duty and put back" with scenarios {
  compare([
    :set_away(1, 0, true), :set_away(1, 2, true), :set_serving(1, false), :set_serving(1, true),
    :share_out(0), :assign(3, 1, false), :set_away(1, 2, false), :assign(3, 1, false),
  ])
}

test "the lists agree through rotas, some of which go out of date" with scenarios {
  compare([
    :ask(0, todays_roj),
    :choose_for_family(1, 1),
    :choose_for_request(0, 1),
    :set_away(1, 2, true),
    :preview(0, 3, false),
    :reword(0, 1),
    :set_serving(1, false),
    :save_preview,
    :preview(0, 2, false),
    :change(0, Choice { ..todays_roj, days_ahead: 2 }, 0),
    :set_serving(1, true),
    :save_preview,
    :preview(0, 2, false),
    :next_day,
    :save_preview,
    :preview(0, 3, false),
    :reword(0, 2),
    :save_preview,
    :save_preview,
  ])
}

test "the lists agree through undoings, some of which go out of date" with scenarios {
  compare([
    :ask(0, Choice { ..todays_roj, days_ahead: 1 }),
    :release(1),
    :preview(0, 3, true),
    :ask_to_undo(false),
    :tick(1, true),
    :release(3),
    :assign(3, 0, false),
    :next_day,
    :confirm_undoing,
    :confirm_undoing,
    :preview(0, 2, true),
    :ask_to_undo(false),
    :preview(0, 3, true),
    :confirm_undoing,
    :set_serving(1, false),
    :next_month,
    :ask_to_undo(true),
  ])
}

// Few of the histories above save a rota and then undo it, so each of these does.
test "the lists agree whatever comes between a rota and its undoing" (steps: [Step; 6])
    with scenarios {
  set_time_limit(5m)
  saving: List<Step> = [:release(1), :release(2), :preview(0, 3, true), :ask_to_undo(false)]
  compare(saving + steps + [:confirm_undoing])
}

const family_names = ["mistry", "wadia"]
const priest_names = ["dastur", "kotwal"]
const calendar_names = ["Shahenshahi", "Other"]

// The server's side. Its ids are listed by the plain diary's numbers.
data Real {
  office: TestClient,
  families: List<TestClient>,
  priest_ids: List<Text>,
  calendar_ids: List<Text>,
  request_ids: List<Text> = [],
  open_preview: Viewed? = none,
  open_confirmation: Confirmation? = none,
}

// The rota that the office has been asked about, as the server and the plain diary each know it.
data Confirmation { number: Int, rotas_saved: Int }

fn compare(steps: [Step]) {
  play(() => {
    // The first new year is 15 August 2026. By the second, the Gatha days are 3 to 7 March.
    var plain = PlainDiary { almanacs: [Almanac(-198), Almanac(7)] }
    var real = set_up(plain)
    for step in opening { take_step(edit real, edit plain, step) }
    compare_lists(real, plain)
    for step in steps {
      take_step(edit real, edit plain, step)
      compare_lists(real, plain)
    }
  })
}

fn set_up(plain: PlainDiary) -> Real {
  office = signed_in("admin")
  for i, almanac in plain.almanacs {
    office.send(Server.calendars.add(calendar_names[i], date_of(almanac.new_year)))
  }

  Real {
    office,
    families: family_names.map(name => invited(name).0),
    priest_ids: priest_names.map(name => invited(name, :priest).1),
    calendar_ids: office.send(Server.calendars.list()).map(it => it.id),
  }
}

fn date_of(day: Int) -> Date { date("2027-03-01").plus_days(day) else never }

fn day_of(date: Date) -> Int { time.days_between(date_of(0), date) }

// ## The steps

fn take_step(edit real: Real, edit plain: PlainDiary, step: Step) {
  (office, today) = (copy real.office, plain.today)
  match step {
    :ask(family, choice) => {
      wish = wish_for(plain, choice)
      plain.ask(family, wish)
      real.request_ids.push(
        real.families[family].send(Server.requests.add(none, real.details(wish, 0)))
      )
    }
    :change(back, choice, words) => {
      (request, wish) = (plain.requests.size - 1 - back, wish_for(plain, choice))
      change_request(edit real, edit plain, request, wish, words)
    }
    :reword(back, words) => {
      request = plain.requests.size - 1 - back
      wish = plain.requests[request].wish
      change_request(edit real, edit plain, request, wish, words)
    }
    :stop(back) => {
      request = plain.requests.size - 1 - back
      seen = real.standing(plain, request)
      agree(office.post_call(stopping(seen)), plain.stop(request))
    }
    :assign(pick, priest, for_a_year) => {
      (day, request) = prayer_at(plain, pick) else return
      call = Server.assignments.assign(
        real.seen(plain, request, day),
        real.priest_ids[priest],
        for_a_year,
      )
      agree(office.post_call(call), plain.assign(request, day, priest, for_a_year))
    }
    :release(pick) => {
      (day, request) = prayer_at(plain, pick) else return
      reply = office.post_call(Server.assignments.release(real.seen(plain, request, day)))
      agree(reply, plain.release(request, day))
    }
    :share_out(days) => {
      _ = office.send(Server.assignments.fill_day(date_of(today + days)))
      _ = plain.share_out(today + days, today + days)
    }
    :preview(days, length, saves_at_once) => {
      (first, last) = (date_of(today + days), date_of(today + days + rota_lengths[length] - 1))
      viewed = Viewed { first, last, preview: office.send(Server.rota.preview(first, last)) }
      compare_preview(real, plain, viewed)
      real.open_preview = viewed
      if saves_at_once { save_preview(real, edit plain) }
    }
    :save_preview => save_preview(real, edit plain)
    :ask_to_undo(confirms_at_once) => {
      offer = office.send(Server.rota.undoable()) else return
      real.open_confirmation = Confirmation { number: offer.number, rotas_saved: plain.rotas_saved }
      if confirms_at_once { confirm_undoing(real, edit plain) }
    }
    :confirm_undoing => confirm_undoing(real, edit plain)
    :choose_for_family(family, priest) => {
      holder = Holder.family(id_of(office, family_names[family]))
      reply = real.choose(holder, plain.family_priests[family], priest)
      agree(reply, plain.choose_for_family(family, priest))
    }
    :choose_for_request(back, priest) => {
      request = plain.requests.size - 1 - back
      reply =
        real.choose(:request(real.request_ids[request]), plain.requests[request].own_priest, priest)
      agree(reply, plain.choose_for_request(request, priest))
    }
    :tick(pick, is_prayed) => {
      (day, request) = prayer_at(plain, pick) else return
      call = Server.duties.set_prayed(real.request_ids[request], date_of(day), is_prayed)
      agree(office.post_call(call), plain.tick(request, day, is_prayed))
    }
    :set_away(priest, days, is_away) => {
      (id, on) = (real.priest_ids[priest], date_of(today + days))
      reply = if is_away {
        office.post_call(Server.absences.add(id, on, none))
      } else {
        office.post_call(Server.absences.remove(id, Absence { first: on, last: on }))
      }

      agree(reply, plain.set_away(priest, today + days, is_away))
    }
    :set_serving(priest, is_serving) => {
      office.send(Server.people.set_disabled(real.priest_ids[priest], not is_serving))
      plain.set_serving(priest, is_serving)
    }
    :correct(calendar, how) => {
      was = plain.almanacs[calendar].new_year
      new_year = was + shifts[how]
      (id, name) = (real.calendar_ids[calendar], calendar_names[calendar])
      effect = office.send(Server.corrections.effect(id, date_of(new_year)))
      _ = office.send(correcting(id, name, "{date_of(was)}", "{date_of(new_year)}"))

      // What the office was told beforehand is what happens.
      before = copy plain
      plain.correct(calendar, new_year)
      expect effect.released == before.duties.size - plain.duties.size
      expect real.lines(effect.missed).map(it => (it.day, it.request else never))
        == before.lost_in(plain)
      expect effect.repeated.map(it => real.lines([it.earlier, it.again]))
        == before.repeated_in(plain, calendar).map(((day, request, earlier)) => {
          [earlier, day].map(it => line_of(plain, request, it))
        })
    }
    :next_day => pass_days(edit real, edit plain, 1)
    :next_month => pass_days(edit real, edit plain, 30)
  }
}

fn change_request(edit real: Real, edit plain: PlainDiary, request: Int, wish: Wish, words: Int) {
  (family, was) =
    (copy real.families[plain.requests[request].family], real.standing(plain, request))
  reply = family.post_call(changing(was.id, was.details, real.details(wish, words)))
  agree(reply, plain.change(request, wish, words))
  if plain.requests.size > real.request_ids.size {
    newest = family.send(Server.request_pages.mine()).last() else never
    real.request_ids.push(newest.standing.id)
  }
}

// It may be out of date by now.
fn save_preview(real: Real, edit plain: PlainDiary) {
  viewed = real.open_preview else return
  shown = real.lines(viewed.preview.lines.map(it => it.prayer))
    .map(it => (it.day, it.request else never, it.priest))
  is_accepted = plain.save_rota(day_of(viewed.first), day_of(viewed.last), shown)
  agree(real.office.post_call(viewed.saving()), is_accepted)
}

fn confirm_undoing(real: Real, edit plain: PlainDiary) {
  asked = real.open_confirmation else return
  (call, duties_before) = (Server.rota.undo(asked.number), plain.duties.size)
  if plain.undo_rota(asked.rotas_saved) {
    expect real.office.send(call) == duties_before - plain.duties.size
  } else {
    agree(real.office.post_call(call), false)
  }
}

fn Real.choose(self, holder: Holder, was: Int?, priest: Int?) -> Reply {
  (from, to) = (was.map(it => @priest_ids[it]), priest.map(it => @priest_ids[it]))
  @office.post_call(choosing(holder, to, from: from))
}

// A refusal is never a broken rule, which would be a 500.
fn agree(reply: Reply, is_accepted: Bool) {
  expect (reply.status() == 200) == is_accepted and reply.status() < 500
}

fn pass_days(edit real: Real, edit plain: PlainDiary, days: Int) {
  wait(days * scenarios.day)
  plain.today += days
  real.office = signed_in("admin")
  real.families = family_names.map(name => signed_in(name))
}

fn prayer_at(plain: PlainDiary, pick: Int) -> (Int, Int)? {
  plain.prayers(max(0, plain.today - 1), 35).get(pick)
}

fn wish_for(plain: PlainDiary, choice: Choice) -> Wish {
  position = plain.almanacs[choice.calendar].positions[plain.today + choice.days_ahead]
  Wish {
    calendar: choice.calendar,
    repeat: if choice.is_yearly or position >= 360 {
      :every_year(position)
    } else {
      :every_month(position % 30)
    },
    period: choice.period,
  }
}

fn Real.details(self, wish: Wish, words: Int) -> Details {
  recurrence: Recurrence = match wish.repeat {
    :every_month(roj) => :monthly(Roj.all[roj])
    :every_year(position) if position >= 360 => :on_gatha(Gatha.all[position - 360])
    :every_year(position) =>
      :yearly(MonthDay { mah: Mah.all[position / 30], roj: Roj.all[position % 30] })
  }

  (calendar_id, geh) = (@calendar_ids[wish.calendar], Geh.all[wish.period])
  (in_memory_of, ceremony, note) = wordings[words]
  Details { in_memory_of, ceremony, calendar_id, recurrence, geh, note }
}

fn Real.standing(self, plain: PlainDiary, request: Int) -> Standing {
  details = @details(plain.requests[request].wish, plain.latest_words(request))
  Standing { id: @request_ids[request], details }
}

fn Real.seen(self, plain: PlainDiary, request: Int, day: Int) -> Seen<Assignment> {
  priest_id = plain.duty(request, day).map(it => @priest_ids[it.priest])
  Seen.of(Assignment { request_id: @request_ids[request], date: date_of(day), priest_id })
}

// ## The lists

// A prayer, in the plain diary's terms.
data Line { day: Int, request: Int?, period: Int, words: Int?, priest: Int?, is_prayed: Bool }

fn Real.lines(self, listed: [Prayer]) -> List<Line> {
  listed.map(it => Line {
    day: day_of(it.date),
    request: @request_ids.find(it.request_id),
    period: Int(it.geh),
    words: wordings.find((it.in_memory_of[..], it.ceremony, it.note[..])),
    priest: it.priest.map(priest => @priest_ids.find(priest.id) else never),
    is_prayed: it.is_prayed,
  })
}

fn line_of(plain: PlainDiary, request: Int, day: Int) -> Line {
  (period, duty) = (plain.requests[request].wish.period, plain.duty(request, day))
  words = plain.words_on(request, day)
  Line { day, request, period, words, priest: duty?.priest, is_prayed: duty?.is_prayed == true }
}

fn expected(plain: PlainDiary, first_day: Int, days: Int) -> List<Line> {
  plain.prayers(first_day, days).map(((day, request)) => line_of(plain, request, day))
}

fn tally_on(plain: PlainDiary, day: Int) -> Tally {
  lines = if day < 0 { [] } else { expected(plain, day, 1) }
  Tally { date: date_of(day), prayers: lines.size, flagged: lines.count(it => it.priest is none) }
}

fn compare_lists(real: Real, plain: PlainDiary) {
  (office, today) = (real.office, plain.today)
  year_ahead = expected(plain, today, 365)
  for i, family in real.families {
    expect real.lines(family.send(Server.prayers.upcoming()))
      == year_ahead.filter(it => plain.requests[it.request else never].family == i)
  }

  expect real.lines(office.send(Server.diary.flagged()))
    == expected(plain, today, 30).filter(it => it.priest is none)
  expect office.send(Server.diary.outlook()) == List.filled_by(30, i => tally_on(plain, today + i))

  offer = office.send(Server.rota.undoable())
  expect offer.map(it => (day_of(it.first), day_of(it.last), day_of(it.saved_on), it.would_flag))
    == plain.offer()

  for day in [0, today] {
    page = office.send(Server.diary.page(date_of(day)))
    expect real.lines(page.prayers) == expected(plain, day, 1)
    expect page.month == page.month.map(it => tally_on(plain, day_of(it.date)))
  }

  for it in office.send(Server.request_pages.all()) {
    regular = plain.regular_priest(real.request_ids.find(it.standing.id) else never)
    expect it.regular?.priest.id == regular.map(priest => real.priest_ids[priest])
  }

  for priest, id in real.priest_ids {
    if plain.is_serving[priest] { compare_daily_list(real, plain, priest, id) }
  }

  for i, version in office.send(Server.calendars.list()) {
    expect List.filled_by(today + 3, day => version.day_on(date_of(day)).position())
      == plain.almanacs[i].positions[..today + 3]
  }
}

fn compare_preview(real: Real, plain: PlainDiary, viewed: Viewed) {
  (first, last, lines) = (day_of(viewed.first), day_of(viewed.last), viewed.preview.lines)
  var after = copy plain
  needed = after.share_out(first, last)
  expect real.lines(lines.map(it => it.prayer))
    == needed.map(((day, request)) => line_of(after, request, day))
  expect lines.map(line => line.regular.map(it => "{it.verdict}"))
    == needed.map(((day, request)) => after.verdict(request, day))
  expect viewed.preview.loads.map(it => (it.priest.id, it.before, it.after))
    == [0, 1].filter(it => plain.is_serving[it]).map(it => {
      (real.priest_ids[it], plain.ceremonies(it, first, last), after.ceremonies(it, first, last))
    })
}

fn compare_daily_list(real: Real, plain: PlainDiary, priest: Int, id: Text) {
  list = real.office.send(Server.duties.list(id, none))
  his_days = plain.duties.filter(it => it.priest == priest).map(it => it.day)
  expect real.lines(list.prayers)
    == expected(plain, plain.today, 1).filter(it => it.priest == priest)
  expect list.week.all(it => it.ceremonies == his_days.count(day => day == day_of(it.date)))
  expect list.next.map(day_of) == his_days.filter(day => day > plain.today).min()
}
