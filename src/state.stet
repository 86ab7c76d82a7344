// What the server saves. Rows are held in memory, and each change is synced to a log on disk before
// the reply is sent. rules.stet lists the rules that every change has to follow.
part rules
part rules/bookings, rules/calendars, rules/people, rules/regulars, rules/requests, rules/rotas

import time { Date }
import server/members
import server/private_rows { Private }
import server/saved_state { Checks, Tx }
import server/store
import ../share/availability { Availability }
import ../share/dates { DiaryDate }
import ../share/recurrence { Recurrence }
import ../share/temple_names { Ceremony, Geh }
import ../share/temple_year { Day }
import ../share/versions { Superseded }
import ./roles { Role }

// A form shows the message that follows each `where`.
pub type UserName = Text
  where not it.is_blank() and it.char_count() <= 100, "Enter a name of up to 100 characters."

pub type CalendarName = Text
  where not it.is_blank() and it.char_count() <= 40, "Enter a name of up to 40 characters."

// A version of the temple's calendar, such as Shahenshahi or Kadmi. The versions have the same
// months and days, and differ only in the ordinary date on which their year begins.
pub data Calendar {
  name: CalendarName,
  new_year: DiaryDate,
  superseded: List<Superseded> = [],  // oldest first
}

pub fn Calendar.new_year_on(self, date: Date) -> DiaryDate {
  versions.new_year_on(date, @new_year, @superseded)
}

pub fn Calendar.day_on(self, date: Date) -> Day {
  claim if @superseded.all(it => it.until <= date) { result == temple_year.day_on(@new_year, date) }

  temple_year.day_on(@new_year_on(date), date)
}

// The same calendar, counted from another new year on `from` and after it. An earlier correction
// may have been due to start after `from`, and then this one overtakes it.
pub fn Calendar.corrected(self, new_year: DiaryDate, from: Date) -> Calendar {
  var superseded = @superseded.map(it => Superseded { ..it, until: min(it.until, from) })
  superseded.push(Superseded { new_year: @new_year, until: from })
  Calendar { name: @name, new_year, superseded }
}

pub proof fn a_correction_holds_from_its_first_day(
  calendar: Calendar,
  new_year: DiaryDate,
  from: Date,
  date: Date,
) {
  claim if date >= from and calendar.corrected(new_year, from) returns corrected {
    corrected.day_on(date) == temple_year.day_on(new_year, date)
  }
}

pub proof fn a_correction_leaves_the_past_alone(
  calendar: Calendar,
  new_year: DiaryDate,
  from: Date,
  date: Date,
) {
  claim if date < from and calendar.corrected(new_year, from) returns corrected {
    corrected.day_on(date) == calendar.day_on(date)
  }
}

pub type Remembered = Text
  where not it.is_blank() and it.char_count() <= 120, "Enter a name of up to 120 characters."

pub type Note = Text where it.char_count() <= 500, "Keep the note to 500 characters."

// When a prayer is said. A request keeps its schedule for good, so that its past dates stay as they
// were. To move a prayer, its request is stopped and another takes over.
pub data Schedule { calendar_id: Text, recurrence: Recurrence, geh: Geh, starts: Date }

// What's prayed on a date.
pub data Words { in_memory_of: Remembered, ceremony: Ceremony, note: Note }

// Words that were later changed. They still apply to the dates before `until`.
pub data EarlierWords { words: Words, until: Date }

// A family's standing request. Its dates aren't saved, but are worked out from its schedule.
//
// The first three fields are its latest words, so get a date's from `words_on`. They aren't one
// `Words` because diaries were saved this way before earlier words were kept, and those still have
// to open.
pub data Request {
  in_memory_of: Remembered,
  ceremony: Ceremony,
  note: Note,
  schedule: Schedule,
  stops: Date? = none,                     // It has no prayers on or after this date.
  earlier_words: List<EarlierWords> = [],  // oldest first
}

pub fn Request.latest_words(self) -> Words {
  Words { in_memory_of: @in_memory_of, ceremony: @ceremony, note: @note }
}

pub fn Request.words_on(self, date: Date) -> Words {
  @earlier_words.first_where(it => date < it.until)?.words else @latest_words()
}

// The same request, with other words on `from` and after it. This overtakes any change that was to
// start then or later, so a request keeps one set of words a day, however often it's changed.
pub fn Request.reworded(self, words: Words, from: Date) -> Request {
  claim result.latest_words() == words
  claim identical(result.schedule, @schedule) and identical(result.stops, @stops)
  claim every date: Date {
    result.words_on(date) == if date < from { @words_on(date) } else { words }
  }

  var earlier_words = copy @earlier_words
  if earlier_words.find_where(it => it.until >= from) is some(at) {
    earlier_words.truncate(at + 1)
    earlier_words[at].until = from
  } else {
    earlier_words.push(EarlierWords { words: @latest_words(), until: from })
  }

  Words { in_memory_of, ceremony, note } = words
  Request { ..self, in_memory_of, ceremony, note, earlier_words }
}

pub fn Request.falls_on(self, calendar: Calendar, date: Date) -> Bool {
  // The rules and the code both call this, so only this claim would notice a mistake in it.
  claim if date < @schedule.starts or (@stops is some(end) and date >= end) {
    not result
  } else {
    result == @schedule.recurrence.falls_on(calendar.day_on(date))
  }

  @schedule.starts <= date
    and not (@stops is some(stop) and stop <= date)
    and @schedule.recurrence.falls_on(calendar.day_on(date))
}

pub data RequestIndexes { family: store.Index<Text>, calendar: store.Index<Text> }

pub RequestIndexes is store.Indexes<Text, Private<Request>> {
  fn add_keys(edit self, _id: Text, stored: Private<Request>) {
    @family.add(stored.owner)
    @calendar.add(stored.read_for_index(@calendar).schedule.calendar_id)
  }
}

// Both days are included.
pub data Absence { first: Date, last: Date }

pub fn Absence.covers(self, date: Date) -> Bool { @first <= date <= @last }

// Someone who is a priest, or has been. He's serving while he has the role and his account isn't
// disabled. Otherwise his days away are kept for his return.
pub data Priest { absences: List<Absence> = [], is_serving: Bool = true }

// A priest is down for a request's prayer on one date. A prayer with no Booking needs a priest.
// `rota` is the number of the rota that made it. A change of priest makes a new Booking, which has
// none, so it's no longer the rota's even if the same priest is put back.
pub data Booking { priest_id: Text, geh: Geh, is_prayed: Bool = false, rota: Int? = none }

// Whether a booking has become part of the temple's record.
pub fn Booking.is_settled(self, date: Date, today: Date) -> Bool { @is_prayed or date < today }

// A priest, a date and a geh.
pub type Period = (Text, Date, Int)

pub data BookingIndexes {
  period: store.Index<Period>,
  priest: store.Index<Text>,
  request: store.Index<Text>,
  rota: store.Index<Int>,
}

pub BookingIndexes is store.Indexes<(Date, Text), Booking> {
  fn add_keys(edit self, key: (Date, Text), booking: Booking) {
    @period.add((booking.priest_id, key.0, Int(booking.geh)))
    @priest.add(booking.priest_id)
    @request.add(key.1)
    if booking.rota is some(number) { @rota.add(number) }
  }
}

// A rota that assigned something. They're numbered from 1, in the order in which they were saved.
pub data SavedRota { number: Int, first: Date, last: Date, saved_on: Date, is_undone: Bool = false }

// A regular priest's id, by the id of the family or the request that has him.
pub type Regulars = store.Table<Text, Text, store.InMemory, RegularIndexes>

pub data RegularIndexes { priest: store.Index<Text> }

pub RegularIndexes is store.Indexes<Text, Text> {
  fn add_keys(edit self, _id: Text, priest_id: Text) { @priest.add(priest_id) }
}

pub type State {
  pub names: store.Table<Text, UserName> = store.Table(),      // by account id
  pub calendars: store.Table<Text, Calendar> = store.Table(),  // by id

  // By id. Each one's owner is the family's account.
  pub requests: store.Table<Text, Private<Request>, store.InMemory, RequestIndexes> = store.Table(),
  pub priests: store.Table<Text, Priest> = store.Table(),  // by account id

  // By date and request id.
  pub bookings: store.Table<(Date, Text), Booking, store.InMemory, BookingIndexes> = store.Table(),

  pub family_priests: Regulars = store.Table(),
  pub request_priests: Regulars = store.Table(),
  pub last_rota: SavedRota? = none,
}

pub fn State.next_rota_number(self) -> Int { (@last_rota?.number else 0) + 1 }

// A request's own regular priest, or else its family's. He may be off duty.
pub fn State.regular_priest_of(self, request_id: Str) -> Text? {
  // The code and its claims both call this, so only this claim would notice a mistake in it.
  claim result == match (@request_priests.row(request_id), @requests.row(request_id)) {
    (some(own), _) => some(own)
    (none, some(stored)) => @family_priests.row(stored.owner)
    (none, none) => none
  }

  if @request_priests.get(request_id) is some(own) { return own }
  @family_priests.get(try @requests.get(request_id)?.owner)
}

pub fn State.calendar_of(self, request: Request) -> Calendar {
  @calendars.get(request.schedule.calendar_id) else panic("a request's calendar exists")
}

pub fn State.is_busy(self, priest_id: Str, date: Date, geh: Geh) -> Bool {
  claim result == any key: (Date, Text) {
    key.0 == date and @bookings.row(key) is some(it) and it.priest_id == priest_id and it.geh == geh
  }

  not @bookings.all_with_key(it => it.period, (priest_id, date, Int(geh))).keys().is_empty()
}

pub fn State.is_serving(self, priest_id: Str) -> Bool {
  claim result == (@priests.row(priest_id) is some(priest) and priest.is_serving)

  @priests.get(priest_id)?.is_serving == true
}

pub fn State.is_present(self, priest_id: Str, date: Date) -> Bool {
  // The rules and the code both call this, so only this claim would notice a mistake in it.
  claim result
    == (@priests.row(priest_id) is some(saved)
      and saved.is_serving
      and every away in saved.absences { date < away.first or date > away.last })

  @priests.get(priest_id) is some(priest)
    and priest.is_serving
    and not priest.absences.any(it => it.covers(date))
}

pub fn State.availability(self, priest_id: Str, date: Date, geh: Geh) -> Availability {
  if not @is_present(priest_id, date) {
    return if @is_serving(priest_id) { :away } else { :off_duty }
  }

  if @is_busy(priest_id, date, geh) { :busy } else { :free }
}

// Returns whether he was given the prayer, which has no priest yet.
pub fn State.book_if_free(
  edit self,
  request_id: Str,
  date: Date,
  geh: Geh,
  priest_id: Str,
  rota: Int? = none,
) -> Bool {
  if @availability(priest_id, date, geh) is not :free { return false }
  @bookings.insert((date, request_id), Booking { priest_id, geh, rota })
  true
}

// The keys of a priest's bookings that can still be changed.
pub fn State.open_bookings_of(self, priest_id: Str, today: Date) -> List<(Date, Text)> {
  @bookings.all_with_key(it => it.priest, priest_id).keys().filter(key => @is_open(key, today))
}

// The keys of the bookings that a rota made, and that can still be changed.
pub fn State.open_bookings_from(self, rota: Int, today: Date) -> List<(Date, Text)> {
  @bookings.all_with_key(it => it.rota, rota).keys().filter(key => @is_open(key, today))
}

// Whether there's a booking here that can still be changed.
pub fn State.is_open(self, key: (Date, Text), today: Date) -> Bool {
  @bookings.get(key) is some(booking) and not booking.is_settled(key.0, today)
}

// Takes the priests off these prayers, apart from any that are part of the record. That's the only
// thing that changes, so each prayer keeps its date, and is flagged as needing a priest.
pub fn State.release(edit self, keys: [(Date, Text)], today: Date) {
  for done, key in keys {
    invariant every other: (Date, Text) {
      identical(
        @bookings.row(other),
        if keys[..done].has(other) and (old self).is_open(other, today) {
          none
        } else {
          (old @bookings).row(other)
        },
      )
    }

    booking = @bookings.get(key) else continue
    if not booking.is_settled(key.0, today) { @bookings.remove(key) }
  }
}

pub State is store.Tables

pub const database = saved_state.Database<State>.new()

// Users sign in with an email address that they've shown is theirs. Their session is in a cookie.
pub const store_options: saved_state.Options = saved_state.Options {
  members: members.Options {
    token_transport: :cookie,
    names: :confirmed_emails,
    // So that an administrator who leaves can be removed by another.
    top_role: Role.administrator.rank(),
  },
}
