// A slow, plain diary, written from NOTES.md and README.md. It calls none of the program's code,
// and has to stay that way. A day is a number, counted from 1 March 2027, and so is each family,
// priest and request, and each choice of words: a name, a ceremony and a note.

// A position is how many days of the temple's year come before a day.
pub type Repeat = every_month(roj: Int) | every_year(position: Int)

pub data Wish { calendar: Int, repeat: Repeat, period: Int }

pub data Asked {
  family: Int,
  wish: Wish,
  first_day: Int,
  stop_day: Int? = none,
  own_priest: Int? = none,
}

pub data Wording { request: Int, first_day: Int, words: Int }
pub data Duty { day: Int, request: Int, priest: Int, is_prayed: Bool = false }

// `untouched` has the day and the request of each of its assignments that nothing has changed.
pub data PlainRota { first: Int, last: Int, saved_on: Int, untouched: List<(Int, Int)> }

// Like a printed almanac, it has the position of every day, and a correction reprints some of them.
pub data Almanac { new_year: Int, positions: List<Int> }

pub fn Almanac.new(new_year: Int) -> Almanac {
  Almanac { new_year, positions: List.filled_by(1500, day => (day - new_year).floor_mod(365)) }
}

// Priests are numbered in the order of their names.
pub data PlainDiary {
  almanacs: List<Almanac>,
  today: Int = 0,
  requests: List<Asked> = [],
  wordings: List<Wording> = [],  // in the order in which they were given
  duties: List<Duty> = [],
  is_serving: List<Bool> = [true, true],
  family_priests: List<Int?> = [none, none],
  days_away: List<(Int, Int)> = [],  // a priest and a day
  last_rota: PlainRota? = none,
  rotas_saved: Int = 0,
}

pub fn PlainDiary.has_prayer(self, request: Int, day: Int) -> Bool {
  asked = @requests[request]
  if day < asked.first_day or (asked.stop_day is some(stop) and day >= stop) { return false }
  position = @almanacs[asked.wish.calendar].positions[day]
  match asked.wish.repeat {
    :every_month(roj) => position < 360 and position % 30 == roj
    :every_year(chosen) => position == chosen
  }
}

// Each prayer's day and request, by day, then by period, and then by which was asked for first.
pub fn PlainDiary.prayers(self, first_day: Int, days: Int) -> List<(Int, Int)> {
  var found = List<(Int, Int)>()
  for day in first_day..first_day + days {
    for request in 0..@requests.size {
      if @has_prayer(request, day) { found.push((day, request)) }
    }
  }

  found.sorted_by(((day, request)) => (day, @requests[request].wish.period, request))
}

pub fn PlainDiary.words_on(self, request: Int, day: Int) -> Int {
  @wordings.last_where(it => it.request == request and it.first_day <= day)?.words else never
}

pub fn PlainDiary.latest_words(self, request: Int) -> Int {
  @wordings.last_where(it => it.request == request)?.words else never
}

pub fn PlainDiary.duty(self, request: Int, day: Int) -> Duty? {
  @duties.first_where(it => it.request == request and it.day == day)
}

fn PlainDiary.is_on_duty(self, priest: Int, day: Int) -> Bool {
  @is_serving[priest] and not @days_away.has((priest, day))
}

fn PlainDiary.can_take(self, priest: Int, request: Int, day: Int) -> Bool {
  is_busy = @duties.any(it => {
    it.priest == priest
      and it.day == day
      and @requests[it.request].wish.period == @requests[request].wish.period
  })

  @is_on_duty(priest, day) and not is_busy
}

fn PlainDiary.needs_priest(self, request: Int, day: Int) -> Bool {
  @has_prayer(request, day) and @duty(request, day) is none
}

// After any change, a ceremony that's still to be prayed needs a prayer and a priest who's there.
fn PlainDiary.drop_impossible_duties(edit self) {
  @duties = @duties.filter(it => {
    it.is_prayed
      or it.day < @today
      or (@has_prayer(it.request, it.day) and @is_on_duty(it.priest, it.day))
  })

  @cross_off_last_rota()
}

// Once a prayer has lost its priest, the rota has no say in it, whoever is given it next.
fn PlainDiary.cross_off_last_rota(edit self) {
  rota = @last_rota else return
  untouched = rota.untouched.filter(((day, request)) => @duty(request, day) is not none)
  @last_rota = PlainRota { ..rota, untouched }
}

// ## Changes
// Each that returns a Bool says whether it's accepted.

pub fn PlainDiary.ask(edit self, family: Int, wish: Wish) {
  @wordings.push(Wording { request: @requests.size, first_day: @today, words: 0 })
  @requests.push(Asked { family, wish, first_day: @today })
}

pub fn PlainDiary.stop(edit self, request: Int) -> Bool {
  if @requests[request].stop_day is not none { return false }
  is_prayed = @duty(request, @today)?.is_prayed == true
  @requests[request].stop_day = max(@requests[request].first_day, @today + Int(is_prayed))
  @drop_impossible_duties()
  true
}

fn PlainDiary.reword(edit self, request: Int, words: Int) -> Bool {
  if @requests[request].stop_day is not none { return false }
  first_day = @today + Int(@duty(request, @today)?.is_prayed == true)
  if words != @latest_words(request) { @wordings.push(Wording { request, first_day, words }) }
  true
}

pub fn PlainDiary.change(edit self, request: Int, wish: Wish, words: Int) -> Bool {
  if wish == @requests[request].wish { return @reword(request, words) }
  if not @stop(request) { return false }
  was = @requests[request]
  first_day = was.stop_day else never
  @wordings.push(Wording { request: @requests.size, first_day, words })
  @requests.push(Asked { family: was.family, wish, first_day, own_priest: was.own_priest })
  true
}

pub fn PlainDiary.release(edit self, request: Int, day: Int) -> Bool {
  if day < @today or @duty(request, day)?.is_prayed == true { return false }
  @duties.retain(it => it.request != request or it.day != day)
  @cross_off_last_rota()
  true
}

pub fn PlainDiary.assign(edit self, request: Int, day: Int, priest: Int, for_a_year: Bool) -> Bool {
  if not @can_take(priest, request, day) or not @release(request, day) { return false }
  for later in day..=day + if for_a_year { 365 } else { 0 } {
    if @needs_priest(request, later) and @can_take(priest, request, later) {
      @duties.push(Duty { day: later, request, priest })
    }
  }

  true
}

pub fn PlainDiary.choose_for_family(edit self, family: Int, priest: Int?) -> Bool {
  if priest is some(it) and not @is_serving[it] { return false }
  @family_priests[family] = priest
  true
}

pub fn PlainDiary.choose_for_request(edit self, request: Int, priest: Int?) -> Bool {
  if priest is some(it) and not @is_serving[it] { return false }
  if @requests[request].stop_day is not none { return false }
  @requests[request].own_priest = priest
  true
}

pub fn PlainDiary.regular_priest(self, request: Int) -> Int? {
  asked = @requests[request]
  if asked.own_priest is none { @family_priests[asked.family] } else { asked.own_priest }
}

pub fn PlainDiary.ceremonies(self, priest: Int, first: Int, last: Int) -> Int {
  @duties.count(it => it.priest == priest and first <= it.day <= last)
}

// Returns the day and the request of each prayer that had no priest.
pub fn PlainDiary.share_out(edit self, first: Int, last: Int) -> List<(Int, Int)> {
  needed = @prayers(first, last - first + 1).filter(((day, request)) => @needs_priest(request, day))
  for (day, request) in needed {
    if @regular_priest(request) is some(priest) and @can_take(priest, request, day) {
      @duties.push(Duty { day, request, priest })
    }
  }

  for (day, request) in needed {
    if not @needs_priest(request, day) { continue }
    free = [0, 1].filter(priest => @can_take(priest, request, day))
    least_busy = free.min_by(it => (@ceremonies(it, day, day), @ceremonies(it, first, last), it))
    if least_busy is some(priest) { @duties.push(Duty { day, request, priest }) }
  }

  needed
}

// Each of a rota's prayers, as its day, its request and its priest.
pub fn PlainDiary.rota(self, first: Int, last: Int) -> List<(Int, Int, Int?)> {
  var draft = copy self
  needed = draft.share_out(first, last)
  needed.map(((day, request)) => (day, request, draft.duty(request, day)?.priest))
}

pub fn PlainDiary.save_rota(edit self, first: Int, last: Int, shown: [(Int, Int, Int?)]) -> Bool {
  if first < @today or @rota(first, last) != shown { return false }
  needed = @share_out(first, last)
  untouched = needed.filter(((day, request)) => @duty(request, day) is not none)
  if not untouched.is_empty() {
    @last_rota = PlainRota { first, last, saved_on: @today, untouched }
    @rotas_saved += 1
  }

  true
}

// `rotas_saved` is how many had been saved when the office was asked to confirm.
pub fn PlainDiary.undo_rota(edit self, rotas_saved: Int) -> Bool {
  untouched = copy (@last_rota?.untouched else return false)
  if rotas_saved != @rotas_saved { return false }
  for (day, request) in untouched { _ = @release(request, day) }
  @last_rota = none
  true
}

// The last rota's days, the day on which it was saved, and how many undoing it would flag.
pub fn PlainDiary.offer(self) -> (Int, Int, Int, Int)? {
  rota = try @last_rota
  var undone = copy self
  _ = undone.undo_rota(@rotas_saved)
  flagged = @duties.size - undone.duties.size
  if flagged == 0 { none } else { some((rota.first, rota.last, rota.saved_on, flagged)) }
}

// What a preview says of a prayer's regular priest, once its rota has been shared out here.
pub fn PlainDiary.verdict(self, request: Int, day: Int) -> Text? {
  priest = try @regular_priest(request)
  if @duty(request, day)?.priest == priest { return "given" }
  if not @is_serving[priest] { return "off_duty" }
  if @days_away.has((priest, day)) { "away" } else { "busy" }
}

pub fn PlainDiary.tick(edit self, request: Int, day: Int, is_prayed: Bool) -> Bool {
  at = @duties.find_where(it => it.request == request and it.day == day) else return false
  has_left = day == @today and not @is_on_duty(@duties[at].priest, day)
  if day > @today or (has_left and not is_prayed) { return false }
  @duties[at].is_prayed = is_prayed
  true
}

pub fn PlainDiary.set_away(edit self, priest: Int, day: Int, is_away: Bool) -> Bool {
  if not @is_serving[priest] { return false }
  @days_away.retain(it => it != (priest, day))
  if is_away { @days_away.push((priest, day)) }
  @drop_impossible_duties()
  true
}

pub fn PlainDiary.set_serving(edit self, priest: Int, is_serving: Bool) {
  @is_serving[priest] = is_serving
  @drop_impossible_duties()
}

fn PlainDiary.first_corrected_day(self, calendar: Int) -> Int {
  has_begun = @duties.any(it => {
    it.day == @today and it.is_prayed and @requests[it.request].wish.calendar == calendar
  })

  @today + Int(has_begun)
}

pub fn PlainDiary.correct(edit self, calendar: Int, new_year: Int) {
  from = @first_corrected_day(calendar)
  edit almanac = @almanacs[calendar]
  if (new_year - almanac.new_year) % 365 != 0 {
    almanac.positions = almanac.positions[..from] + Almanac(new_year).positions[from..]
  }

  almanac.new_year = new_year
  @drop_impossible_duties()
}

// The coming prayers that a correction loses. One isn't lost if its request still has a prayer on
// that date, or has one for the same day of the temple's year within half a year of it.
pub fn PlainDiary.lost_in(self, corrected: PlainDiary) -> List<(Int, Int)> {
  @prayers(@today, 365).filter(((day, request)) => {
    calendar = @requests[request].wish.calendar
    for other in max(0, day - 182)..=day + 182 {
      is_same_day =
        corrected.almanacs[calendar].positions[other] == @almanacs[calendar].positions[day]
      if (other == day or is_same_day) and corrected.has_prayer(request, other) { return false }
    }

    true
  })
}

// The prayers that a correction of this calendar brings round again. Each has its new day, its
// request, and the latest day on which that had a prayer for the same day of the temple's year.
pub fn PlainDiary.repeated_in(self, corrected: PlainDiary, calendar: Int) -> List<(Int, Int, Int)> {
  first_day = @first_corrected_day(calendar)
  corrected.prayers(@today, 365).filter_map(((day, request)) => {
    if @has_prayer(request, day) { return none }
    position = corrected.almanacs[calendar].positions[day]
    for earlier in reverse max(0, day - 182)..first_day {
      if @has_prayer(request, earlier) and @almanacs[calendar].positions[earlier] == position {
        return some((day, request, earlier))
      }
    }

    none
  })
}
