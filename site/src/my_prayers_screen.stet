// A family's upcoming prayers, and the standing requests that they come from.
import icons { Icon }
import time { Date }
import ../../share/dates
import ../../share/prayer { Prayer }
import ../../src/calendars
import ../../src/prayers
import ../../src/request_pages { Summary }
import ./layout { Shell }
import ./prayer_parts { DatedPrayer, PriestStatus, hours_of, key_of, title_of, title_of_request }

view MyPrayersScreen() at "/prayers" in Shell {
  live today = await Server.calendars.today()
  live versions = await Server.calendars.list()
  live upcoming = await Server.prayers.upcoming()
  live requests = await Server.request_pages.mine()

  <title>"Your prayers"</title>
  <header>
    <hgroup>
      <h1>"Your prayers"</h1>
      <p>"Today is {dates.long(@today)}"</p>
    </hgroup>
    <a class="button primary" href="/ask"><Icon name={icons.plus}/>"Ask for a prayer"</a>
  </header>
  if @upcoming.first_where(prayer => not prayer.is_prayed) is some(next) {
    <NextPrayer prayer={next} today={@today}/>
  }
  <div class="main-and-side">
    <section class="stack">
      <h2>"Coming up"</h2>
      <Upcoming prayers={@upcoming} today={@today}/>
    </section>
    <aside class="stack">
      <StandingRequests requests={@requests}/>
      if not @versions.is_empty() { <h2>"Today at the temple"</h2> }
      <ul class="list">
        for version in @versions {
          day = version.day_on(@today)
          <li><div>{day.label()} <small>{version.name}</small></div></li>
        }
      </ul>
    </aside>
  </div>
}

view NextPrayer(prayer: Prayer, today: Date) {
  live how_soon = match time.days_between(today, prayer.date) {
    0 => "today"
    1 => "tomorrow"
    days => "in {days} days"
  }

  <div class="next-prayer">
    <Icon name={icons.flame}/>
    <div>
      <p class="muted">"Your next prayer is {@how_soon}"</p>
      <h2>{title_of(prayer)}</h2>
      <p>"{dates.long(prayer.date)} · {prayer.geh.label} · {hours_of(prayer.geh, prayer.date)}"</p>
    </div>
  </div>
}

const shown_at_first = 8

view Upcoming(prayers: List<Prayer>, today: Date) {
  var shows_all = false
  live count = if @shows_all { prayers.size } else { min(prayers.size, shown_at_first) }

  if prayers.is_empty() {
    <p class="empty">"Ask for a monthly or yearly prayer, and its dates will be listed here."</p>
  }
  <ul class="list upcoming">
    for prayer in prayers[..@count] key key_of(prayer) {
      <DatedPrayer prayer={prayer}><PriestStatus prayer={prayer} today={today}/></DatedPrayer>
    }
  </ul>
  if @count < prayers.size {
    <button on.click={@shows_all = true}>"Show all {prayers.size} in the coming year"</button>
  }
  if prayers.any(prayer => prayer.priest is none) {
    <p class="muted">"A prayer keeps its date while the temple office finds a priest for it."</p>
  }
}

view StandingRequests(requests: List<Summary>) {
  live standing = requests.filter(it => it.stops is none)
  live stopped = requests.filter(it => it.stops is not none)

  <h2>"Standing requests"</h2>
  if @standing.is_empty() { <p class="muted">"You have none at the moment."</p> }
  <RequestList requests={@standing}/>
  if not @stopped.is_empty() {
    <details><summary>"Stopped requests"</summary><RequestList requests={@stopped}/></details>
  }
}

view RequestList(requests: List<Summary>) {
  <ul class="list requests">
    for request in requests key request.standing.id {
      details = request.standing.details
      <li>
        <div>
          <a class="prayer-title" href="/requests/{request.standing.id}">
            {title_of_request(details)}
          </a>
          <small>"{details.recurrence.label()} · {request.calendar}"</small>
        </div>
      </li>
    }
  </ul>
}
