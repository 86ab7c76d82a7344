// The pieces that each list of prayers is drawn from.
import icons { Icon }
import time { Date }
import ../../share/dates
import ../../share/prayer { Prayer }
import ../../share/temple_names { Ceremony, Geh }
import ../../share/versions { Version }
import ../../src/duties
import ../../src/requests { Details }

// Tells a prayer from the others in a list.
pub fn key_of(prayer: Prayer) -> Text { "{prayer.date} {prayer.request_id}" }

pub fn title_of(prayer: Prayer) -> Text { title(prayer.ceremony, prayer.in_memory_of) }

pub fn title_of_request(details: Details) -> Text { title(details.ceremony, details.in_memory_of) }

fn title(ceremony: Ceremony, in_memory_of: Str) -> Text { "{ceremony.label} for {in_memory_of}" }

// Ushahin comes after midnight, so on the next ordinary date. Anyone who attends needs to know.
pub fn hours_of(geh: Geh, date: Date) -> Text {
  if geh is not :ushahin { return geh.hours }
  "After midnight, early on {dates.short(dates.plus_days(date, 1))}"
}

// A prayer under its ordinary date. The children go at the end of the row. A list of one request's
// dates has no need to repeat its words, while they're all the same.
pub view DatedPrayer(prayer: Prayer, has_words: Bool = true, children: view()) {
  <li class="prayer">
    <time class="date-tile" datetime="{prayer.date}">
      <span>"{dates.weekday(prayer.date).first_bytes(3)} "</span>
      <b>"{prayer.date.day} "</b>
      <span>"{dates.month(prayer.date).first_bytes(3)} {prayer.date.year}"</span>
    </time>
    <div>
      if has_words {
        <a class="prayer-title" href="/requests/{prayer.request_id}">{title_of(prayer)}</a>
        <small>"{prayer.day.label()} · {prayer.calendar}"</small>
      } else {
        <span class="prayer-title">{prayer.day.label()}</span>
      }
      <small>"{prayer.geh.label} · {hours_of(prayer.geh, prayer.date)}"</small>
      if has_words and not prayer.note.is_blank() { <small class="note">{prayer.note}</small> }
    </div>
    children()
  </li>
}

// An ordinary date, and its day by each calendar.
pub view DayHeading(date: Date, versions: List<Version>) {
  <hgroup>
    <h2>{dates.long(date)}</h2>
    for version in versions {
      <p>"{version.day_on(date).label()} · {version.name}"</p>
    }
  </hgroup>
}

// One day's prayers, under their periods. `end` draws what goes at the end of each row.
pub view DayByPeriod(
  prayers: List<Prayer>,
  empty: Str,
  has_links: Bool = false,
  end: view(Prayer),
) {
  if prayers.is_empty() { <p class="empty">{empty}</p> }
  for geh in Geh.all key geh {
    in_period = prayers.filter(prayer => prayer.geh == geh)
    first = in_period.first() else continue
    <div class="period">
      <h3><Icon name={icon_of(geh)}/>"{geh.label} " <small>{hours_of(geh, first.date)}</small></h3>
      <ul class="list">
        for prayer in in_period key key_of(prayer) {
          <li class="prayer">
            <div>
              if has_links {
                <a class="prayer-title" href="/requests/{prayer.request_id}">{title_of(prayer)}</a>
              } else {
                <span class="prayer-title">{title_of(prayer)}</span>
              }
              <small>"{prayer.family} · {prayer.calendar}"</small>
              if not prayer.note.is_blank() { <small class="note">{prayer.note}</small> }
            </div>
            end(prayer)
          </li>
        }
      </ul>
    </div>
  }
}

fn icon_of(geh: Geh) -> icons.Drawing {
  match geh {
    :havan => icons.sunrise
    :rapithwin => icons.sun
    :uzirin => icons.sunset
    :aiwisruthrem => icons.moon
    :ushahin => icons.moon_star
  }
}

// Who has a prayer, or else its flag.
pub view PriestStatus(prayer: Prayer, today: Date) {
  match prayer.priest {
    some(priest) if prayer.is_prayed => <span class="badge success">
      <Icon name={icons.check}/>"Prayed by {priest.name}"
    </span>
    some(priest) => <span class="badge">{priest.name}</span>
    none => <span class="badge danger">
      <Icon name={icons.flag}/>
      if prayer.date < today { "Had no priest" } else { "Needs a priest" }
    </span>
  }
}

// The tick shows at once, and goes back if the server refuses it.
pub view PrayedBox(prayer: Prayer) {
  live pending = Server.duties.set_prayed.pending_for(prayer.request_id)
  live is_prayed = if @pending is some(it) and it.date == prayer.date {
    it.is_prayed
  } else {
    prayer.is_prayed
  }

  <label class="prayed">
    <input
      type="checkbox"
      aria-label="Prayed: {title_of(prayer)}"
      checked={@is_prayed}
      on.change={Server.duties.set_prayed(prayer.request_id, prayer.date, checked)}
    />
    "Prayed"
  </label>
}

pub view PrintButton() {
  <button class="ghost screen-only" on.click={Window.print()}>
    <Icon name={icons.printer}/>"Print"
  </button>
}
