// The pieces that each list of prayers is drawn from.
import icons { Icon }
import time { Date }
import ../../share/dates
import ../../share/temple_names { Geh }
import ../../src/prayers { Prayer }

// Tells a prayer from the others in a list.
pub fn key_of(prayer: Prayer) -> Text { "{prayer.date} {prayer.request_id}" }

pub fn title_of(prayer: Prayer) -> Text { "{prayer.ceremony.label} for {prayer.in_memory_of}" }

// Ushahin comes after midnight, so on the next ordinary date. Anyone who attends needs to know.
pub fn hours_of(geh: Geh, date: Date) -> Text {
  if geh is not :ushahin { return geh.hours }
  "After midnight, early on {dates.short(dates.plus_days(date, 1))}"
}

// A prayer under its ordinary date. The children go at the end of the row.
pub view DatedPrayer(prayer: Prayer, children: view()) {
  <li class="prayer">
    <time class="date-tile" datetime="{prayer.date}">
      <span>"{dates.weekday(prayer.date).first_bytes(3)} "</span>
      <b>"{prayer.date.day} "</b>
      <span>"{dates.month(prayer.date).first_bytes(3)} {prayer.date.year}"</span>
    </time>
    <div>
      <a class="prayer-title" href="/requests/{prayer.request_id}">{title_of(prayer)}</a>
      <small>"{prayer.day.label()} · {prayer.calendar}"</small>
      <small>"{prayer.geh.label} · {hours_of(prayer.geh, prayer.date)}"</small>
    </div>
    children()
  </li>
}

// Who has a prayer, or else its flag.
pub view PriestStatus(prayer: Prayer, today: Date) {
  match prayer.priest {
    some(priest) if prayer.is_prayed => <span class="badge success">
      <Icon name={icons.check}/>"Prayed by {priest.name}"
    </span>
    some(priest) => <span class="badge">{priest.name}</span>
    none => <span class="badge danger">
      <Icon name={icons.flag}/>
      if prayer.date < today { "Had no priest" } else { "Needs a priest" }
    </span>
  }
}
