// A month of ordinary dates, with how many prayers each has and how many of those need a priest.
import icons { Icon }
import time { Date }
import ../../share/dates
import ../../share/versions { Version }
import ../../src/diary { Tally }

// Each date is labeled with its day by `version`.
pub view MonthGrid(month: List<Tally>, chosen: Date, today: Date, version: Version?) {
  <div class="row">
    <h2>{dates.month_and_year(chosen)}</h2>
    <a class="button ghost small end" href="/diary">"Today"</a>
    <MonthLink
      to={chosen.with_day(1).plus_months(-1)}
      label="Previous month"
      icon={icons.chevron_left}
    />
    <MonthLink
      to={chosen.with_day(1).plus_months(1)}
      label="Next month"
      icon={icons.chevron_right}
    />
  </div>
  <div class="month">
    for weekday in dates.weekdays {
      <span class="weekday" aria-hidden="true">{weekday.first_bytes(3)}</span>
    }
    for tally in month key "{tally.date}" {
      <a
        href="/diary?date={tally.date}"
        aria-label={describe(tally)}
        aria-current={if tally.date == chosen { "date" }}
        class.today={tally.date == today}
        class.past={tally.date < today}
        class.outside={tally.date.month != chosen.month}
      >
        <b>"{tally.date.day}"</b>
        if version is some(it) {
          <small class="wide-only">{it.day_on(tally.date).name()}</small>
        }
        <Count tally={tally}/>
      </a>
    }
  </div>
  <div class="row legend">
    <span>
      <span class="count flagged"><Icon name={icons.flag}/></span>" Prayers without a priest"
    </span>
    <span><span class="count covered"><Icon name={icons.check}/></span>" All have priests"</span>
    if version is some(it) { <span class="end wide-only">"Days are {it.name}"</span> }
  </div>
}

view MonthLink(to: Date?, label: Str, icon: icons.Drawing) {
  date = to else return

  <a class="button ghost icon" href="/diary?date={date}" aria-label={label}><Icon name={icon}/></a>
}

view Count(tally: Tally) {
  if tally.flagged > 0 {
    <span class="count flagged">
      <Icon name={icons.flag}/>
      "{tally.flagged}"
      <span class="wide-only">" of {tally.prayers}"</span>
    </span>
  } else if tally.prayers > 0 {
    <span class="count covered"><Icon name={icons.check}/>"{tally.prayers}"</span>
  }
}

fn describe(tally: Tally) -> Text {
  prayers = "{dates.short(tally.date)}: {tally.prayers.with_noun("prayer", "prayers")}"
  if tally.flagged == 0 { prayers } else { "{prayers}, {tally.flagged} without a priest" }
}
