// A priest's list for one day.
import icons { Icon }
import time { Date }
import ../../share/dates { DiaryDate }
import ../../src/absences
import ../../src/calendars
import ../../src/duties { DutyList }
import ./absences_panel { AbsencesPanel }
import ./layout { Shell }
import ./prayer_parts { DayByPeriod, DayHeading, PrayedBox, PrintButton }

// Only an administrator gives a `priest`.
view DutiesScreen(priest: Text? = none, date: DiaryDate? = none) at "/duties" in Shell {
  live today = await Server.calendars.today()
  live versions = await Server.calendars.list()
  live list = await Server.duties.list(priest, date)
  live away = await Server.absences.list(priest)

  <title>"Daily list"</title>
  <header>
    <hgroup><h1>"Daily list"</h1><p>{@list.priest.name}</p></hgroup>
    <a class="button ghost screen-only" href={link(priest, @today)}>"Today"</a>
    <PrintButton/>
  </header>
  <div class="main-and-side">
    <div class="stack">
      <Week list={@list} priest={priest} today={@today}/>
      <section class="card stack day">
        <DayHeading date={@list.date} versions={@versions}/>
        <DayByPeriod prayers={@list.prayers} empty="No ceremonies on this day.">
          view end(prayer) {
            if prayer.date <= @today { <PrayedBox prayer={prayer}/> }
          }
        </DayByPeriod>
      </section>
      if @list.next is some(next) {
        <p class="screen-only">
          "The next ceremony after this day is on "
          <a href={link(priest, next)}>{dates.long(next)}</a> "."
        </p>
      }
    </div>
    <AbsencesPanel absences={@away} priest_id={priest}/>
  </div>
}

fn link(priest: Text?, date: Date) -> Href {
  if priest is some(id) { "/duties?priest={id}&date={date}" } else { "/duties?date={date}" }
}

view Week(list: DutyList, priest: Text?, today: Date) {
  <nav class="week" aria-label="Days of the week">
    <a
      class="button ghost icon"
      href={link(priest, dates.plus_days(list.date, -7))}
      aria-label="Previous week"
    >
      <Icon name={icons.chevron_left}/>
    </a>
    for day in list.week key "{day.date}" {
      <a
        class="week-day"
        class.today={day.date == today}
        href={link(priest, day.date)}
        aria-label="{dates.short(day.date)}: {day.ceremonies.with_noun("ceremony", "ceremonies")}"
        aria-current={if day.date == list.date { "date" }}
      >
        <small>{dates.weekday(day.date).first_bytes(3)}</small>
        <b>"{day.date.day}"</b>
        <span class="dots">{"•".repeat(day.ceremonies)}</span>
      </a>
    }
    <a
      class="button ghost icon"
      href={link(priest, dates.plus_days(list.date, 7))}
      aria-label="Next week"
    >
      <Icon name={icons.chevron_right}/>
    </a>
  </nav>
}
