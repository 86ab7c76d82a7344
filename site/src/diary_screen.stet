// The administrator's diary: a month at a glance, and one day's prayers.
import ../../share/dates { DiaryDate, days_in_needed }
import ../../src/calendars
import ../../src/diary { Tally }
import ./assign_dialog { AssignButton }
import ./layout { Shell }
import ./month_grid { MonthGrid }
import ./prayer_parts { DayByPeriod, DayHeading, PrayedBox, PriestStatus, PrintButton }
import ../../src/assignments

view DiaryScreen(date: DiaryDate? = none) at "/diary" in Shell {
  live today = await Server.calendars.today()
  live versions = await Server.calendars.list()
  live page = await Server.diary.page(date)
  live outlook = await Server.diary.outlook()

  <title>"Diary"</title>
  <header class="screen-only">
    <hgroup><h1>"Temple diary"</h1><p>"Today is {dates.long(@today)}"</p></hgroup>
  </header>
  if @versions.is_empty() {
    <p class="alert">
      <span>
        "To begin, "
        <a href="/calendars">"enter each calendar's new year"</a>
        " and "
        <a href="/people">"invite your priests"</a> "."
      </span>
    </p>
  }
  <dl class="stats screen-only">
    <Need label="Today" days={@outlook[..1]}/>
    <Need label="Next 7 days" days={@outlook[..7]}/>
    <Need label="Next {days_in_needed} days" days={@outlook}/>
  </dl>
  <div class="diary">
    <section class="stack screen-only">
      <MonthGrid
        month={@page.month}
        chosen={@page.date}
        today={@today}
        version={@versions.first()}
      />
    </section>
    <section class="card stack day">
      <DayHeading date={@page.date} versions={@versions}/>
      <div class="row screen-only">
        if @page.date >= @today and @page.prayers.any(prayer => prayer.priest is none) {
          <button
            class="primary"
            on.click={
              outcome = await Server.assignments.fill_day(@page.date)
              assign_dialog.report(outcome, :every_priest)
            }
          >
            "Share out among free priests"
          </button>
        }
        if not @page.prayers.is_empty() { <PrintButton/> }
      </div>
      <DayByPeriod prayers={@page.prayers} empty="No prayers fall on this day." has_links>
        view end(prayer) {
          if prayer.date < @today and prayer.priest is not none {
            <span class="row record">
              <span class="screen-only"><PrayedBox prayer={prayer}/></span>
              <PriestStatus prayer={prayer} today={@today}/>
            </span>
          } else {
            <AssignButton prayer={prayer} today={@today}/>
          }
        }
      </DayByPeriod>
    </section>
  </div>
}

view Need(label: Str, days: [Tally]) {
  live total = days.sum(day => day.prayers)
  live flagged = days.sum(day => day.flagged)

  <div>
    <dt>{label}</dt>
    <dd>{@total.with_noun("prayer", "prayers")}</dd>
    if @flagged > 0 {
      <dd><a class="danger" href="/needed">"{@flagged} without a priest"</a></dd>
    } else if @total > 0 {
      <dd class="success">"All have priests"</dd>
    }
  </div>
}
