// The versions of the calendar, and the form that adds one.
import calls
import time { Date }
import widgets/dialog
import ../../share/dates
import ../../share/temple_names { Mah }
import ../../share/temple_year
import ../../share/versions { Version }
import ../../src/calendars
import ./correction_dialog { CorrectionDialog }
import ./layout { Field, Shell }

view CalendarsScreen() at "/calendars" in Shell {
  live versions = await Server.calendars.list()
  live today = await Server.calendars.today()

  <title>"Calendars"</title>
  <hgroup>
    <h1>"Calendars"</h1>
    <p>"Each has twelve months of thirty days and five Gatha days, and its own new year."</p>
  </hgroup>
  if @versions.is_empty() {
    <p class="alert">"Families can ask for prayers as soon as there's a calendar to choose."</p>
  }
  <div class="cards">
    for version in @versions { <CalendarCard version={version} today={@today}/> }
    <NewCalendarForm/>
  </div>
}

// Shows the current year, so that the office can check it against a printed almanac.
view CalendarCard(version: Version, today: Date) {
  live start = temple_year.start_of_year(version.new_year, today)
  live decision = calls.deciding_on(version)
  var is_correcting = false

  <article class="card stack calendar">
    <hgroup>
      <h2>{version.name}</h2>
      <p>"Today is {version.day_on(today).label()}"</p>
    </hgroup>
    <dl class="year">
      for mah in Mah.all key mah {
        <YearLine label="Mah {mah.label}" date={dates.plus_days(@start, Int(mah) * 30)}/>
      }
      <YearLine label="Gatha days" date={dates.plus_days(@start, 360)}/>
      <YearLine label="Next new year" date={dates.plus_days(@start, temple_year.days_in_year)}/>
    </dl>
    <div class="row">
      <button aria-label="Correct {version.name}" on.click={@is_correcting = true}>
        "Correct"
      </button>
      <button
        class="ghost end"
        aria-label="Remove {version.name}"
        on.click={
          if await dialog.confirm(
            "Remove {version.name}?",
            accept: "Remove the calendar",
            is_destructive: true,
          ) {
            await Server.calendars.remove(@decision.seen)
          }
        }
      >
        "Remove"
      </button>
    </div>
    if @is_correcting {
      <CorrectionDialog version={version} on.close={@is_correcting = false}/>
    }
  </article>
}

view YearLine(label: Str, date: Date) {
  <div><dt>{label}</dt><dd>{dates.with_year(date)}</dd></div>
}

view NewCalendarForm() {
  <form
    class="card"
    on.submit={
      await Server.calendars.add(form)
      form.reset()
    }
  >
    <h2>"Add a calendar"</h2>
    <Field label="Name" name="name" required autocomplete="off" placeholder="Such as Shahenshahi"/>
    <Field label="New year's day" name="new_year" type="date" required/>
    <p class="muted">
      "That's the ordinary date of Roj Hormazd, Mah Fravardin, in any one year. The diary works out every other year from it."
    </p>
    <footer><button class="primary">"Add calendar"</button></footer>
  </form>
}
