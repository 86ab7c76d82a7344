// The versions of the calendar, and the form that adds one.
import ../../src/calendars
import ./layout { Field, Shell }

view CalendarsScreen() at "/calendars" in Shell {
  live versions = await Server.calendars.list()

  <title>"Calendars"</title>
  <h1>"Calendars"</h1>
  for version in @versions {
    <article class="card calendar">
      <h2>{version.name}</h2>
      <p>"{version.new_year}"</p>
    </article>
  }
  <NewCalendarForm/>
}

view NewCalendarForm() {
  <form
    class="card short-form"
    on.submit={
      await Server.calendars.add(form)
      form.reset()
    }
  >
    <h2>"Add a calendar"</h2>
    <Field label="Name" name="name" required autocomplete="off" placeholder="Such as Shahenshahi"/>
    <Field label="New year's day" name="new_year" type="date" required/>
    <p class="muted">
      "That's the ordinary date of Roj Hormazd, Mah Fravardin, in any one year. The diary works out every other year from it."
    </p>
    <footer><button class="primary">"Add calendar"</button></footer>
  </form>
}
