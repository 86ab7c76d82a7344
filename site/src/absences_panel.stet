// A priest's days away, beside his daily list.
import icons { Icon }
import widgets/toasts
import ../../share/dates
import ../../src/absences { Absence }
import ./layout { Field }

pub view AbsencesPanel(absences: List<Absence>, priest_id: Text?) {
  <aside class="stack screen-only">
    <h2>"Days away"</h2>
    if absences.is_empty() { <p class="muted">"None have been entered."</p> }
    <ul class="list absences">
      for absence in absences key describe(absence) {
        <li>
          <div>{describe(absence)}</div>
          <button
            class="ghost icon small"
            aria-label="Remove {describe(absence)}"
            on.click={await Server.absences.remove(priest_id, absence)}
          >
            <Icon name={icons.x}/>
          </button>
        </li>
      }
    </ul>
    <form
      class="card"
      key={priest_id else ""}
      on.submit={
        released = await Server.absences.add(priest_id, form)
        form.reset()
        if released > 0 {
          toasts.show(
            "The office will find another priest for {released.with_noun("ceremony", "ceremonies")}."
          )
        }
      }
    >
      <Field label="First day away" name="first" type="date" required/>
      <Field label="Last day, if it's more than one" name="last" type="date"/>
      <small class="muted">
        "Any ceremonies on those days go back to the office, and keep their dates."
      </small>
      <button>"Add days away"</button>
    </form>
  </aside>
}

fn describe(absence: Absence) -> Text {
  Absence { first, last } = absence
  if first == last { return dates.with_year(first) }
  from = if first.year == last.year { dates.short(first) } else { dates.with_year(first) }
  "{from} to {dates.with_year(last)}"
}
