// Corrects a calendar, and says what that will do before it's saved.
import editing { Draft }
import widgets/dialog
import ../../share/dates { DiaryDate }
import ../../share/versions { Version }
import ../../src/corrections { Effect, Entry, Repeat }
import ./layout { Field }
import ./prayer_parts { key_of, title_of }

pub view CorrectionDialog(version: Version, on.close) {
  var draft = Draft.of(Entry { name: version.name, new_year: version.new_year })
  live new_year: DiaryDate = @draft.new_year.value() else version.new_year
  live effect = Server.corrections.effect(version.id, @new_year)

  <dialog.Dialog aria-label="Correct {version.name}" on.close={on.close()}>
    <form
      edits={edit @draft}
      key={version.id}
      on.submit={
        await Server.corrections.correct(version.id, form)
        on.close()
      }
    >
      <h2>"Correct {version.name}"</h2>
      <Field label="Calendar's name" value={edit @draft.name} required/>
      <Field label="Date of a new year" type="date" value={edit @draft.new_year} required/>
      <div class="stack" role="status">
        if @effect is some(effect) { <Consequences effect={effect}/> }
      </div>
      <footer>
        <button class="primary" disabled={@effect is none}>"Save"</button>
        <button type="button" on.click={on.close()}>"Cancel"</button>
      </footer>
    </form>
  </dialog.Dialog>
}

view Consequences(effect: Effect) {
  live distance = effect.days_later.abs().with_noun("day", "days")
  live direction = if effect.days_later > 0 { "later" } else { "earlier" }

  if effect.days_later == 0 {
    <p class="muted">"No prayer will move."</p>
    return
  }
  <p class="alert warning">
    "This calendar's coming days, and their prayers, will move {@distance} {@direction}. {effect.released.with_noun("prayer", "prayers")} will need a priest again. Earlier dates stay on record."
  </p>
  if not effect.missed.is_empty() {
    <p>"These would be skipped, so please speak to their families:"</p>
    <ul class="missed">
      for prayer in effect.missed key key_of(prayer) {
        <li>"{title_of(prayer)}, {dates.short(prayer.date)} ({prayer.family})"</li>
      }
    </ul>
  }
  if not effect.repeated.is_empty() {
    <p>"These would come round again:"</p>
    <ul class="repeated">
      for repeat in effect.repeated key key_of(repeat.again) { <li>{describe(repeat)}</li> }
    </ul>
  }
}

fn describe(repeat: Repeat) -> Text {
  Repeat { earlier, again } = repeat
  old_title = if title_of(earlier) == title_of(again) { "" } else { " as {title_of(earlier)}" }
  tick = if earlier.is_prayed { "prayed" } else { "not ticked off" }
  before = "{dates.short(earlier.date)}{old_title}, {tick}"
  "{title_of(again)} ({again.family}): {before}, again on {dates.short(again.date)}"
}
