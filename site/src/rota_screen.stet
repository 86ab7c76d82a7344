// A rota for a range of dates, which the office looks over and then saves.
import calls { Seen }
import router
import time { Date }
import widgets/toasts
import ../../share/dates { DiaryDate }
import ../../share/prayer { assignment_of }
import ../../src/rota { Preview, Rota }
import ./layout { Field, Shell }
import ./rota_tables { Lines, Loads }

pub view RangeForm(first: Date, last: Date) {
  <form class="range" aria-label="Make a rota" on.submit={open_rota(form)}>
    <Field label="First date" name="first" type="date" value="{first}" required/>
    <Field label="Last date" name="last" type="date" value="{last}" required/>
    <button>"Preview the rota"</button>
  </form>
}

fn open_rota(first: DiaryDate, last: DiaryDate) { router.push("/needed/rota/{first}/{last}") }

view RotaScreen(first: DiaryDate, last: DiaryDate) at "/needed/rota/{first}/{last}" in Shell {
  // It isn't awaited, so that a range that's refused can be mended here.
  live preview = Server.rota.preview(first, last)

  <title>"Rota"</title>
  <hgroup>
    <h1>"Rota"</h1>
    <p>"{dates.long(first)} to {dates.long(last)}. Nothing is assigned until you save it."</p>
  </hgroup>
  <RangeForm first={first} last={last}/>
  if @preview.failure is some(refusal) {
    <p class="alert danger" role="alert">{refusal.message}</p>
  } else if @preview is some(preview) {
    <Proposal first={first} last={last} preview={preview}/>
  } else {
    <p class="muted">"Working out the rota…"</p>
  }
}

fn rota_of(first: DiaryDate, last: DiaryDate, preview: Preview) -> Rota {
  Rota { first, last, assignments: preview.lines.map(it => assignment_of(it.prayer)) }
}

view Proposal(first: DiaryDate, last: DiaryDate, preview: Preview) {
  live shown = rota_of(first, last, preview)
  live flagged = preview.lines.count(it => it.prayer.priest is none)

  // The preview follows other people's changes, which the office may not have noticed. Unlike
  // `calls.deciding_on`, this lets through a rota that has changed and then changed back.
  var reviewed = @shown
  var has_changed = false

  fn point_out(new_rota: Rota) {
    @reviewed = new_rota
    @has_changed = true
  }

  action save() {
    skip if running
    if @shown != @reviewed { return point_out(@shown) }

    // allow(unchecked-edit): the line above stops a rota that a refresh has changed.
    outcome = await Server.rota.save(Seen.of(@reviewed)) catch e {
      if e.code != "changed_elsewhere" { fail e }
      return point_out(rota_of(first, last, await Server.rota.preview(first, last)))
    }

    toasts.show(
      "{outcome.assigned.with_noun("prayer", "prayers")} assigned, and {outcome.left.with_commas()} left flagged.",
      kind: if outcome.left == 0 { :success } else { :warning },
      duration: 10s,
    )
    router.push("/needed")
  }

  if @has_changed {
    <p class="alert warning" role="alert">
      "Nothing was saved, since the rota now has other prayers, or other priests for them. This is the new one."
    </p>
  }
  if not preview.lines.is_empty() {
    <div class="row verdict">
      <p>
        "{(preview.lines.size - @flagged).with_noun("prayer", "prayers")} will be assigned, and "
        <b class.danger={@flagged > 0}>"{@flagged.with_commas()} will stay flagged"</b>
        "."
      </p>
      <button class="primary end" disabled={save.running} on.click={save()}>"Save the rota"</button>
    </div>
  }
  <div class="rota">
    <section class="stack lines">
      <h2>"Prayers"</h2>
      if preview.lines.is_empty() {
        <p class="empty">"No prayer in these dates needs a priest."</p>
      } else {
        <Lines lines={preview.lines}/>
      }
    </section>
    <section class="stack loads">
      <h2>"Ceremonies in these dates"</h2>
      <Loads loads={preview.loads}/>
    </section>
  </div>
}
