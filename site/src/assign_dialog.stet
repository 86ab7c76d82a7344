// How an administrator chooses a prayer's priest, wherever the prayer is listed.
import avatar { Avatar }
import calls
import icons { Icon }
import time { Date }
import widgets/dialog
import widgets/toasts
import ../../share/dates
import ../../share/prayer { Named, Prayer, assignment_of }
import ../../src/assignments { Candidate, Outcome }
import ./prayer_parts { PriestStatus, title_of }

// A prayer's priest or its flag. While that can still be changed, it's the button that does so.
pub view AssignButton(prayer: Prayer, today: Date) {
  live decision = calls.deciding_on(assignment_of(prayer))
  live name = "{title_of(prayer)} on {dates.short(prayer.date)}"
  var is_open = false

  if prayer.is_prayed or prayer.date < today {
    <PriestStatus prayer={prayer} today={today}/>
  } else if prayer.priest is some(priest) {
    <button
      class="small assign"
      aria-label="Change {priest.name} for {@name}"
      on.click={@is_open = true}
    >
      {priest.name}
      <Icon name={icons.pencil}/>
    </button>
  } else {
    <button
      class="small assign flagged"
      aria-label="Assign a priest to {@name}"
      on.click={@is_open = true}
    >
      <Icon name={icons.flag}/>
      "Assign a priest"
    </button>
  }
  if @is_open {
    <AssignDialog
      prayer={prayer}
      on.close={@is_open = false}
      on.choose={
        outcome = await Server.assignments.assign(@decision.seen, value.priest.id, value.for_a_year)
        if value.for_a_year { report(outcome, :one_priest(value.priest.name)) }
        @is_open = false
      }
      on.release={
        await Server.assignments.release(@decision.seen)
        @is_open = false
      }
    />
  }
}

// Who could have been given the prayers, and so who isn't free for those that are left.
pub type OfferedTo = every_priest | one_priest(name: Text)

// Says what came of assigning several prayers at once.
pub fn report(outcome: Outcome, offered_to: OfferedTo) {
  done = "{outcome.assigned.with_noun("prayer", "prayers")} assigned."
  if outcome.left == 0 { return toasts.show(done, kind: :success) }
  rest = match offered_to {
    :every_priest => "{outcome.left} couldn't be, for want of a free priest."
    :one_priest(name) => "{name} isn't free for {outcome.left.with_noun("other", "others")}."
  }

  toasts.show("{done} {rest}", kind: :warning, duration: 10s)
}

data Choice { priest: Named, for_a_year: Bool }

view AssignDialog(prayer: Prayer, on.close, on.choose: Choice, on.release) {
  live candidates = Server.assignments.candidates(prayer.date, prayer.geh)
  var for_a_year = false

  <dialog.Dialog aria-label="Choose a priest" on.close={on.close()}>
    <div class="stack">
      <hgroup>
        <h2>{title_of(prayer)}</h2>
        <p>"{prayer.geh.label} on {dates.long(prayer.date)}, for {prayer.family}"</p>
      </hgroup>
      <label>
        <input type="checkbox" checked={edit @for_a_year}/>
        "Also give him this prayer for the next year, wherever it has no priest and he's free"
      </label>
      match @candidates {
        none => <p class="muted">"Finding who's free…"</p>
        some([]) => <p class="empty">
          "There are no priests yet. " <a href="/people">"Invite one."</a>
        </p>
        some(all) => <ul class="list candidates">
          for it in all key it.priest.id {
            <CandidateRow
              candidate={it}
              has_it={it.priest.id == prayer.priest?.id}
              on.choose={await on.choose(Choice { priest: it.priest, for_a_year: @for_a_year })}
            />
          }
        </ul>
      }
      if prayer.priest is none and @candidates?.all(it => it.availability is not :free) == true {
        <p class="muted">
          "Nobody is free in this period. The prayer keeps its date, and stays flagged."
        </p>
      }
      <div class="row">
        if prayer.priest is some(priest) {
          <button on.click={await on.release()}>"Take {priest.name} off"</button>
        }
        <button class="end" on.click={on.close()}>"Close"</button>
      </div>
    </div>
  </dialog.Dialog>
}

view CandidateRow(candidate: Candidate, has_it: Bool, on.choose) {
  live name = candidate.priest.name

  <li>
    <Avatar name={@name}/>
    <div>
      {@name}
      <small>"{candidate.ceremonies.with_noun("ceremony", "ceremonies")} that day"</small>
    </div>
    match candidate.availability {
      :free => <button
        class="primary small"
        aria-label="Assign {@name}"
        on.click={await on.choose()}
      >
        "Assign"
      </button>
      :busy if has_it => <span class="badge success">"Has this prayer"</span>
      :busy => <span class="badge">"Busy in this period"</span>
      :away => <span class="badge warning">"Away"</span>
      :off_duty => {}  // The server lists only serving priests.
    }
  </li>
}
