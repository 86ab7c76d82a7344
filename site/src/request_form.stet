// The fields of a request, which the screens for asking and for editing share.
import editing { Draft }
import time { Date }
import ../../share/dates
import ../../share/recurrence { Frequency, Recurrence }
import ../../share/temple_names { Ceremony, Gatha, Geh, Mah, Roj }
import ../../share/temple_year { Day }
import ../../share/versions { Version }
import ../../src/requests { Details }
import ./layout { Field }

pub view RequestFields(edit draft: Draft<Details>, versions: List<Version>, today: Date) {
  live version = versions.first_where(it => it.id == @draft.calendar_id.value())

  <div class="pair">
    <Field label="In memory of" value={edit @draft.in_memory_of} required autocomplete="off"/>
    <label>
      "Ceremony"
      <select value={edit @draft.ceremony} required>
        <option value="">"Choose…"</option>
        for it in Ceremony.all key it { <option value={it.name}>{it.label}</option> }
      </select>
    </label>
  </div>
  <fieldset>
    <legend>"The family's calendar"</legend>
    <div class="choices">
      for it in versions {
        <Choice label={it.name} hint="Today is {it.day_on(today).label()}">
          <input type="radio" aria-label={it.name} value={it.id} checked={edit @draft.calendar_id}/>
        </Choice>
      }
    </div>
  </fieldset>
  <DayChooser recurrence={edit @draft.recurrence} version={@version}/>
  <fieldset>
    <legend>"Prayer period"</legend>
    <div class="choices">
      for geh in Geh.all key geh {
        <Choice label={geh.label} hint={geh.hours}>
          <input type="radio" aria-label={geh.label} value={geh.name} checked={edit @draft.geh}/>
        </Choice>
      }
    </div>
  </fieldset>
  <label>
    "Note for the priest"
    <textarea value={edit @draft.note} placeholder="Such as other names to recite"></textarea>
  </label>
}

view Choice(label: Str, hint: Str, children: view()) {
  <label class="choice">children() <span><b>{label}</b> <small>{hint}</small></span></label>
}

// The day is chosen by hand, or is taken from the date of a passing and then follows it.
view DayChooser(edit recurrence: Draft<Recurrence>, version: Version?) {
  var passing: Date? = none
  var taken_as: Frequency? = none  // It's none again once the day is changed by hand.
  live day_of_passing = if @passing is some(date) { version?.day_in_hindsight(date) } else { none }

  // This is a task, since the office's correction of a calendar can change the day too.
  task follow_passing {
    restart on @day_of_passing, @taken_as

    (some(day), some(frequency)) = (@day_of_passing, @taken_as) else return
    match frequency.on(day) {
      some(found) => @recurrence.set(found)
      none => editing.enter(edit @recurrence.monthly, "")
    }
  }

  <DayFields recurrence={edit @recurrence} on.change={@taken_as = none}/>
  if version is some(chosen) {
    <DayFinder
      date={edit @passing}
      day={@day_of_passing}
      calendar={chosen.name}
      on.choose={@taken_as = value}
    />
  }
}

view DayFields(edit recurrence: Draft<Recurrence>, on.change) {
  <fieldset on.change={on.change()}>
    <legend>"How often"</legend>
    <div class="choices">
      <Choice label="Every month" hint="On the same roj">
        <input type="radio" aria-label="Every month" value="monthly" checked={edit @recurrence}/>
      </Choice>
      <Choice label="Every year" hint="On the same roj and mah">
        <input type="radio" aria-label="Every year" value="yearly" checked={edit @recurrence}/>
      </Choice>
      <Choice label="On a Gatha day" hint="Once, at each year's end">
        <input
          type="radio"
          aria-label="On a Gatha day"
          value="on_gatha"
          checked={edit @recurrence}
        />
      </Choice>
    </div>
  </fieldset>
  if @recurrence.monthly.is_on() {
    <div class="pair" on.change={on.change()}><RojField roj={edit @recurrence.monthly}/></div>
  } else if @recurrence.yearly.is_on() {
    <div class="pair" on.change={on.change()}>
      <RojField roj={edit @recurrence.yearly.roj}/>
      <label>
        "Mah (month)"
        <select value={edit @recurrence.yearly.mah} required>
          <option value="">"Choose…"</option>
          for it in Mah.all key it {
            <option value={it.name}>"{Int(it) + 1}. {it.label}"</option>
          }
        </select>
      </label>
    </div>
  } else if @recurrence.on_gatha.is_on() {
    <div class="pair" on.change={on.change()}>
      <label>
        "Gatha day"
        <select value={edit @recurrence.on_gatha} required>
          <option value="">"Choose…"</option>
          for it in Gatha.all key it {
            <option value={it.name}>"{Int(it) + 1}. {it.label}"</option>
          }
        </select>
      </label>
    </div>
  }
}

view RojField(edit roj: Draft<Roj>) {
  <label>
    "Roj (day)"
    <select value={edit @roj} required>
      <option value="">"Choose…"</option>
      for it in Roj.all key it {
        <option value={it.name}>"{Int(it) + 1}. {it.label}"</option>
      }
    </select>
  </label>
}

// Many families know the ordinary date of a passing, and not its roj.
view DayFinder(edit date: Date?, day: Day?, calendar: Str, on.choose: Frequency) {
  <details>
    <summary>"Find the day from an ordinary date"</summary>
    <div class="stack">
      <div class="pair"><Field label="Date of passing" type="date" value={edit @date}/></div>
      <small class="muted">"If it was between midnight and dawn, enter the date before."</small>
      if day is some(found) {
        <p role="status">"That was {found.label()} by the {calendar} calendar."</p>
        <div class="row">
          for it in Frequency.all if it.on(found) is not none key it {
            <button type="button" on.click={on.choose(it)}>"Pray on it {it.name}"</button>
          }
        </div>
      }
    </div>
  </details>
}

// Shows the dates as they're chosen, by the same arithmetic as the server's.
pub view DatesPreview(draft: Draft<Details>, versions: List<Version>, from: Date) {
  live version = versions.first_where(it => it.id == draft.calendar_id.value())

  <aside class="card stack preview" aria-live="polite">
    <h2>"Its next dates"</h2>
    if @version is some(chosen) and draft.recurrence.value() is some(recurrence) {
      <p class="muted">"{recurrence.label()}, by the {chosen.name} calendar."</p>
      <ol class="list">
        for date in recurrence.next_dates(chosen, from, 6) key "{date}" {
          <li>{dates.long(date)}</li>
        }
      </ol>
      if draft.geh.value() is some(:ushahin) {
        <p class="muted">"Ushahin is prayed after the midnight that ends each of these dates."</p>
      }
    } else {
      <p class="muted">"Choose a calendar and a day, and the ordinary dates will appear here."</p>
    }
  </aside>
}
