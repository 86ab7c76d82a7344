// The fields of a request, which the screens for asking and for editing share.
import editing { Draft }
import time { Date }
import ../../share/dates
import ../../share/recurrence { Frequency, Recurrence }
import ../../share/temple_names { Ceremony, Gatha, Geh, Mah, Roj }
import ../../share/temple_year { Day }
import ../../share/versions { Version }
import ../../src/requests { Details }
import ./layout { Field }

pub view RequestFields(edit draft: Draft<Details>, versions: List<Version>, today: Date) {
  live version = versions.first_where(it => it.id == @draft.calendar_id.value())

  <div class="pair">
    <Field label="In memory of" value={edit @draft.in_memory_of} required autocomplete="off"/>
    <label>
      "Ceremony"
      <select value={edit @draft.ceremony} required>
        <option value="">"Choose…"</option>
        for it in Ceremony.all key it { <option value={it.name}>{it.label}</option> }
      </select>
    </label>
  </div>
  <fieldset>
    <legend>"The family's calendar"</legend>
    <div class="choices">
      for it in versions {
        <Choice label={it.name} hint="Today is {it.day_on(today).label()}">
          <input type="radio" aria-label={it.name} value={it.id} checked={edit @draft.calendar_id}/>
        </Choice>
      }
    </div>
  </fieldset>
  <DayChooser recurrence={edit @draft.recurrence} version={@version}/>
  <fieldset>
    <legend>"Prayer period"</legend>
    <div class="choices">
      for geh in Geh.all key geh {
        <Choice label={geh.label} hint={geh.hours}>
          <input type="radio" aria-label={geh.label} value={geh.name} checked={edit @draft.geh}/>
        </Choice>
      }
    </div>
  </fieldset>
  <label>
    "Note for the priest"
    <textarea value={edit @draft.note} placeholder="Such as other names to recite"></textarea>
  </label>
}

view Choice(label: Str, hint: Str, children: view()) {
  <label class="choice">children() <span><b>{label}</b> <small>{hint}</small></span></label>
}

// The day is chosen by hand, or is taken from the date of a passing and then follows it.
view DayChooser(edit recurrence: Draft<Recurrence>, version: Version?) {
  var passing: Date? = none
  var taken_as: Frequency? = none  // It's none again once the day is changed by hand.
  live day_of_passing = if @passing is some(date) { version?.day_in_hindsight(date) } else { none }

  // This is a task, since the office's correction of a calendar can change the day too.
  task follow_passing {
    restart on @day_of_passing, @taken_as

    (some(day), some(frequency)) = (@day_of_passing, @taken_as) else return
    match frequency.on(day) {
      some(found) => @recurrence.set(found)
      none => editing.enter(edit @recurrence.monthly, "")
    }
  }

  // A change to any of these fields bubbles up to here, but only if it was made by hand. The finder
  // is outside, since a new date of passing has to be followed.
  <div class="day-fields" on.change={@taken_as = none}>
    <DayFields recurrence={edit @recurrence}/>
  </div>
  if version is some(chosen) {
    <DayFinder
      date={edit @passing}
      day={@day_of_passing}
      calendar={chosen.name}
      on.choose={@taken_as = value}
    />
  }
}

view DayFields(edit recurrence: Draft<Recurrence>) {
  <fieldset>
    <legend>"How often"</legend>
    <div class="choices">
      <Choice label="Every month" hint="On the same roj">
        <input type="radio" aria-label="Every month" value="monthly" checked={edit @recurrence}/>
      </Choice>
      <Choice label="Every year" hint="On the same roj and mah">
        <input type="radio" aria-label="Every year" value="yearly" checked={edit @recurrence}/>
      </Choice>
      <Choice label="On a Gatha day" hint="Once, at each year's end">
        <input
          type="radio"
          aria-label="On a Gatha day"
          value="on_gatha"
          checked={edit @recurrence}
        />
      </Choice>
    </div>
  </fieldset>
  if @recurrence.monthly.is_on() {
    <div class="pair"><RojField roj={edit @recurrence.monthly}/></div>
  } else if @recurrence.yearly.is_on() {
    <div class="pair">
      <RojField roj={edit @recurrence.yearly.roj}/>
      <NumberedField
        label="Mah (month)"
        choices={Mah.all.map(it => (it.name, it.label))}
        value={edit @recurrence.yearly.mah}
      />
    </div>
  } else if @recurrence.on_gatha.is_on() {
    <div class="pair">
      <NumberedField
        label="Gatha day"
        choices={Gatha.all.map(it => (it.name, it.label))}
        value={edit @recurrence.on_gatha}
      />
    </div>
  }
}

view RojField(edit roj: Draft<Roj>) {
  <NumberedField
    label="Roj (day)"
    choices={Roj.all.map(it => (it.name, it.label))}
    value={edit @roj}
  />
}

// Each choice is a case's name and its label. They're numbered from 1, as in "2. Bahman".
view NumberedField(label: Str, choices: [(Str, Str)], ...select) {
  <label>
    {label}
    <select required ...>
      <option value="">"Choose…"</option>
      for i, (name, text) in choices key name { <option value={name}>"{i + 1}. {text}"</option> }
    </select>
  </label>
}

// Many families know the ordinary date of a passing, and not its roj.
view DayFinder(edit date: Date?, day: Day?, calendar: Str, on.choose: Frequency) {
  <details>
    <summary>"Find the day from an ordinary date"</summary>
    <div class="stack">
      <div class="pair"><Field label="Date of passing" type="date" value={edit @date}/></div>
      <small class="muted">"If it was between midnight and dawn, enter the date before."</small>
      if day is some(found) {
        <p role="status">"That was {found.label()} by the {calendar} calendar."</p>
        <div class="row">
          for it in Frequency.all if it.on(found) is not none key it {
            <button type="button" on.click={on.choose(it)}>"Pray on it {it.name}"</button>
          }
        </div>
      }
    </div>
  </details>
}

// Shows the dates as they're chosen, by the same arithmetic as the server's.
pub view DatesPreview(draft: Draft<Details>, versions: List<Version>, from: Date) {
  live version = versions.first_where(it => it.id == draft.calendar_id.value())

  <aside class="card stack preview" aria-live="polite">
    <h2>"Its next dates"</h2>
    if @version is some(chosen) and draft.recurrence.value() is some(recurrence) {
      <p class="muted">"{recurrence.label()}, by the {chosen.name} calendar."</p>
      <ol class="list">
        for date in recurrence.next_dates(chosen, from, 6) key "{date}" {
          <li>{dates.long(date)}</li>
        }
      </ol>
      if draft.geh.value() is some(:ushahin) {
        <p class="muted">"Ushahin is prayed after the midnight that ends each of these dates."</p>
      }
    } else {
      <p class="muted">"Choose a calendar and a day, and the ordinary dates will appear here."</p>
    }
  </aside>
}
