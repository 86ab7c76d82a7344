// One standing request, with its dates.
import calls
import time { Date }
import widgets/dialog
import ../../share/dates
import ../../share/prayer { Prayer }
import ../../src/account
import ../../src/calendars
import ../../src/request_pages { Summary }
import ../../src/requests { Standing }
import ./assign_dialog { AssignButton }
import ./layout { Shell }
import ./prayer_parts { DatedPrayer, PriestStatus, key_of, title_of, title_of_request }
import ./regular_dialog { RegularButton }

view RequestScreen(id: Text) at "/requests/{id}" in Shell {
  live today = await Server.calendars.today()
  live page = await Server.request_pages.one(id)
  live role = await Server.account.my_role()
  live details = @page.summary.standing.details
  live title = title_of_request(@details)

  // If any date's words aren't those at the top of the page, every date shows its own.
  live has_words = (@page.upcoming + @page.earlier).any(it => {
    title_of(it) != @title or it.note != @details.note
  })

  <title>{@title}</title>
  <header>
    <hgroup><h1>{@title}</h1><p>{@details.recurrence.label()}</p></hgroup>
    if @page.summary.stops is none {
      <a class="button" href="/requests/{id}/edit">"Change"</a>
      <StopButton standing={@page.summary.standing}/>
    }
  </header>
  if @page.summary.stops is some(date) {
    <p class="alert">"This request has stopped. It has no prayers from {dates.long(date)} on."</p>
  }
  <div class="main-and-side">
    <section class="stack">
      <Dates
        heading="Coming up"
        prayers={@page.upcoming}
        today={@today}
        has_words={@has_words}
        may_assign={@role is :administrator}
      />
      <Dates heading="Earlier" prayers={@page.earlier} today={@today} has_words={@has_words}/>
    </section>
    <Facts
      summary={@page.summary}
      may_choose={@role is :administrator and @page.summary.stops is none}
    />
  </div>
}

view StopButton(standing: Standing) {
  live decision = calls.deciding_on(standing)

  <button
    on.click={
      is_sure = await dialog.confirm(
        "Stop this prayer for {standing.details.in_memory_of}?",
        detail: "Its coming dates will be taken out of the diary. Its earlier ones stay on record.",
        accept: "Stop the prayer",
        decline: "Keep it",
        is_destructive: true,
      )
      if is_sure { await Server.requests.stop(@decision.seen) }
    }
  >
    "Stop"
  </button>
}

view Dates(
  heading: Str,
  prayers: List<Prayer>,
  today: Date,
  has_words: Bool,
  may_assign: Bool = false,
) {
  if prayers.is_empty() { return }

  <h2>{heading}</h2>
  <ul class="list" aria-label={heading}>
    for prayer in prayers key key_of(prayer) {
      <DatedPrayer prayer={prayer} has_words={has_words}>
        if may_assign {
          <AssignButton prayer={prayer} today={today}/>
        } else {
          <PriestStatus prayer={prayer} today={today}/>
        }
      </DatedPrayer>
    }
  </ul>
}

view Facts(summary: Summary, may_choose: Bool) {
  live details = summary.standing.details
  live own_priest = if summary.regular?.is_own == true { summary.regular?.priest } else { none }

  <dl class="card facts">
    <div><dt>"Family"</dt><dd>{summary.family}</dd></div>
    <div><dt>"Calendar"</dt><dd>{summary.calendar}</dd></div>
    <div><dt>"Prayer period"</dt><dd>"{@details.geh.label} · {@details.geh.hours}"</dd></div>
    if summary.regular is not none or may_choose {
      <div>
        <dt>"Regular priest"</dt>
        <dd class="regular-priest">
          match summary.regular {
            some(it) if it.is_own => "{it.priest.name}, for this request"
            some(it) => "{it.priest.name}, the family's"
            none => "None"
          }
        </dd>
        if may_choose {
          <dd>
            <RegularButton
              holder={:request(summary.standing.id)}
              name="this request"
              priest={@own_priest}
            >
              if @own_priest is none { "Choose for this request" } else { "Change" }
            </RegularButton>
          </dd>
        }
      </div>
    }
    if not @details.note.is_blank() {
      <div><dt>"Note for the priest"</dt><dd class="note">{@details.note}</dd></div>
    }
  </dl>
}
