// The screens on which a prayer is asked for, and on which a request is changed.
import editing { Draft }
import page
import router
import text_search
import widgets/combobox
import widgets/toasts
import ../../share/dates
import ../../src/account
import ../../src/calendars
import ../../src/people
import ../../src/request_pages
import ../../src/requests { Details }
import ./layout { Shell }
import ./request_form { DatesPreview, RequestFields }

// A form's key for one visit to its screen, so that it begins afresh after a reload or Back, and
// any text that was typed is quoted in a notice. With a key that lasts, the page puts entries back
// only until one changes which fields there are. `drafts.Autosave` would lose the family and the
// passing.
fn key_for_one_visit() -> Text { page.uuid() }

view NewRequestScreen() at "/ask" in Shell {
  live today = await Server.calendars.today()
  live versions = await Server.calendars.list()
  live role = await Server.account.my_role()
  var draft = Draft<Details>.blank()
  var visit = key_for_one_visit()

  <title>"Ask for a prayer"</title>
  <h1>"Ask for a prayer"</h1>
  if @versions.is_empty() {
    <p class="empty">
      "The temple office has to enter its calendars before prayers can be asked for."
    </p>
    return
  }
  <div class="main-and-side">
    <form
      edits={edit @draft}
      key={@visit}
      on.submit={
        id = await Server.requests.add(form)
        toasts.show("The prayer is in the temple's diary.", kind: :success)
        router.push("/requests/{id}")
      }
    >
      if @role is :administrator { <FamilyField/> } else { <input type="hidden" name="family_id"/> }
      <RequestFields draft={edit @draft} versions={@versions} today={@today}/>
      <footer>
        <button class="primary">"Add to the diary"</button>
        <button type="button" on.click={router.push("/")}>"Cancel"</button>
      </footer>
    </form>
    <DatesPreview draft={@draft} versions={@versions} from={@today}/>
  </div>
}

// For a request that the office takes by telephone or at the door.
view FamilyField() {
  live people = Server.people.list()
  var search = ""
  live options = @people.map(all => {
    all
      .map(it => combobox.Option { value: it.id, label: "{it.name} ({it.email})" })
      .filter(option => text_search.contains(option.label, @search))
  })

  <div class="family-field">
    <label>
      "Family"
      <combobox.SearchableSelect
        name="family_id"
        aria-label="Family"
        placeholder="Search by name or email"
        options={@options}
        on.search={@search = value}
        required
      />
      <small>"If they have no account, invite them from People, or choose the office's own."</small>
    </label>
  </div>
}

view EditRequestScreen(id: Text) at "/requests/{id}/edit" in Shell {
  live today = await Server.calendars.today()
  live versions = await Server.calendars.list()
  live page = await Server.request_pages.one(id)
  live role = await Server.account.my_role()
  var draft = Draft.of(@page.summary.standing.details)
  var visit = key_for_one_visit()

  <title>"Change a request"</title>
  <h1>"Change a request"</h1>
  <div class="main-and-side">
    <form
      edits={edit @draft}
      key={@visit}
      on.submit={
        await Server.requests.update(id, form)
        toasts.show("The request has been changed.", kind: :success)
        if @role is :administrator { router.push("/requests") } else { router.push("/prayers") }
      }
    >
      <RequestFields draft={edit @draft} versions={@versions} today={@today}/>
      <p>"This change will count from {dates.long(@page.changes_from)}."</p>
      <p class="muted">
        "Earlier dates stay on record, with the name, ceremony and note that they had. If you change the calendar, the day or the period, the office will assign its priests afresh."
      </p>
      <footer>
        <button class="primary">"Save"</button>
        <button type="button" on.click={router.push("/requests/{id}")}>"Cancel"</button>
      </footer>
    </form>
    <DatesPreview draft={@draft} versions={@versions} from={@page.changes_from}/>
  </div>
}
