// The screens on which a prayer is asked for, and on which a request is changed.
import editing { Draft }
import router
import widgets/toasts
import ../../src/calendars
import ../../src/request_pages
import ../../src/requests { Details }
import ./layout { Shell }
import ./request_form { DatesPreview, RequestFields }

view NewRequestScreen() at "/ask" in Shell {
  live today = await Server.calendars.today()
  live versions = await Server.calendars.list()
  var draft = Draft<Details>.blank()

  <title>"Ask for a prayer"</title>
  <h1>"Ask for a prayer"</h1>
  if @versions.is_empty() {
    <p class="empty">
      "The temple office has to enter its calendars before prayers can be asked for."
    </p>
    return
  }
  <div class="main-and-side">
    <form
      edits={edit @draft}
      key={1}
      on.submit={
        id = await Server.requests.add(none, form)
        toasts.show("The prayer is in the temple's diary.", kind: :success)
        router.push("/requests/{id}")
      }
    >
      <RequestFields draft={edit @draft} versions={@versions} today={@today}/>
      <footer>
        <button class="primary">"Add to the diary"</button>
        <button type="button" on.click={router.push("/")}>"Cancel"</button>
      </footer>
    </form>
    <DatesPreview draft={@draft} versions={@versions} today={@today}/>
  </div>
}

view EditRequestScreen(id: Text) at "/requests/{id}/edit" in Shell {
  live today = await Server.calendars.today()
  live versions = await Server.calendars.list()
  live page = await Server.request_pages.one(id)
  var draft = Draft.of(@page.summary.standing.details)

  <title>"Change a request"</title>
  <h1>"Change a request"</h1>
  <div class="main-and-side">
    <form
      edits={edit @draft}
      key={id}
      on.submit={
        await Server.requests.update(id, form)
        toasts.show("The request has been changed.", kind: :success)
        router.push("/prayers")
      }
    >
      <RequestFields draft={edit @draft} versions={@versions} today={@today}/>
      <p class="muted">
        "If you change the calendar, the day or the period, the office will assign its priests afresh. Earlier dates stay on record."
      </p>
      <footer>
        <button class="primary">"Save"</button>
        <button type="button" on.click={router.push("/requests/{id}")}>"Cancel"</button>
      </footer>
    </form>
    <DatesPreview draft={@draft} versions={@versions} today={@today}/>
  </div>
}
