// The last rota that was saved, which the office can undo.
import widgets/dialog
import widgets/toasts
import ../../share/dates
import ../../src/rota { Undoable }

pub view LastRota(offer: Undoable?) {
  // The offer follows other people's changes, and the question stays about the rota that was
  // chosen. `dialog.confirm` would close if the offer went, without saying why.
  var asked: Undoable? = none

  if offer is some(last) {
    <div class="row last-rota">
      <p>
        "The last rota is for "
        <b>{range_of(last)}</b>
        ", and was saved on {dates.with_year(last.saved_on)}."
      </p>
      <button on.click={@asked = last}>"Undo the rota"</button>
    </div>
  }
  if @asked is some(asked) { <UndoDialog asked={asked} on.close={@asked = none}/> }
}

view UndoDialog(asked: Undoable, on.close) {
  <dialog.AlertDialog aria-label="Undo the rota" on.close={on.close()}>
    <form
      on.submit={
        await undo(asked.number)
        on.close()
      }
    >
      <h2>"Undo the rota for {range_of(asked)}?"</h2>
      <p>
        "{asked.would_flag.with_noun("prayer", "prayers")} will be flagged again. An assignment stays if it has been changed since, if it's ticked off, or if its day has passed."
      </p>
      <footer>
        <button class="danger">"Undo it"</button>
        <button type="button" autofocus on.click={on.close()}>"Cancel"</button>
      </footer>
    </form>
  </dialog.AlertDialog>
}

fn undo(number: Int) {
  flagged = await Server.rota.undo(number) catch e {
    if e.kind is not :invalid { fail e }
    return toasts.show(e.message, kind: :warning, duration: 0s)
  }

  toasts.show(
    "Rota undone. {flagged.with_noun("prayer", "prayers")} flagged again.",
    kind: :success,
    duration: 10s,
  )
}

fn range_of(saved: Undoable) -> Text {
  "{dates.with_year(saved.first)} to {dates.with_year(saved.last)}"
}
