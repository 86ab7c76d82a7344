// How an administrator chooses the regular priest of a family or of a request.
import avatar { Avatar }
import calls
import icons { Icon }
import widgets/dialog
import ../../share/prayer { Named }
import ../../src/regulars { Choice, Holder }

// `priest` is the holder's own, and `name` is the holder's. The children are the button's words.
pub view RegularButton(holder: Holder, name: Str, priest: Named?, children: view()) {
  live decision = calls.deciding_on(Choice { holder, priest_id: priest?.id })
  var is_open = false

  <button
    class="small regular"
    aria-label="Regular priest of {name}: {priest?.name else "choose"}"
    on.click={@is_open = true}
  >
    children()
    <Icon name={icons.pencil}/>
  </button>
  if @is_open {
    <RegularDialog
      holder={holder}
      name={name}
      priest={priest}
      on.close={@is_open = false}
      on.choose={
        await Server.regulars.choose(@decision.seen, value)
        @is_open = false
      }
    />
  }
}

view RegularDialog(holder: Holder, name: Str, priest: Named?, on.close, on.choose: Text?) {
  live serving = Server.regulars.priests()

  <dialog.Dialog aria-label="Choose a regular priest" on.close={on.close()}>
    <div class="stack">
      <hgroup>
        <h2>"Regular priest of {name}"</h2>
        <p>
          match holder {
            :family(_) => "He's for all their requests, apart from any that has its own. "
            :request(_) => "He replaces the family's, for this request alone. "
          }
          "A rota gives him the prayers that he's free for. Choosing him assigns nothing."
        </p>
      </hgroup>
      match @serving {
        none => <p class="muted">"Finding the priests…"</p>
        some([]) => <p class="empty">"No priest is serving."</p>
        some(all) => <ul class="list priests">
          for it in all {
            <li>
              <Avatar name={it.name}/>
              <div>{it.name}</div>
              if it.id == priest?.id {
                <span class="badge success">"Regular priest"</span>
              } else {
                <button
                  class="primary small"
                  aria-label="Choose {it.name}"
                  on.click={await on.choose(it.id)}
                >
                  "Choose"
                </button>
              }
            </li>
          }
        </ul>
      }
      <div class="row">
        if priest is some(current) {
          <button on.click={await on.choose(none)}>"Remove {current.name}"</button>
        }
        <button class="end" on.click={on.close()}>"Close"</button>
      </div>
    </div>
  </dialog.Dialog>
}
