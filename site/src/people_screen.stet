// The administrator's list of accounts: families, priests and other administrators.
import editing { Draft }
import fields
import icons { Icon }
import extra/data_table { DataTable }
import widgets/dialog
import widgets/menus
import widgets/toasts
import ../../src/people { Person }
import ../../src/roles { Role }
import ./layout { Field, Shell }
import ./regular_dialog { RegularButton }

data Row { person: Person, regular: Text }

Row is fields.Fields

view PeopleScreen() at "/people" in Shell {
  live everyone = await Server.people.list()
  live rows = @everyone.map(person => Row { person, regular: person.regular_priest?.name else "" })
  live columns = [
    data_table.column("person.name", "Name", cell_class: "wrap", also_shows: ["person.email"]),
    data_table.column("person.role", "Role", filter: true),
    data_table.column("regular", "Regular priest", cell_class: "wrap"),
    data_table.actions_column("Actions", width: 170),
  ]
  live table = data_table.table(
    @rows,
    row => row.person.id,
    @columns,
    default_sort: "-person.role,person.name",
  )

  <title>"People"</title>
  <hgroup>
    <h1>"People"</h1>
    <p>"Families and priests join by your invitation."</p>
  </hgroup>
  <div class="main-and-side">
    <div>
      <DataTable table={@table} label="People">
        view cell(row, field) {
          match field {
            "person.name" => <Name person={row.person}/>
            "regular" => <RegularButton
              holder={:family(row.person.id)}
              name={row.person.name}
              priest={row.person.regular_priest}
            >
              {row.person.regular_priest?.name else "Choose"}
            </RegularButton>
            "actions" => <Actions person={row.person}/>
            else => "{@table.cell_text(row, field)}"
          }
        }
      </DataTable>
    </div>
    <InviteForm/>
  </div>
}

view Name(person: Person) {
  <div class="person">
    <span>
      <b>"{person.name} "</b>
      if person.is_disabled {
        <span class="badge warning">"Disabled"</span>
      } else if person.is_invited {
        <span class="badge">"Invited"</span>
      }
    </span>
    <small class="muted">{person.email}</small>
  </div>
}

view Actions(person: Person) {
  live is_serving = person.role is :priest and not person.is_disabled
  var is_changing_address = false

  // Asks first if the change would take a priest off his ceremonies.
  fn may_go_on() -> Bool {
    if not @is_serving { return true }
    await dialog.confirm(
      "Take {person.name} off duty?",
      detail: "His coming ceremonies will keep their dates, and be flagged as needing a priest.",
      accept: "Take him off duty",
      is_destructive: true,
    )
  }

  action set_role(role: Role) {
    skip if running
    if await may_go_on() { await Server.people.set_role(person.id, role) }
  }

  action set_disabled(is_disabled: Bool) {
    skip if running
    if await may_go_on() { await Server.people.set_disabled(person.id, is_disabled) }
  }

  <div class="row actions">
    if @is_serving {
      <a href="/duties?priest={person.id}" aria-label="Daily list of {person.name}">"Daily list"</a>
    }
    if person.may_change {
      <menus.Menu class="ghost icon" aria-label="Change {person.email}">
        view label() { <Icon name={icons.ellipsis}/> }
        for role in Role.all.filter(it => it != person.role) key role {
          <menus.MenuItem on.click={set_role(role)}>"Make {role.name}"</menus.MenuItem>
        }
        <menus.MenuItem on.click={set_disabled(not person.is_disabled)}>
          if person.is_disabled { "Enable" } else { "Disable" }
        </menus.MenuItem>
        if person.is_invited and not person.is_disabled {
          <menus.MenuItem on.click={@is_changing_address = true}>"Change address"</menus.MenuItem>
        }
        if person.is_invited {
          <menus.MenuItem on.click={Server.people.withdraw(person.id)}>
            "Withdraw invitation"
          </menus.MenuItem>
        }
      </menus.Menu>
    }
  </div>

  // It stays open if they accept meanwhile, so that the office is told why it's too late.
  if @is_changing_address {
    <AddressDialog person={person} on.close={@is_changing_address = false}/>
  }
}

view AddressDialog(person: Person, on.close) {
  var draft = Draft.of(person.email)

  <dialog.Dialog aria-label="Change an invitation's address" on.close={on.close()}>
    <form
      edits={edit @draft}
      key={person.id}
      on.submit={
        await Server.people.change_address(person.id, form)
        toasts.show("A new invitation is on its way.", kind: :success)
        on.close()
      }
    >
      <h2>"Change the address for {person.name}"</h2>
      <Field label="New address" type="email" value={edit @draft} required autocomplete="off"/>
      <p class="muted">
        "Every link that was sent to {person.email} will stop working. The account keeps everything else."
      </p>
      <footer>
        <button class="primary">"Send a new invitation"</button>
        <button type="button" on.click={on.close()}>"Cancel"</button>
      </footer>
    </form>
  </dialog.Dialog>
}

view InviteForm() {
  <form
    class="card"
    on.submit={
      await Server.people.invite(form)
      form.reset()
      toasts.show("The invitation is on its way.", kind: :success)
    }
  >
    <h2>"Invite someone"</h2>
    <Field label="Their name" name="name" required autocomplete="off"/>
    <Field label="Their email" name="email" type="email" required autocomplete="off"/>
    <label>
      "Their role"
      <select name="role">
        for role in Role.all key role { <option value={role}>{role.name}</option> }
      </select>
    </label>
    <small class="muted">"An administrator can demote or disable any other, including you."</small>
    <button class="primary">"Invite"</button>
  </form>
}
