// What administrators do to other people's accounts. They can demote or disable each other, but
// nobody can change their own account, so an administrator is always left.
//
// Nothing here sets a password, or the address of someone who has accepted, since whoever can do
// that can sign in as them. People choose their own passwords, by a link that's mailed to them.
import calls { Edit }
import time { Date }
import server/backend { After, Staff, Tx }
import server/members
import server/password_reset
import ../share/dates
import ../share/prayer { Named }
import ./account
import ./account_mail
import ./priests { named }
import ./regulars
import ./roles
import ./roles { Role }
import ./state { database, Priest, State, UserName }

// If the role went to whoever joined first, a stranger could take over a new server. If no admin
// can sign in, a new ADMIN_EMAIL adds another, who can then disable the old ones.
pub fn add_first_admin() {
  members.add_admin_from_env_with(
    "ADMIN_EMAIL",
    "ADMIN_PASSWORD",
    database,
    Role.administrator.rank(),
    (draft, admin) => { draft.state.names.insert(admin.id, "Temple office") },
  )
}

pub data Person {
  key id: Text,
  name: Text,
  email: Text,
  role: Role,
  is_invited: Bool,
  is_disabled: Bool,
  may_change: Bool,
  regular_priest: Named?,
}

export query list(staff: Staff) -> List<Person> {
  database.members().list().items.map(member => Person {
    id: member.id,
    name: account.name_of(database.state(), member.id),
    email: member.name,
    role: roles.with_rank(member.role),
    is_invited: member.invited,
    is_disabled: member.disabled,
    may_change: member.id != staff.id,
    regular_priest: database.state().family_priests
      .get(member.id)
      .map(id => named(database.state(), id)),
  })
}

// Adds a member, and mails them a link. Until they've used it, inviting them again sends a new one,
// and can't change their role.
//
// Checking the mail settings needs a port, which a transaction can't use. So this returns `After`,
// and Invitation's `save` is the transaction.
export mutation invite(_: Staff, name: UserName, email: Text, role: Role) -> After<Invitation, ()> {
  account_mail.check_can_send()
  After(Invitation { name, email, role })
}

data Invitation { name: UserName, email: Text, role: Role }

Invitation is backend.Change {
  fn save(self, staff: Staff, edit db: State, edit tx: Tx) {
    // An invitation never costs a priest his ceremonies, his days away or his place on the list.
    claim identical(db.bookings, (old db).bookings)
    claim every id: Text {
      if (old db).priests.row(id) is some(priest) { db.priests.row(id) == priest }
    }

    member = password_reset.invite(edit tx, @email, members.as_staff(staff), database)
    had_role = roles.with_rank(member.role)
    if db.names.has(member.id) and had_role != @role {
      fail calls.invalid(
        "They've already been invited, with the role of {had_role.name}. Choose that, or change it in the list first.",
        field: "role",
      )
    }

    members.set_role(edit tx, member.id, @role.rank(), members.as_staff(staff), database)
    db.names.put(member.id, @name)
    if @role is :priest { add_priest(edit db, member.id) }
  }
}

// Puts right the address of someone who hasn't accepted. That ends every link that they've been
// sent, and mails a new one. It returns `After` for the same reason as `invite`.
export mutation change_address(_: Staff, id: Text, change: Edit<Text>) -> After<NewAddress, Text> {
  account_mail.check_can_send()
  After(NewAddress { id, change })
}

data NewAddress { id: Text, change: Edit<Text> }

NewAddress is backend.Change {
  fn save(self, _: Staff, edit db: State, edit tx: Tx) -> Text {
    // They keep their name, their requests, their ceremonies and their days away.
    claim identical(db, old db)
    claim if succeeds {
      (old tx).members.get(@id) is some(it) and it.invited and not it.disabled
    }

    member = tx.members.get(@id) else fail calls.invalid("That invitation has been withdrawn.")
    if not member.invited {
      fail calls.invalid("They've already accepted, so their address can't be changed.")
    }

    if member.disabled {
      fail calls.invalid("This account is disabled, so its address can't be changed.")
    }

    // `members.as_staff` wouldn't cover someone who has been invited as an administrator.
    email = @change.over(member.name)
    members.set_name(edit tx, @id, email, members.allowed_by_app(), database)
    password_reset.queue_code(edit tx, @id, database)
    email
  }
}

// Removes someone who hasn't accepted, which ends their link and frees their address.
export mutation withdraw(staff: Staff, edit db: State, edit tx: Tx, id: Text) {
  if db.requests.count_by(it => it.family, id) > 0
      or db.bookings.count_by(it => it.priest, id) > 0 {
    fail calls.invalid("They already have prayers in the diary. You can disable them instead.")
  }

  members.withdraw_invitation(edit tx, id, members.as_staff(staff), database)
  db.names.remove(id)
  db.priests.remove(id)
  regulars.forget(edit db, id)
}

export mutation set_role(staff: Staff, edit db: State, edit tx: Tx, id: Text, role: Role) {
  members.set_role(edit tx, id, role.rank(), members.as_staff(staff), database)
  update_priests(edit db, tx, id)
}

// For someone who has left. They're signed out and can't sign in, and their rows stay.
export mutation set_disabled(
  staff: Staff,
  edit db: State,
  edit tx: Tx,
  id: Text,
  is_disabled: Bool,
) {
  if is_disabled {
    members.disable(edit tx, id, members.as_staff(staff), database)
  } else {
    members.enable(edit tx, id, members.as_staff(staff), database)
  }

  update_priests(edit db, tx, id)
}

// Keeps the list of priests in step with an account. If someone stops being a priest, the prayers
// that he still had to say are flagged again.
fn update_priests(edit db: State, tx: Tx, id: Str) {
  claim every key: (Date, Text) {
    was = (old db).bookings.row(key)
    is_missed = not db.is_serving(id)
      and was?.priest_id == id
      and was?.is_prayed == false
      and key.0 >= dates.today(tx.now)
    db.bookings.row(key) == if is_missed { none } else { was }
  }

  is_serving = tx.members.get(id) is some(member)
    and roles.with_rank(member.role) is :priest
    and not member.disabled
  if is_serving {
    add_priest(edit db, id)
  } else {
    today = dates.today(tx.now)
    missed = db.open_bookings_of(id, today)

    // This step keeps the search short.
    prove every key: (Date, Text) {
      missed.has(key) == (db.bookings.row(key)?.priest_id == id and db.is_open(key, today))
    }

    db.release(missed, today)
  }

  _ = db.priests.update(id, priest => { priest.is_serving = is_serving })
}

fn add_priest(edit db: State, id: Str) {
  if not db.priests.has(id) { db.priests.insert(id, Priest {}) }
}
