// What coordinators and admins do to other people's accounts. Each can change those of a lower
// rank, and admins can also demote or disable each other. Nobody can change their own, so an admin
// is always left.
//
// Nothing here sets a password or an address, since whoever can do that can sign in as anyone, and
// read what's private to them. People choose their own passwords, by a link that's mailed to them.
import calls
import fields
import server/backend { After, Staff, Tx }
import server/members
import server/password_reset
import ./account_mail
import ./colleague { Colleague, UserName }
import ./roles { Role }
import ./seating
import ./state { database, State }
import ./team
import ./turn_claims { is_owed_a_turn }

// If the role went to whoever joined first, a stranger could take over a new server. If no admin
// can sign in, a new ADMIN_EMAIL adds another, who can then disable the old ones.
pub fn add_first_admin() {
  members.add_admin_from_env_with(
    "ADMIN_EMAIL",
    "ADMIN_PASSWORD",
    database,
    Role.admin.rank(),
    (draft, admin) => {
      name = admin_name(draft.state, admin.id)
      draft.state.colleagues.insert(admin.id, Colleague { name })
    },
  )
}

// Returns the first that's free of "Admin", "Admin 2" and so on.
fn admin_name(db: State, id: Str) -> UserName {
  var name = "Admin", number = 1
  while team.is_name_taken(db, id, name) {
    number += 1
    name = "Admin {number}"
  }

  UserName.of(name) else panic("such a name is short")
}

pub data Person {
  key id: Text,
  name: Text,
  email: Text,
  role: Role,
  is_invited: Bool,
  is_disabled: Bool,
  may_change: Bool,
}

pub Person is fields.Fields

export query list(staff: Staff) -> List<Person> {
  database.members().list().items.map(member => Person {
    id: member.id,
    name: database.state().name_of(member.id),
    email: member.name,
    role: roles.with_rank(member.role),
    is_invited: member.invited,
    is_disabled: member.disabled,
    may_change: member.role < staff.role
      or (member.role == staff.role and staff.role >= Role.admin.rank() and member.id != staff.id),
  })
}

// Adds a member, and mails them a link. Until they've used it, inviting them again sends a new one.
// Checking the mail settings needs a port, which a transaction can't use. So this returns `After`,
// and Invitation's `save` is the transaction.
export mutation invite(_: Staff, name: UserName, email: Text, role: Role) -> After<Invitation, ()> {
  account_mail.check_can_send()
  After(Invitation { name, email, role })
}

data Invitation { name: UserName, email: Text, role: Role }

Invitation is backend.Change {
  fn save(self, staff: Staff, edit db: State, edit tx: Tx) {
    if @role is not :member { roles.check_at_least(staff.role, :admin) }
    member = password_reset.invite(edit tx, @email, members.as_staff(staff), database)
    members.set_role(edit tx, member.id, @role.rank(), members.as_staff(staff), database)
    db.colleagues.put(member.id, Colleague { name: team.free_name(db, member.id, @name) })
  }
}

// Removes someone who hasn't accepted, which ends their link and frees their address.
export mutation withdraw(staff: Staff, edit db: State, edit tx: Tx, id: Text) {
  members.withdraw_invitation(edit tx, id, members.as_staff(staff), database)
  _ = db.colleagues.update(id, details => { details.has_left = true })
}

export mutation set_role(staff: Staff, edit _db: State, edit tx: Tx, id: Text, role: Role) {
  roles.check_at_least(staff.role, :admin)
  members.set_role(edit tx, id, role.rank(), members.as_staff(staff), database)
}

// For someone who has left. They're signed out and can't sign in, and their rows stay.
// Enabling them again puts them back on the topics that they were taken off meanwhile.
export mutation set_disabled(
  staff: Staff,
  edit db: State,
  edit tx: Tx,
  id: Text,
  is_disabled: Bool,
) {
  // Once they're enabled, each turn that they were owed is theirs to take, in an open topic.
  claim if succeeds and not is_disabled and (old db).colleagues.row(id)?.has_left == true {
    every topic_id: Text {
      if (old db).topics.row(topic_id) is some(was)
          and was.keeps_a_seat_for(id)
          and is_owed_a_turn(was, id) {
        db.topics.row(topic_id) is some(now)
          and now.concerned.has(id)
          and is_owed_a_turn(now, id)
          and not now.is_closed
      }
    }
  }

  if is_disabled {
    members.disable(edit tx, id, members.as_staff(staff), database)
  } else {
    members.enable(edit tx, id, members.as_staff(staff), database)
    name = db.name_of(id)
    if team.is_name_taken(db, id, name) {
      fail calls.invalid("Someone else is now called {name}. Ask them to change their name first.")
    }

    if db.colleagues.get(id)?.has_left == true { seating.put_back(edit db, edit tx, id) }
  }

  _ = db.colleagues.update(id, details => { details.has_left = is_disabled })
}
