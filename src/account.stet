// Signing in, and a user's own account.
import calls { Edit }
import server/backend { Password, Session, User }
import ./colleague { Colleague }
import ./roles { Role }
import ./state { database, State }
import ./team

pub type UserName = colleague.UserName

pub data Me { id: Text, name: UserName, wants_mail: Bool, is_coordinator: Bool, is_admin: Bool }

export query me(user: User, db: State) -> Me {
  Colleague { name, wants_mail, .. } = own_details(db, user)
  Me {
    id: user.id,
    name,
    wants_mail,
    is_coordinator: user.role >= Role.coordinator.rank(),
    is_admin: user.role >= Role.admin.rank(),
  }
}

export mutation rename(user: User, edit db: State, name: Edit<UserName>) -> UserName {
  var details = own_details(db, user)
  details.name = team.free_name(db, user.id, name.over(details.name))
  db.colleagues.put(user.id, details)
  details.name
}

export mutation set_wants_mail(user: User, edit db: State, wants_mail: Bool) {
  db.colleagues.put(user.id, Colleague { ..own_details(db, user), wants_mail })
}

fn own_details(db: State, user: User) -> Colleague {
  db.colleagues.get(user.id) else panic("an account is saved with its colleague")
}

export mutation sign_in(edit session: Session, email: Text, password: Password) by anyone {
  safe to repeat

  backend.sign_in(edit session, email, password, database)
}

export mutation change_password(
  edit session: Session,
  user: User,
  old_password: Password,
  new_password: Password,
) {
  backend.change_password(edit session, user, old_password, new_password, database, (_, _) => {})
}
