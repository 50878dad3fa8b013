// Signing in, and a user's own account.
import calls { Edit }
import server/backend { Password, Session, User }
import ./access
import ./roles { Role }
import ./state { database, State }

pub type UserName = state.UserName

pub fn name_of(db: State, user_id: Str) -> Text { db.names.get(user_id) else "" }

export query my_name(user: User, db: State) -> UserName { own_name(db, user) }

fn own_name(db: State, user: User) -> UserName {
  db.names.get(user.id) else panic("every account is given a name")
}

export mutation rename(user: User, edit db: State, name: Edit<UserName>) -> UserName {
  edited = name.over(own_name(db, user))
  db.names.put(user.id, edited)
  edited
}

export query is_secretary(user: User) -> Bool { access.is_secretary(user) }
export query is_admin(user: User) -> Bool { user.role >= Role.admin.rank() }

// Every account has a vote, so the only way to get one is by `people.invite`. No page calls this,
// and it's only here to tell anyone else who does.
export mutation join(name: UserName, email: Text, password: Password, code: Text?) by anyone {
  // Their names are the request's fields, so they can't take a _.
  _ = (name, email, password, code)
  fail calls.forbidden("You need an invitation to join.")
}

export mutation sign_in(edit session: Session, email: Text, password: Password) by anyone {
  safe to repeat

  backend.sign_in(edit session, email, password, database)
}

export mutation change_password(
  edit session: Session,
  user: User,
  old_password: Password,
  new_password: Password,
) {
  backend.change_password(edit session, user, old_password, new_password, database, (_, _) => {})
}
