// Signing in, and a user's own account.
import server/backend { Password, Session, User }
import ./roles { Role }
import ./state { database, State }

pub type UserName = state.UserName

// A name comes with an invitation, so only the first head judge has none.
pub fn name_of(db: State, user_id: Str) -> Text { db.names.get(user_id) else "Head judge" }

export query my_name(user: User, db: State) -> Text { name_of(db, user.id) }

pub data Me { name: Text, role: Role }

// This is none for a visitor.
export query me(user: User?, db: State) -> Me? by anyone {
  user.map(known => Me { name: name_of(db, known.id), role: roles.with_rank(known.role) })
}

export mutation sign_in(edit session: Session, email: Text, password: Password) by anyone {
  safe to repeat

  backend.sign_in(edit session, email, password, database)
}

export mutation change_password(
  edit session: Session,
  user: User,
  old_password: Password,
  new_password: Password,
) {
  backend.change_password(edit session, user, old_password, new_password, database, (_, _) => {})
}
