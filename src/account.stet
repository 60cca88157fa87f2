// Signing in, and a user's own account.
import calls
import server/backend { Password, Session, User }
import ./access { Right }
import ./roles { Role }
import ./state { database, State }

pub type UserName = state.UserName

pub fn name_of(db: State, user_id: Str) -> Text { db.names.get(user_id) else "" }

// Who is asking, so that the page offers only what they may do.
pub data Me { name: Text, role: Role, rights: List<Right> }

// A visitor gets none.
export query me(user: User?, db: State) -> Me? by anyone {
  known = try user
  rights = Right.all.filter(right => access.may(known, right))
  Me { name: name_of(db, known.id), role: roles.with_rank(known.role), rights }
}

export query my_name(user: User, db: State) -> Text { name_of(db, user.id) }

// People only join by invitation. The page never calls this, and it tells any other caller so.
export mutation join(
  edit _session: Session,
  name: UserName,
  email: Text,
  password: Password,
  code: Text?,
) by anyone {
  safe to repeat

  _ = (name, email, password, code)  // Their names are part of the call, so they stay.
  fail calls.forbidden("You need an invitation to join.")
}

export mutation sign_in(edit session: Session, email: Text, password: Password) by anyone {
  safe to repeat

  backend.sign_in(edit session, email, password, database)
}

export mutation change_password(
  edit session: Session,
  user: User,
  old_password: Password,
  new_password: Password,
) {
  backend.change_password(edit session, user, old_password, new_password, database, (_, _) => {})
}
