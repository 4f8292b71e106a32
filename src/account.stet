// Signing in, and a user's own account. Nobody joins by themselves: people.stet invites them.
import server/backend { Password, Session, Tx, User }
import ./access { Action }
import ./entries { Signature }
import ./roles { Role }
import ./state { database, State }

pub type UserName = state.UserName

pub fn name_of(db: State, user_id: Str) -> UserName { db.names.get(user_id) else "Unknown" }

pub fn signature(db: State, tx: Tx) -> Signature {
  name = db.names.get(tx.user_id) else panic("every account is given a name")
  Signature { user_id: tx.user_id, name, at: tx.now }
}

// The page goes by `may`, so it offers only what the server would allow.
pub data Me { name: Text, role: Role, may: List<Action> }

export query me(user: User, db: State) -> Me {
  Me {
    name: name_of(db, user.id),
    role: roles.with_rank(user.role),
    may: Action.all.filter(action => access.may(user, action)),
  }
}

export mutation sign_in(edit session: Session, email: Text, password: Password) by anyone {
  safe to repeat

  backend.sign_in(edit session, email, password, database)
}

export mutation change_password(
  edit session: Session,
  user: User,
  old_password: Password,
  new_password: Password,
) {
  backend.change_password(edit session, user, old_password, new_password, database, (_, _) => {})
}
