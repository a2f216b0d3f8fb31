// Signing in, and a user's own account.
import calls
import unicode
import server/backend { Password, Session, User }
import server/members { Member }
import ./access
import ./names { as_read }
import ./roles { Role }
import ./state { database, State }

pub type UserName = state.UserName

export query my_name(user: User, db: State) -> Text { db.name_of(user.id) }

pub const name_is_taken = "Someone already has that name. Add an initial or a surname."

// Invited and disabled people count. Someone who already shares their name may keep it.
pub fn may_be_named(db: State, id: Str, name: Str) -> Bool {
  wanted = as_read(name)
  (db.names.get(id) is some(own) and as_read(own) == wanted)
    or db.names.all().to_list().all(((_, other)) => as_read(other) != wanted)
}

pub data Teammate { key id: Text, name: Text }

// Everyone who can sign in, by name.
export query teammates(_user: User) -> List<Teammate> {
  active = database.members().list().items.filter(can_sign_in)
  named =
    active.map(member => Teammate { id: member.id, name: database.state().name_of(member.id) })
  named.sorted_by(it => unicode.name_key(it.name))
}

pub fn can_sign_in(member: Member) -> Bool { not member.disabled and not member.invited }

export query is_lead(user: User) -> Bool { access.is_lead(user) }
export query is_admin(user: User) -> Bool { user.role >= Role.admin.rank() }

// People join only by invitation (people.stet), so this tells whoever asks to get one.
export mutation join(
  edit session: Session,
  name: UserName,
  email: Text,
  password: Password,
  code: Text?,
) by anyone {
  safe to repeat

  // Callers send these by name, so they keep their names.
  _ = (session, name, email, password, code)
  fail calls.forbidden("You need an invitation to join.")
}

export mutation sign_in(edit session: Session, email: Text, password: Password) by anyone {
  safe to repeat

  backend.sign_in(edit session, email, password, database)
}

export mutation change_password(
  edit session: Session,
  user: User,
  old_password: Password,
  new_password: Password,
) {
  backend.change_password(edit session, user, old_password, new_password, database, (_, _) => {})
}
