// Joining, signing in, and a user's own account.
import calls { Edit }
import error
import unicode
import server/backend { Password, Session, Tx, User }
import ./account_mail
import ./naming { reads_the_same }
import ./roles { Role }
import ./state { database, State }

pub type UserName = state.UserName

pub fn name_of(db: State, user_id: Str) -> Text { db.names.get(user_id) else "" }

pub fn by_name(db: State, user_ids: [Text]) -> List<Text> {
  user_ids.sorted_by(id => unicode.name_key(name_of(db, id)))
}

export query my_name(user: User, db: State) -> UserName { own_name(db, user.id) }

fn own_name(db: State, user_id: Str) -> UserName {
  db.names.get(user_id) else panic("every account has a name")
}

export mutation rename(edit db: State, edit tx: Tx, change: Edit<UserName>) -> UserName {
  name = change.over(own_name(db, tx.user_id))
  set_name(edit db, tx.user_id, name)
  name
}

// Scientists see only names, so nobody may take another's. Anyone can respell their own, even if an
// earlier release let someone else have it too.
pub fn set_name(edit db: State, user_id: Str, name: UserName) {
  is_own = db.names.get(user_id) is some(was) and reads_the_same(was, name)
  if not is_own and db.is_anothers_name(name, user_id) {
    fail error.with_field(
      error.bad_request("Someone else has that name. Try adding an initial."),
      "name",
    )
  }

  db.names.put(user_id, name)
}

export query is_leader(user: User) -> Bool { user.role >= Role.leader.rank() }
export query is_admin(user: User) -> Bool { user.role >= Role.admin.rank() }

// Without mail, nobody can join by themselves or reset a password, and leaders invite by hand.
export query has_mail(_user: User?) -> Bool by anyone { account_mail.can_send() }

// The page calls this twice: the first call mails a code, and the second brings it. Without that, a
// stranger could take a colleague's address. The name is set in the transaction that adds the user,
// so if it's taken, nobody is added.
export mutation join(
  edit session: Session,
  name: UserName,
  email: Text,
  password: Password,
  code: Text?,
) by anyone {
  safe to repeat

  account_mail.check_can_send()
  backend.sign_up_with_code(edit session, email, password, code, database, (draft, user) => {
    set_name(edit draft.state, user.id, name)
  })
}

export mutation sign_in(edit session: Session, email: Text, password: Password) by anyone {
  safe to repeat

  backend.sign_in(edit session, email, password, database)
}

export mutation change_password(
  edit session: Session,
  user: User,
  old_password: Password,
  new_password: Password,
) {
  backend.change_password(edit session, user, old_password, new_password, database, (_, _) => {})
}
