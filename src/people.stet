// What leaders and admins do to other people's accounts. Each can change those of a lower rank, and
// admins can also demote or disable each other. Nobody can change their own, so an admin is always
// left.
//
// Nothing here sets a password or an address, since whoever can do that can sign in as anyone, and
// read what's private to them. People choose their own passwords, by a link that's mailed to them.
// If there's no mail, a leader is given that link, but only for an account that nobody has used.
import calls
import settings
import time { Date }
import server/backend { After, ShownOnce, Staff, Tx }
import server/members
import server/password_reset
import ./account
import ./account { UserName }
import ./account_mail
import ./lists
import ./mail_settings
import ./roles
import ./roles { Role }
import ./state { database, State }
import ./unlogged

// If the role went to whoever joined first, a stranger could take over a new server. If no admin
// can sign in, a new ADMIN_EMAIL adds another, who can then disable the old ones.
pub fn add_first_admin() {
  members.add_admin_from_env_with(
    "ADMIN_EMAIL",
    "ADMIN_PASSWORD",
    database,
    Role.admin.rank(),
    (draft, admin) => name_admin(edit draft.state, admin.id),
  )
}

// They're never refused, so they get a number if someone is already called Admin.
fn name_admin(edit db: State, id: Str) {
  var name: UserName = "Admin", number = 1
  while db.is_anothers_name(name, id) {
    number += 1
    name = "Admin {number}"
  }

  db.names.insert(id, name)
}

pub data Person {
  key id: Text,
  name: Text,
  email: Text,
  role: Role,
  is_invited: Bool,
  is_disabled: Bool,
  may_change: Bool,
}

export query list(staff: Staff) -> List<Person> {
  database.members().list().items.map(member => Person {
    id: member.id,
    name: account.name_of(database.state(), member.id),
    email: member.name,
    role: roles.with_rank(member.role),
    is_invited: member.invited,
    is_disabled: member.disabled,
    may_change: member.role < staff.role
      or (member.role == staff.role and staff.role >= Role.admin.rank() and member.id != staff.id),
  })
}

// Adds a member, and mails them a link. Until they've used it, inviting them again sends a new one.
// Checking the mail settings needs a port, which a transaction can't use. So this returns `After`,
// and Invitation's `save` is the transaction.
export mutation invite(_: Staff, name: UserName, email: Text, role: Role) -> After<Invitation, ()> {
  account_mail.check_can_send()
  After(Invitation { name, email, role })
}

data Invitation { name: UserName, email: Text, role: Role }

Invitation is backend.Change {
  fn save(self, staff: Staff, edit db: State, edit tx: Tx) {
    @check_role(staff)
    member = password_reset.invite(edit tx, @email, members.as_staff(staff), database)
    @set_up(staff, edit db, edit tx, member.id)
  }
}

fn Invitation.check_role(self, staff: Staff) {
  if @role is not :scientist { roles.check_at_least(staff.role, :admin) }
}

fn Invitation.set_up(self, staff: Staff, edit db: State, edit tx: Tx, member_id: Str) {
  members.set_role(edit tx, member_id, @role.rank(), members.as_staff(staff), database)
  account.set_name(edit db, member_id, @name)
}

// The same for a server that has no mail. It returns the link's code, for the leader to hand over.
// They could use that first, so this is refused wherever a link can be mailed.
//
// The page has to call `link_start` first. Only that refuses when SITE_URL isn't set, and this
// would then add someone for whom there's no link.
export mutation invite_by_hand(
  _: Staff,
  name: UserName,
  email: Text,
  role: Role,
) -> After<Handover, ShownOnce> {
  if account_mail.can_send() {
    fail calls.invalid("This site sends its invitations by email.")
  }

  After(Handover { invitation: Invitation { name, email, role } })
}

data Handover { invitation: Invitation }

Handover is backend.Change {
  fn save(self, staff: Staff, edit db: State, edit tx: Tx) -> ShownOnce {
    @invitation.check_role(staff)
    (member, code) =
      password_reset.invite_by_hand(edit tx, @invitation.email, members.as_staff(staff), database)
    @invitation.set_up(staff, edit db, edit tx, member.id)
    backend.show_once(code)
  }
}

// What goes before such a code. The leader's own address for the server may not work for others, so
// this fails without SITE_URL, which is what stops an invitation by hand.
export query link_start(_: Staff) -> Text {
  if not settings.has("SITE_URL") {
    fail calls.invalid("Whoever runs this site has to set SITE_URL before it can give a link.")
  }

  link: Href = "{mail_settings.site_url()}/reset"
  "{link}#"
}

// Removes someone who hasn't accepted, which ends their link and frees their address.
export mutation withdraw(staff: Staff, edit db: State, edit tx: Tx, id: Text) {
  members.withdraw_invitation(edit tx, id, members.as_staff(staff), database)
  db.names.remove(id)
}

export mutation set_role(staff: Staff, edit _db: State, edit tx: Tx, id: Text, role: Role) {
  roles.check_at_least(staff.role, :admin)
  members.set_role(edit tx, id, role.rank(), members.as_staff(staff), database)
}

// For someone who has left. They're signed out and can't sign in, and their lists are removed, so
// that nobody is paired with them.
export mutation set_disabled(
  staff: Staff,
  edit db: State,
  edit tx: Tx,
  id: Text,
  is_disabled: Bool,
  warned: List<Date> = [],
) {
  claim if succeeds { unlogged.loses_only(old db, db, warned) }
  claim if succeeds and is_disabled {
    every site_id: Text {
      db.sites.row(site_id) is none or db.lists.row((site_id, id)) is none
    }
  }

  if is_disabled {
    members.disable(edit tx, id, members.as_staff(staff), database)
    unlogged.check_warned(db, staff.id, :disabling(id), warned)
    for site_id in db.sites.all().keys() {
      invariant every date: Date {
        identical(db.days.row(date), (old db).days.row(date))
          or (db.days.row(date) is some(day) and day.booking is none and warned.has(date))
      }

      invariant every key: (Text, Text, Date) {
        identical(db.offers.row(key), (old db).offers.row(key))
          or db.lists.row((key.0, key.1)) is none
      }

      lists.remove(edit db, site_id, id)
    }
  } else {
    members.enable(edit tx, id, members.as_staff(staff), database)
  }
}
