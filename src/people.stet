// What coordinators and admins do to other people's accounts. Each can change those of a lower
// rank, and admins can also demote or disable each other. Nobody can change their own, so an admin
// is always left.
//
// Nothing here sets a password or an address, since whoever can do that can sign in as anyone, and
// read what's private to them. People choose their own passwords, by a link that's mailed to them.
import calls { Edit }
import server/backend { After, Staff, Tx }
import server/members
import server/password_reset
import ../share/counties { County }
import ./account { UserName }
import ./account_mail
import ./ending
import ./roles { Role }
import ./rows/invitation { Sending }
import ./state { database, State }

// If the role went to whoever joined first, a stranger could take over a new server. If no admin
// can sign in, a new ADMIN_EMAIL adds another, who can then disable the old ones.
pub fn add_first_admin() {
  members.add_admin_from_env_with(
    "ADMIN_EMAIL",
    "ADMIN_PASSWORD",
    database,
    Role.admin.rank(),
    (draft, admin) => { draft.state.names.insert(admin.id, "Admin") },
  )
}

pub data Person {
  key id: Text,
  name: Text,
  email: Text,
  role: Role,
  is_invited: Bool,
  is_disabled: Bool,
  may_change: Bool,
  counties: List<County>,
}

export query list(staff: Staff) -> List<Person> {
  database.members().list().items.map(member => Person {
    id: member.id,
    name: account.name_of(database.state(), member.id),
    email: member.name,
    role: roles.with_rank(member.role),
    counties: database.state().tester_counties.get(member.id) else [],
    is_invited: member.invited,
    is_disabled: member.disabled,
    may_change: member.role < staff.role
      or (member.role == staff.role and staff.role >= Role.admin.rank() and member.id != staff.id),
  })
}

// Adds a member, and mails them a link. Until they've used it, inviting them again sends a new one.
// Checking the mail settings needs a port, which a transaction can't use. So this returns `After`,
// and Invitation's `save` is the transaction.
export mutation invite(_: Staff, name: UserName, email: Text, role: Role) -> After<Invitation, ()> {
  account_mail.check_can_send()
  After(Invitation { name, email, role })
}

data Invitation { name: UserName, email: Text, role: Role }

Invitation is backend.Change {
  fn save(self, staff: Staff, edit db: State, edit tx: Tx) {
    if @role is not :tester { roles.check_at_least(tx.role, :admin) }
    member = password_reset.invite(edit tx, @email, members.as_staff(staff), database)
    if tx.members.get(member.id)?.invited != true {
      panic("an account that's in use isn't invited")
    }

    give_role(edit tx, staff, member.id, @role)
    db.names.put(member.id, @name)
    db.invitations.put(member.id, Sending { sender_id: tx.user_id, role: @role })
  }
}

// Removes someone who hasn't accepted, which ends their link and frees their address.
export mutation withdraw(staff: Staff, edit db: State, edit tx: Tx, id: Text) {
  members.withdraw_invitation(edit tx, id, members.as_staff(staff), database)
  db.names.remove(id)
  db.tester_counties.remove(id)
  db.invitations.remove(id)
}

// The ids of those who have yet to accept an invitation that this person was the last to send.
fn invitees_of(db: State, sender_id: Str) -> List<Text> {
  db.invitations.all().keys().filter(id => db.invitations.get(id)?.sender_id == sender_id)
}

// Returns how many invitations were withdrawn, because a demoted admin could no longer send them.
export mutation set_role(staff: Staff, edit db: State, edit tx: Tx, id: Text, role: Role) -> Int {
  roles.check_at_least(tx.role, :admin)
  if role is :tester and tx.members.get(id) is some(member) {
    if not roles.is_coordinator(member.role) { return 0 }
    fail calls.invalid("They could read every report, so they can't become a tester.")
  }

  is_demotion = tx.members.get(id) is some(was) and role.rank() < was.role
  give_role(edit tx, staff, id, role)
  if role is not :tester { ending.call_off_for_tester(edit db, id, tx.now) }
  if not is_demotion { return 0 }

  // This goes by the role that accepting would give, in case they've been promoted since.
  invitees = invitees_of(db, id).filter(
    invitee => tx.members.get(invitee) is some(member) and roles.is_coordinator(member.role)
  )
  for invitee in invitees { withdraw(staff, edit db, edit tx, invitee) }
  invitees.size
}

pub fn give_role(edit tx: Tx, staff: Staff, id: Str, role: Role) {
  // Only someone who hasn't accepted their invitation, and so has read nothing, is made a tester.
  proved require if role is :tester and tx.members.get(id) is some(member) { member.invited }

  // Only an admin makes a coordinator or an admin.
  proved require role is :tester or tx.role >= Role.admin.rank()

  members.set_role(edit tx, id, role.rank(), members.as_staff(staff), database)
}

// For someone who has left. They're signed out and can't sign in, and their rows stay. Returns how
// many of their invitations were withdrawn.
export mutation set_disabled(
  staff: Staff,
  edit db: State,
  edit tx: Tx,
  id: Text,
  is_disabled: Bool,
) -> Int {
  if not is_disabled {
    members.enable(edit tx, id, members.as_staff(staff), database)
    return 0
  }

  members.disable(edit tx, id, members.as_staff(staff), database)
  ending.call_off_for_tester(edit db, id, tx.now)
  invitees = invitees_of(db, id)
  for invitee in invitees { withdraw(staff, edit db, edit tx, invitee) }
  invitees.size
}

// With no counties, the tester goes anywhere.
export mutation set_counties(
  _: Staff,
  edit db: State,
  id: Text,
  change: Edit<List<County>>,
) -> List<County> {
  if not db.names.has(id) { fail calls.not_found("There's no such person.") }
  wanted = change.over(db.tester_counties.get(id) else [])
  counties = County.all.filter(county => wanted.has(county))
  db.tester_counties.put(id, counties)
  counties
}
