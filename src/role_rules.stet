// What the rules about roles in state.stet mean.
import server/saved_state { Tx }
import ./roles { Role }
import ./state { State }

// The caller was a tester when their request began, and their saved account doesn't say otherwise.
pub fn is_by_a_tester(tx: Tx) -> Bool {
  tx.role <= Role.tester.rank() and (tx.members.get(tx.user_id)?.role else 0) <= Role.tester.rank()
}

pub fn only_coordinators_name_others(before: State, after: State, tx: Tx) -> Bool {
  only_own_name = after.names.all_changes(before.names, (id, _, _) => id == tx.user_id)
  only_own_name or roles.is_coordinator(tx.role)
}

pub fn only_coordinators_change_the_setup(before: State, after: State, tx: Tx) -> Bool {
  is_unchanged = after.kiosks.all_changes(before.kiosks, (_, _, _) => false)
    and after.errands.all_changes(before.errands, (_, _, _) => false)
    and after.tester_counties.all_changes(before.tester_counties, (_, _, _) => false)
  is_unchanged or roles.is_coordinator(tx.role)
}

// A rule can't see the role that an account had, so no account that's in use may be made a tester.
// Someone who hasn't accepted their invitation has never signed in, and has read nothing.
pub fn only_invitees_become_testers(tx: Tx) -> Bool {
  tx.members.new_roles()
    .all(it => it.role > Role.tester.rank() or tx.members.get(it.id)?.invited == true)
}

pub fn only_admins_promote(tx: Tx) -> Bool {
  tx.role >= Role.admin.rank() or tx.members.new_roles().all(it => it.role <= Role.tester.rank())
}

pub fn each_invitation_has_its_sender(before: State, after: State, tx: Tx) -> Bool {
  after.invitations.all_changes(before.invitations, (id, _, new_row) => {
    if new_row is some(sent) {
      sent.sender_id == tx.user_id
    } else {
      tx.members.get(id)?.invited != true
    }
  })
}

// A rule can't see who has just been disabled, so this reads every invitation that's waiting. A
// tester's change is let off, since it can't disable or demote anyone.
pub fn each_sender_has_the_right(db: State, tx: Tx) -> Bool {
  tx.role <= Role.tester.rank() or db.invitations.all().values().all(sent => {
    needed: Role = if sent.role is :tester { :coordinator } else { :admin }
    tx.members.get(sent.sender_id) is some(sender)
      and not sender.disabled
      and sender.role >= needed.rank()
  })
}
