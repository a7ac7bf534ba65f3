// An unused invitation ends when its sender stops being an owner, or is disabled. The invitee keeps
// their account, role and gifts, but can't choose a password until they're invited again.
import error
import server/members { Members }
import server/rules
import ./roles { Role }
import ./state { database, State }

pub fn has_ended(db: State, invitee_id: Str) -> Bool {
  db.invitations.get(invitee_id) is some(:ended)
}

// Every link that sets a password comes through here, in the change that sets it.
pub fn accept(edit db: State, member_id: Str) {
  if has_ended(db, member_id) {
    fail error.forbidden("This invitation has ended. Ask the owner to invite you again.")
  }

  db.invitations.remove(member_id)
}

// Ends those that this member sent, or may have sent under an earlier release. It goes by
// their role, so call it before that's changed.
pub fn end_those_from(edit db: State, everyone: Members, sender_id: Str) {
  sender = everyone.get(sender_id) else return
  if sender.role != Role.owner.rank() or sender.invited { return }
  for invitee in everyone.list().items {
    is_theirs = match db.invitations.get(invitee.id) {
      some(invitation) => invitation == :sent_by(sender.id)
      none => invitee.invited
    }

    if is_theirs { db.invitations.put(invitee.id, :ended) }
  }
}

// An earlier release disabled owners without ending their invitations.
pub fn end_those_from_disabled_owners() {
  database.change(rules.no_caller(), (edit db, edit tx) => {
    for member in tx.members.list().items {
      if member.disabled { end_those_from(edit db, tx.members, member.id) }
    }
  })
}
