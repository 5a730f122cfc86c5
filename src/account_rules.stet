// The rules about invitations and messages that are checked but not proved.
import server/saved_state { Tx }
import ./roles { Role }
import ./state { State }

pub fn guard(before: State, after: State, edit tx: Tx) {
  own_invitation = after.inviters.all_changes(before.inviters, (id, _, now) => {
    if now is some(sender_id) { sender_id == tx.user_id } else { tx.members.get(id) is none }
  })

  tx.guard_rule("an invitation belongs to whoever sent it last", own_invitation)

  // A rule can't see which accounts changed, so it looks at all of them after an admin's change.
  have_senders = if tx.role >= Role.admin.rank() {
    after.inviters.all().keys().all(id => invitation_has_admin(after, tx, id))
  } else {
    after.inviters.all_changes(before.inviters, (id, _, _) => invitation_has_admin(after, tx, id))
  }

  tx.guard_rule("an open invitation's sender is an admin who can sign in", have_senders)

  own_message = after.messages.all_old_rows(before.messages, message => message.owner == tx.user_id)
  tx.guard_rule("only its student dismisses a message", own_message)
}

fn invitation_has_admin(after: State, tx: Tx, invitee_id: Str) -> Bool {
  sender_id = after.inviters.get(invitee_id) else return true
  tx.members.get(invitee_id)?.invited != true
    or (tx.members.get(sender_id) is some(sender)
      and not sender.disabled
      and sender.role >= Role.admin.rank())
}
