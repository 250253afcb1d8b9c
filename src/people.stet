// What chefs do to other people's accounts, including other chefs'. Nobody can change their own, so
// a chef is always left.
//
// Nothing here sets a password or an address, since whoever can do that can sign in as anyone, and
// read what's private to them. People choose their own passwords, by a link that's mailed to them.
import server/backend { After, Staff, Tx }
import server/members
import server/password_reset
import server/saved_state
import ./account
import ./account { UserName }
import ./account_mail
import ./roles { Role }
import ./state { database, State }

// If the role went to whoever joined first, a stranger could take over a new server. If no chef
// can sign in, a new ADMIN_EMAIL adds another, who can then disable the old ones.
pub fn add_first_chef() {
  members.add_admin_from_env_with(
    "ADMIN_EMAIL",
    "ADMIN_PASSWORD",
    database,
    Role.chef.rank(),
    (draft, chef) => {
      draft.state.names.insert(chef.id, free_chef_name(draft.state, chef.id))
    },
  )
}

// They have to get in, even if someone is already called "Chef".
fn free_chef_name(db: State, id: Str) -> UserName {
  claim account.may_have_name(db, id, result)

  var name: UserName = "Chef", number = 1
  while not account.may_have_name(db, id, name) {
    number += 1
    name = UserName.of("Chef {number}") else panic("that's short enough")
  }

  name
}

// What the repairs need to know of an account. It has no email address, so those stay in this file.
pub data Standing { id: Text, is_invited: Bool, is_disabled: Bool }

pub fn standings() -> List<Standing> {
  database.members().list().items.map(member => {
    Standing { id: member.id, is_invited: member.invited, is_disabled: member.disabled }
  })
}

pub fn has_account(tx: saved_state.Tx, id: Str) -> Bool { tx.members.get(id) is not none }

pub fn record_disabled(edit db: State, id: Str, is_disabled: Bool) {
  if is_disabled { db.disabled.put(id, ()) } else { db.disabled.remove(id) }
}

pub data Person {
  key id: Text,
  name: Text,
  email: Text,
  role: Role,
  is_invited: Bool,
  is_disabled: Bool,
  may_change: Bool,
}

export query list(staff: Staff) -> List<Person> {
  database.members().list().items.map(member => Person {
    id: member.id,
    name: account.name_of(database.state(), member.id),
    email: member.name,
    role: roles.with_rank(member.role),
    is_invited: member.invited,
    is_disabled: member.disabled,
    may_change: member.id != staff.id,
  })
}

// Adds a member, and mails them a link. Until they've used it, inviting them again sends a new one.
// Checking the mail settings needs a port, which a transaction can't use. So this returns `After`,
// and Invitation's `save` is the transaction.
export mutation invite(_: Staff, name: UserName, email: Text, role: Role) -> After<Invitation, ()> {
  account_mail.check_can_send()
  After(Invitation { name, email, role })
}

data Invitation { name: UserName, email: Text, role: Role }

Invitation is backend.Change {
  fn save(self, staff: Staff, edit db: State, edit tx: Tx) {
    member = password_reset.invite(edit tx, @email, members.as_staff(staff), database)
    members.set_role(edit tx, member.id, @role.rank(), members.as_staff(staff), database)
    account.set_name(edit db, member.id, @name)
    db.inviters.put(member.id, staff.id)
  }
}

// Removes someone who hasn't accepted, which ends their link and frees their address.
export mutation withdraw(staff: Staff, edit db: State, edit tx: Tx, id: Text) {
  withdraw_invitation(members.as_staff(staff), edit db, edit tx, id)
}

export mutation set_role(staff: Staff, edit db: State, edit tx: Tx, id: Text, role: Role) {
  members.set_role(edit tx, id, role.rank(), members.as_staff(staff), database)
  if role is not :chef { withdraw_invitations_from(staff, edit db, edit tx, id) }
}

// For someone who has left. They're signed out and can't sign in, and their rows stay.
export mutation set_disabled(
  staff: Staff,
  edit db: State,
  edit tx: Tx,
  id: Text,
  is_disabled: Bool,
) {
  // So the batches still needed stay as they are.
  claim identical(db.batches, old db.batches)
  claim identical(db.banquets, old db.banquets) and identical(db.preparations, old db.preparations)

  record_disabled(edit db, id, is_disabled)
  if is_disabled {
    members.disable(edit tx, id, members.as_staff(staff), database)
    withdraw_invitations_from(staff, edit db, edit tx, id)
  } else {
    members.enable(edit tx, id, members.as_staff(staff), database)
  }
}

// A chef who is leaving could otherwise get back in, by having invited an address of their own.
fn withdraw_invitations_from(staff: Staff, edit db: State, edit tx: Tx, chef_id: Str) {
  spec earlier = db.names
  for id, inviter_id in db.inviters.all().to_map() {
    // The proofs of the rules need to know that this gives nobody a name.
    invariant every named: Text {
      db.names.row(named) is none or db.names.row(named) == earlier.row(named)
    }

    if inviter_id == chef_id and tx.members.get(id)?.invited == true {
      withdraw_invitation(members.as_staff(staff), edit db, edit tx, id)
    }
  }
}

pub fn withdraw_invitation(permission: members.Permission, edit db: State, edit tx: Tx, id: Str) {
  members.withdraw_invitation(edit tx, id, permission, database)

  // The proofs of the rules need to know that the account has gone.
  if has_account(tx, id) { panic("withdrawing an invitation removes its account") }
  db.names.remove(id)
  db.inviters.remove(id)
  db.disabled.remove(id)
}
