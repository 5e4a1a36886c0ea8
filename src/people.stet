// What chairs do to other people's accounts, including other chairs'. Nobody can change their own,
// so a chair is always left.
//
// Nothing here sets a password or an address, since whoever can do that can sign in as anyone, and
// read what's private to them. People choose their own passwords, by a link that's mailed to them.
import calls
import sha256
import unicode
import server/backend { After, Staff, Tx }
import server/members
import server/password_reset
import ./account
import ./account { UserName }
import ./account_mail
import ./invitations
import ./roles
import ./roles { Role }
import ./state { AddressHash, State, database }

// If the role went to whoever joined first, a stranger could take over a new server. If no chair
// can sign in, a new ADMIN_EMAIL adds another, who can then disable the old ones.
pub fn add_first_chair() {
  members.add_admin_from_env_with(
    "ADMIN_EMAIL",
    "ADMIN_PASSWORD",
    database,
    Role.chair.rank(),
    (draft, chair) => { draft.state.names.insert(chair.id, "Chair") },
  )
}

pub data Person {
  key id: Text,
  name: Text,
  email: Text,
  role: Role,
  is_invited: Bool,
  is_disabled: Bool,
  is_me: Bool,
}

// A page sends `revision` back with each change, as its `as_of`.
pub data Roster { people: List<Person>, revision: Int }

export query list(staff: Staff) -> Roster {
  saved = database.state()  // This is read first, so that it's never newer than the people shown.
  people = database.members().list().items.map(member => Person {
    id: member.id,
    name: account.name_of(saved, member.id),
    email: member.name,
    role: roles.with_rank(member.role),
    is_invited: member.invited,
    is_disabled: member.disabled,
    is_me: member.id == staff.id,
  })

  Roster { people, revision: saved.people_revision }
}

export query waiting_count(_: Staff) -> Int {
  database.members().list().items.count(it => it.role < Role.member.rank() and not it.disabled)
}

// Adds a member, and mails them a link. Until they've used it, inviting them again sends a new one.
// Checking the mail settings needs a port, which a transaction can't use. So this returns `After`,
// and Invitation's `save` is the transaction.
export mutation invite(
  _: Staff,
  as_of: Int,
  name: UserName,
  email: Text,
  role: Role,
) -> After<Invitation, ()> {
  account_mail.check_can_send()
  After(Invitation { as_of, name, email, role })
}

data Invitation { as_of: Int, name: UserName, email: Text, role: Role }

Invitation is backend.Change {
  fn save(self, staff: Staff, edit db: State, edit tx: Tx) {
    member = password_reset.invite(edit tx, @email, members.as_staff(staff), database)
    change_person(staff, edit db, edit tx, @as_of, member.id, :invite_as(@role))
    db.names.put(member.id, @name)
  }
}

// Mails an invitee a new link, and ends the old one. Their account stays, and so does their place
// on each roll.
export mutation resend(_: Staff, as_of: Int, id: Text) -> After<Resending, ()> {
  account_mail.check_can_send()
  After(Resending { as_of, id })
}

data Resending { as_of: Int, id: Text }

Resending is backend.Change {
  fn save(self, staff: Staff, edit db: State, edit tx: Tx) {
    change_person(staff, edit db, edit tx, @as_of, @id, :resend)
  }
}

// Removes someone who hasn't accepted, which ends their link and frees their address. Inviting them
// afresh makes another account, which is on no earlier roll.
export mutation withdraw(staff: Staff, edit db: State, edit tx: Tx, as_of: Int, id: Text) {
  change_person(staff, edit db, edit tx, as_of, id, :withdraw)
  db.names.remove(id)
}

// This leaves alone someone who is already in, whom another chair may just have promoted.
export mutation let_in(staff: Staff, edit db: State, edit tx: Tx, as_of: Int, id: Text) {
  if find_person(tx, id).role >= Role.member.rank() { return }
  change_person(staff, edit db, edit tx, as_of, id, :set_role(:member))
}

export mutation set_role(
  staff: Staff,
  edit db: State,
  edit tx: Tx,
  as_of: Int,
  id: Text,
  role: Role,
) {
  change_person(staff, edit db, edit tx, as_of, id, :set_role(role))
}

// For someone who has left. They're signed out and can't sign in, and their rows stay.
export mutation set_disabled(
  staff: Staff,
  edit db: State,
  edit tx: Tx,
  as_of: Int,
  id: Text,
  is_disabled: Bool,
) {
  change_person(staff, edit db, edit tx, as_of, id, if is_disabled { :disable } else { :enable })
}

// ## Keeping changes in order

pub type PersonChange = invite_as(Role) | set_role(Role) | enable | disable | resend | withdraw

// A claim in main.stet leaves no other way to make these changes.
pub fn change_person(
  staff: Staff,
  edit db: State,
  edit tx: Tx,
  as_of: Int,
  id: Str,
  change: PersonChange,
) {
  claim if succeeds { revise(as_of: as_of) returned _ }

  person = find_person(tx, id)
  revise(edit db, sha256.sha256(unicode.name_key(person.name)), as_of)
  permission = members.as_staff(staff)
  match change {
    :invite_as(role) => {
      members.set_role(edit tx, id, role.rank(), permission, database)
      invitations.queue(edit db, edit tx, id)  // in place of the mail that the library queued
    }
    :set_role(role) => members.set_role(edit tx, id, role.rank(), permission, database)
    :enable => {
      members.enable(edit tx, id, permission, database)
      invitations.forget_if_dropped(edit db, tx, id)
    }
    :disable => members.disable(edit tx, id, permission, database)
    :resend => {
      check_can_be_invited(person)
      invitations.queue(edit db, edit tx, id)
    }
    :withdraw => members.withdraw_invitation(edit tx, id, permission, database)
  }
}

fn check_can_be_invited(person: members.Member) {
  if not person.invited {
    fail calls.invalid("That person has already accepted their invitation.")
  }

  if person.disabled {
    fail calls.invalid("Enable that person before resending their invitation.")
  }
}

fn find_person(tx: Tx, id: Str) -> members.Member {
  tx.members.get(id) else fail calls.not_found("That person no longer has an account.")
}

// A person can be changed and changed back, so only the revision shows that a request is late. One
// that the server hasn't reached yet comes from before a backup was restored.
fn revise(edit db: State, person: AddressHash, as_of: Int) {
  claim succeeds
    == (((old db).person_revisions.row(person) else 0) <= as_of <= (old db).people_revision)

  // Every page that was loaded before this change is now out of date for them.
  claim if succeeds {
    (db.person_revisions.row(person) else 0) > (old db).people_revision
  }

  if as_of < (db.person_revisions.get(person) else 0) or as_of > db.people_revision {
    fail calls.invalid(changed_elsewhere).with_code("changed_elsewhere")
  }

  db.people_revision += 1
  db.person_revisions.put(person, db.people_revision)
}

const changed_elsewhere = "A chair has changed that person since this page showed them, so that wasn't saved. Check the list, and try again."
