// Gets a client for each kind of person, and manages people as a chair would.
//
// `Server.FILE.NAME(…)` makes the call that the page would. A client's `send` sends it and returns
// the result, or fails as it would on the page. `post_call` returns the whole reply.
import calls { ExportCall }
import server/scenarios { Reply, TestClient, anonymous, as_user, checkpoint }
import ../account
import ../people
import ../reset
import ../roles { Role }
import ./inbox { mailed_code }

// The settings in `play` add a chair, who is `signed_in("chair")`.
pub fn signed_in(name: Str) -> TestClient {
  signing_in = Server.account.sign_in("{name}@example.com", "a-password")
  as_user(name).with_login(anonymous().post_call(signing_in))
}

// They join by themselves, and are waiting to be let in.
pub fn joined(name: Str) -> TestClient {
  since = checkpoint()
  _ = post_join(name, none)
  as_user(name).with_login(post_join(name, mailed_code(name, since)))
}

// The first call mails a code, and the second brings it.
pub fn post_join(name: Str, code: Text?) -> Reply {
  anonymous().post_call(Server.account.join(name, "{name}@example.com", "a-password", code))
}

// The chair invites them, and they accept.
pub fn new_member(name: Str, role: Role = :member) -> TestClient {
  signed_in_by_link(name, invitation_code(name, role))
}

// ## Mailed links

// The chair invites them, and they haven't accepted yet.
pub fn invitation_code(name: Str, role: Role = :member) -> Text {
  (chair, since) = (signed_in("chair"), checkpoint())
  chair.send(Server.people.invite(as_of_now(chair), name, "{name}@example.com", role))
  mailed_code(name, since)
}

pub fn ask_for_link(name: Str) {
  anonymous().send(Server.reset.send_link("{name}@example.com"))
}

pub const link_is_spent = "This link has been used or has expired."

pub fn choose_password(code: Str) {
  anonymous().send(Server.reset.set_password(code, "a-password"))
}

pub fn signed_in_by_link(name: Str, code: Str) -> TestClient {
  choose_password(code)
  signed_in(name)
}

// ## Managing people

// The revision that a page would send if it were up to date.
pub fn as_of_now(chair: TestClient) -> Int { chair.send(Server.people.list()).revision }

pub fn account_id(chair: TestClient, name: Str) -> Text {
  everyone = chair.send(Server.people.list()).people
  copy (everyone.first_where(it => it.email == "{name}@example.com") else panic("not listed")).id
}

pub type Step =
  | enable
  | disable
  | make_chair
  | make_member
  | make_wait
  | let_in
  | invite_as_chair
  | resend
  | withdraw

// The call that a page would make if it showed the people as they are now.
pub fn managing(chair: TestClient, name: Str, step: Step) -> ExportCall<()> {
  shown = chair.send(Server.people.list())
  id: Text = shown.people.first_where(it => it.name == name)?.id else "nobody"
  match step {
    :enable => Server.people.set_disabled(shown.revision, id, false)
    :disable => Server.people.set_disabled(shown.revision, id, true)
    :make_chair => Server.people.set_role(shown.revision, id, :chair)
    :make_member => Server.people.set_role(shown.revision, id, :member)
    :make_wait => Server.people.set_role(shown.revision, id, :waiting)
    :let_in => Server.people.let_in(shown.revision, id)
    :invite_as_chair => Server.people.invite(shown.revision, name, "{name}@example.com", :chair)
    :resend => Server.people.resend(shown.revision, id)
    :withdraw => Server.people.withdraw(shown.revision, id)
  }
}
