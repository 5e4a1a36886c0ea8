import server/scenarios { Checkpoint, anonymous, checkpoint, start, wait }
import ./account
import ./main { play }
import ./people
import ./helpers/accounts { as_of_now, ask_for_link, choose_password, link_is_spent }
import ./helpers/club { Club }
import ./helpers/inbox { mailed_code }

with scenarios

const ignore_it = "If you didn't expect this email, ignore it.\n"

// The subject and the text of the one mail that they've had.
fn only_mail_to(name: Str, since: Checkpoint) -> (Text, Text) {
  wait(5s)
  mails = since.outgoing_calls("MAIL {name}@example.com")
  expect mails.size == 1
  (mails[0].header("subject"), mails[0].body.replace("\r\n", "\n"))
}

fn link_for(name: Str, since: Checkpoint) -> Text {
  "https://app.example/reset#{mailed_code(name, since)}"
}

test "an invitation, a code to join and a reset link each say how long they last" {
  play(() => {
    (founding, _) = (checkpoint(), Club())
    expect only_mail_to("eve", founding)
      == (
        "You're invited",
        "{link_for("eve", founding)}\n\nTo choose a password, open that link within six days of getting your invitation. {ignore_it}",
      )
    expect only_mail_to("fay", founding)
      == (
        "Your code to join",
        "{mailed_code("fay", founding)}\n\nEnter that code within an hour. {ignore_it}",
      )

    since = checkpoint()
    ask_for_link("bo")
    expect only_mail_to("bo", since)
      == (
        "Reset your password",
        "{link_for("bo", since)}\n\nTo choose a password, open that link within an hour. {ignore_it}",
      )
  })
}

test "a reset link works for an hour, and none goes to an address with no account" {
  play(() => {
    (_, since) = (Club(), checkpoint())
    for name in ["ann", "bo", "nobody"] { ask_for_link(name) }

    (anns, bos) = (mailed_code("ann", since), mailed_code("bo", since))
    wait(59m)
    expect choose_password(anns) succeeds
    wait(2m)
    expect choose_password(bos) fails e and e.message == link_is_spent
    expect since.outgoing_calls("MAIL").size == 2
  })
}

test "with no mail set up, nobody is invited, joins or gets a reset link" {
  play(() => {
    (chair, refusal) = (Club().chair, "This site can't send email yet.")
    before = chair.send(Server.people.list())
    start([each("SMTP=", "MAIL_FROM=", "SITE_URL=")])
    inviting = Server.people.invite(as_of_now(chair), "hal", "hal@example.com", :member)
    expect chair.send(inviting) fails e and e.kind is :forbidden and e.message == refusal
    joining = Server.account.join("ida", "ida@example.com", "a-password", none)
    expect anonymous().send(joining) fails e and e.kind is :forbidden and e.message == refusal
    expect ask_for_link("bo") fails e and e.kind is :forbidden and e.message == refusal
    expect chair.send(Server.people.list()) == before
  })
}

test "a start with no mail set up logs which setting is missing" {
  play(() => {
    since = checkpoint()
    start(["MAIL_FROM="])
    wait(1s)
    expect since.log_lines().count(line => line.contains("mail: set MAIL_FROM")) == 1
  })
}
