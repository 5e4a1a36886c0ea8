// An invitee gets a new link, or a chair withdraws their invitation on the People screen.
import test_tabs { BrowserTab, css, role }
import server/scenarios { checkpoint, set_peer, start, wait }
import ./account { Me }
import ./main { play }
import ./people
import ./polls { ShownRoll }
import ./helpers/accounts { ask_for_link, link_is_spent, managing, signed_in, signed_in_by_link }
import ./helpers/club { Club }
import ./helpers/inbox { mailed_code }
import ./helpers/polling { vote }

with scenarios

fn eves_menu(office: BrowserTab) -> List<Text> {
  office.click("Manage eve@example.com")
  items = office.texts(role(:menuitem))
  office.press("escape")
  items
}

fn choose_for_eve(office: BrowserTab, choice: Str) {
  for step in ["Manage eve@example.com", choice] { office.click(step) }
}

// Returns the code in her new link.
fn resend_to_eve(office: BrowserTab) -> Text {
  since = checkpoint()
  choose_for_eve(office, "Resend invitation")
  wait(1m)
  expect since.outgoing_calls("MAIL").size == 1
  mailed_code("eve", since)
}

test "resending an expired invitation keeps her name, her role and her vote" with test_tabs {
  play(() => {
    club = Club()
    club.manage("eve", :make_chair)
    wait(192h)
    id = club.open_vote(:ballots(4), Clock.now() + 24h)
    expect club.eve_accepts() fails _
    wait(5s)

    office = club.chair.open_tab("/people")
    eve = signed_in_by_link("eve", resend_to_eve(office))
    me = eve.send(Server.account.me())
    expect me.name == "eve" and me.role == :chair
    vote(eve, id, "A")
    expect club.shown(id).roll?.size == 6 and club.shown(id).ballot_count == 1

    since = checkpoint()
    wait(2s)
    expect not eves_menu(office).has("Resend invitation")
    expect club.manage("eve", :resend) fails e
      and e.message == "That person has already accepted their invitation."
    wait(1m)
    expect since.outgoing_calls("MAIL").is_empty()
  })
}

test "a disabled invitee can't be sent a link, and a resend from before that is refused"
    with test_tabs {
  play(() => {
    club = Club()
    wait(24h)
    id = club.open_vote(:ballots(4))
    (office, held_up) = (club.chair.open_tab("/people"), managing(club.chair, "eve", :resend))
    wait(5s)
    since = checkpoint()
    choose_for_eve(office, "Disable")
    expect eves_menu(office) == ["Make a chair", "Enable", "Withdraw invitation"]
    expect club.manage("eve", :resend) fails e
      and e.message == "Enable that person before resending their invitation."

    choose_for_eve(office, "Enable")
    expect club.chair.send(held_up) fails e and e.code == "changed_elsewhere"
    expect club.bo.send(managing(club.chair, "eve", :resend)) fails e and e.kind is :forbidden
    wait(1m)
    expect since.outgoing_calls("MAIL").is_empty()

    code = resend_to_eve(office)
    expect club.eve_accepts() fails _
    vote(signed_in_by_link("eve", code), id, "A")
  })
}

test "resending ends the old link at once, even if the new one is held up" {
  play(() => {
    club = Club()
    set_peer("smtp", :down)
    club.manage("eve", :resend)
    expect club.eve_accepts() fails _
    wait(1m)
  })
}

test "with no mail set up, resending is refused and the old link still works" {
  play(() => {
    club = Club()
    start(["MAIL_FROM="])
    expect club.manage("eve", :resend) fails e and e.message == "This site can't send email yet."
    expect club.eve_accepts() succeeds
  })
}

test "another link that an invitee asks for expires with the first" {
  (delay, still_works) = each((95h, true), (97h, false))
  play(() => {
    _ = Club()
    wait(72h)
    since = checkpoint()
    ask_for_link("eve")
    wait(delay)
    expect since.outgoing_calls("MAIL").size == 1
    code = mailed_code("eve", since)
    if still_works {
      expect signed_in_by_link("eve", code) succeeds
    } else {
      expect signed_in_by_link("eve", code) fails e and e.message == link_is_spent
    }
  })
}

fn invite_as_chair(office: BrowserTab, name: Str, email: Str) {
  office.type("Their name", name)
  office.type("Their email", email)
  office.type("Their role", "chair")
  office.click("Invite")
  wait(1m)
}

test "inviting an address again replaces an invitee's name, role and link, but not a member's"
    with test_tabs {
  play(() => {
    club = Club()
    id = club.open_vote()
    wait(5s)
    (office, since) = (club.chair.open_tab("/people"), checkpoint())
    invite_as_chair(office, "Evelyn", "eve@example.com")
    expect since.outgoing_calls("MAIL").size == 1
    expect club.eve_accepts() fails e and e.message == link_is_spent
    eve = signed_in_by_link("eve", mailed_code("eve", since))
    expect eve.send(Server.account.me()) == Me { name: "Evelyn", role: :chair }
    expect eve.send(Server.polls.one(id)).roll == ShownRoll { size: 6, has_me: true }

    later = checkpoint()
    invite_as_chair(office, "Robert", "bo@example.com")
    expect office.is_visible("That name or email address already has an account.")
    expect later.outgoing_calls("MAIL").is_empty()
    expect club.bo.send(Server.account.me()) == Me { name: "bo", role: :member }
  })
}

test "a chair is warned before withdrawing an invitation, and can cancel" with test_tabs {
  play(() => {
    club = Club()
    _ = club.open_vote(:ballots(4))
    if each(false, true) { club.manage("eve", :disable) }
    (office, before) = (club.chair.open_tab("/people"), club.chair.send(Server.people.list()))
    choose_for_eve(office, "Withdraw invitation")
    expect office.is_visible(
      "They'd lose any place on an open vote's roll, even if you invited them again. Resending the invitation keeps it."
    )
    office.click("Cancel")
    expect club.chair.send(Server.people.list()) == before

    choose_for_eve(office, "Withdraw invitation")
    office.click("Withdraw it")
    expect not office.is_visible("eve@example.com")
    expect club.eve_accepts() fails _
  })
}

test "a withdrawal doesn't undo a resend that was made while its warning showed" with test_tabs {
  play(() => {
    club = Club()
    (office, since) = (club.chair.open_tab("/people"), checkpoint())
    choose_for_eve(office, "Withdraw invitation")
    club.manage("eve", :resend)
    wait(5s)
    office.click("Withdraw it")
    expect office.has_text(css("body"), "A chair has changed that person")
    expect signed_in_by_link("eve", mailed_code("eve", since)) succeeds
  })
}

// An item is chosen by its place in her menu, so this also presses any that's added later.
type Move = press_first | press_second | press_third | press_last | let_link_expire
type Moves = List<Move> where it.size <= 5

test "an invitee can still vote, whatever a chair presses without agreeing to a warning" (
  moves: Moves,
) with test_tabs {
  set_time_limit(5m)
  play(() => {
    club = Club()
    id = club.open_vote(:ballots(4), Clock.now() + 2_400h)
    for move in moves {
      if move is :let_link_expire {
        wait(192h)
        continue
      }

      office = signed_in("chair").open_tab("/people")
      items = eves_menu(office)
      choose_for_eve(office, items[if move is :press_last { items.size - 1 } else { Int(move) }])
      if office.is_visible(css("dialog")) { office.click("Cancel") }
      expect office.is_visible("eve@example.com")
      office.close()
    }

    wait(5s)
    office = signed_in("chair").open_tab("/people")
    if eves_menu(office).has("Enable") { choose_for_eve(office, "Enable") }
    eve = signed_in_by_link("eve", resend_to_eve(office))
    vote(eve, id, "A")
    shown = eve.send(Server.polls.one(id))
    expect shown.roll?.size == 6 and shown.ballot_count == 1
  })
}
