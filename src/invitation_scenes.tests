// A chair resends and withdraws invitations on the People screen.
import test_tabs { BrowserTab, css, role }
import server/scenarios { TestClient, anonymous, checkpoint, wait }
import ./account { mailed_code, signed_in }
import ./club { Club }
import ./main { play }
import ./reset
import ./voting { vote }

with scenarios

fn choose_for_eve(office: BrowserTab, choice: Str) {
  for step in ["Manage eve@example.com", choice] { office.click(step) }
}

// Returns the code in her new link.
fn resend_to_eve(office: BrowserTab) -> Text {
  since = checkpoint()
  choose_for_eve(office, "Resend invitation")
  wait(1m)
  expect since.outgoing_calls("MAIL").size == 1
  mailed_code("eve", since)
}

fn eve_accepts(code: Str) -> TestClient {
  anonymous().send(Server.reset.set_password(code, "a-password"))
  signed_in("eve")
}

test "resending an expired invitation keeps her name, her role and her vote" with test_tabs {
  play(() => {
    club = Club()
    club.manage("eve", :make_chair)
    wait(192h)
    id = club.open_vote(:ballots(4), Clock.now() + 24h)
    expect club.eve_accepts() fails _
    wait(5s)

    eve = eve_accepts(resend_to_eve(club.chair.open_tab("/people")))
    me = eve.send(Server.account.me())
    expect me.name == "eve" and me.role == :chair
    vote(eve, id, "A")
    expect club.shown(id).roll?.size == 6 and club.shown(id).ballot_count == 1
  })
}

// An item is chosen by its place in her menu, so this also presses any that's added later.
type Move = press_first | press_second | press_third | press_last | let_link_expire
type Moves = List<Move> where it.size <= 5

fn eves_menu(office: BrowserTab) -> List<Text> {
  office.click("Manage eve@example.com")
  items = office.texts(role(:menuitem))
  office.press("escape")
  items
}

test "an invitee can still vote, whatever a chair presses without agreeing to a warning" (
  moves: Moves,
) with test_tabs {
  set_time_limit(5m)
  play(() => {
    club = Club()
    id = club.open_vote(:ballots(4), Clock.now() + 2_400h)
    for move in moves {
      if move is :let_link_expire {
        wait(192h)
        continue
      }

      office = signed_in("chair").open_tab("/people")
      items = eves_menu(office)
      choose_for_eve(office, items[if move is :press_last { items.size - 1 } else { Int(move) }])
      if office.is_visible(css("dialog")) { office.click("Cancel") }
      expect office.is_visible("eve@example.com")
      office.close()
    }

    wait(5s)
    office = signed_in("chair").open_tab("/people")
    if eves_menu(office).has("Enable") { choose_for_eve(office, "Enable") }
    vote(eve_accepts(resend_to_eve(office)), id, "A")
    expect club.shown(id).roll?.size == 6 and club.shown(id).ballot_count == 1
  })
}
