// What becomes of an invitation when the relay or the server fails.
import server/scenarios { Checkpoint, anonymous, checkpoint, kill, set_peer, start, wait }
import ./account { signed_in }
import ./club { Club }
import ./main { play }
import ./reset
import ./vote_mail { recipients }
import ./voting { vote }

with scenarios

// The code in each link that has been mailed to them.
fn codes_for(name: Str, since: Checkpoint) -> List<Text> {
  since.outgoing_calls("MAIL {name}@example.com")
    .filter_map(mail => mail.body.lines()[0].cut_text("/reset#").1.map(code => Text(code)))
}

fn accept(code: Str) {
  anonymous().send(Server.reset.set_password(code, "a-password"))
}

test "an invitation goes after a long outage, and its link then works for days, and expires" {
  set_time_limit(5m)
  (outage, is_used) = (each(80h, 240h), each(true, false))
  play(() => {
    (club, since) = (Club(), checkpoint())
    set_peer("smtp", :down)
    for name in ["hal", "ida"] { club.manage(name, :invite) }
    club.manage("ida", :withdraw)
    id = club.open_vote(:ballots(4), Clock.now() + 504h)
    kill()
    start([])
    wait(outage)
    set_peer("smtp", :ok)
    wait(2h)
    expect recipients(since).has("hal") and codes_for("hal", since).size == 1
    expect since.outgoing_calls("MAIL ida@example.com").is_empty()

    code = codes_for("hal", since)[0]
    if is_used {
      wait(72h)
      accept(code)
      vote(signed_in("hal"), id, "A")
    } else {
      wait(190h)
      expect accept(code) fails e and e.message == "This link has been used or has expired."
    }

    expect codes_for("hal", since).size == 1
  })
}
