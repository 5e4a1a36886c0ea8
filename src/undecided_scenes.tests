// A poll closes with too few ballots to be counted.
import server/scenarios { kill, start, wait }
import ./account { signed_in }
import ./chairing { open_poll }
import ./drafts { a_b_or_c }
import ./main { play }
import ./people { invited }
import ./polls
import ./voting { vote }

with scenarios

test "a lone ballot isn't published at the closing time" {
  play(() => {
    (chair, (ann, _)) = (signed_in("chair"), invited("ann"))
    id = open_poll(chair, a_b_or_c(), Clock.now() + 10m)
    vote(ann, id, "C A B")
    wait(11m)
    expect chair.send(Server.polls.one(id)).result is not none
    expect not chair.post_call(Server.polls.one(id)).contains("votes_for")
    expect chair.send(Server.polls.overview()).closed[0].winner is none
  })
}
